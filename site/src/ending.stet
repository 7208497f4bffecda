// The letters after a day's figures, as in 9th or 22d.
import ./figures { Figures, notated }

pub type Ending = st | nd | rd | d | th

// Whether a day that's written with this ending could be that day of the month.
pub fn Ending.goes_with(self, day: Int) -> Bool {
  claim if 1 <= day <= 31 { result == could_end(self, day) }

  match self {
    :st => day is 1 | 21 | 31
    :nd => day is 2 | 22
    :rd => day is 3 | 23
    :d => day is 2 | 3 | 22 | 23
    :th => true  // Old writers put 22th and 31th too.
  }
}

// The same by English grammar, in which the last digit decides, except in the teens. Only th is
// free of that.
spec fn could_end(ending: Ending, day: Int) -> Bool {
  last = if day / 10 == 1 { 0 } else { day % 10 }
  match ending {
    :st => last == 1
    :nd => last == 2
    :rd => last == 3
    :d => last == 2 or last == 3
    :th => true
  }
}

// Parts a typed day into its figures and any ending, which has to come straight after them.
pub fn cut_ending(typed: Str) -> (Str, Ending?) {
  claim every figures: Figures {
    every ending: Ending? {
      spells_day(typed.trim().bytes, figures, ending)
        == (notated(result.0.trim().bytes) == some(figures.items) and result.1 == ending)
    }
  }

  text = typed.trim()
  for ending in Ending.all {
    at = text.size - ending.name.size
    follows_figure = at > 0 and text[at - 1] is '0'..='9' | '?' | ']'
    if follows_figure and text.bytes[at..].equals_no_case_ascii(ending.name) {
      return (text[..at], ending)
    }
  }

  (text, none)
}

// Whether some text is just these figures, and then just this ending in letters of either case.
pub spec fn spells_day(text: [u8], figures: Figures, ending: Ending?) -> Bool {
  some(letters) = ending else return notated(text) == some(figures.items)
  at = text.size - letters.name.size
  at > 0
    and notated(text[..at]) == some(figures.items)
    and text[at..].equals_no_case_ascii(letters.name)
}
