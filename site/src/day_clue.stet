// What can be read of a day of the month: its figures and any ending, as in 2?d. They're one clue.
import ./ending { Ending }
import ./figures { Figures, notated }

pub data DayClue { figures: Figures = Figures {}, ending: Ending? = none }

// Returns none unless the text is in the notation. It may still be no day, such as 32 or 9st.
pub fn DayClue.read(typed: Str) -> DayClue? {
  claim every clue: DayClue { spells_day(typed.trim().bytes, clue) == (result == clue) }

  (figures, ending) = cut_ending(typed)
  DayClue { figures: try Figures.read(figures, :day), ending }
}

// Parts a typed day into its figures and any ending, which has to come straight after them.
fn cut_ending(typed: Str) -> (Str, Ending?) {
  claim every clue: DayClue {
    spells_day(typed.trim().bytes, clue)
      == (notated(result.0.trim().bytes) == some(clue.figures.items) and result.1 == clue.ending)
  }

  text = typed.trim()
  for ending in Ending.all {
    at = text.size - ending.name.size
    follows_figure = at > 0 and text[at - 1] is '0'..='9' | '?' | ']'
    if follows_figure and text.bytes[at..].equals_no_case_ascii(ending.name) {
      return (text[..at], ending)
    }
  }

  (text, none)
}

// Whether some text is just the clue's figures, and then just its ending in letters of either case.
pub spec fn spells_day(text: [u8], clue: DayClue) -> Bool {
  ending = clue.ending else return notated(text) == some(clue.figures.items)
  at = text.size - ending.name.size
  at > 0
    and notated(text[..at]) == some(clue.figures.items)
    and text[at..].equals_no_case_ascii(ending.name)
}

pub fn DayClue.typed(self) -> Text { @figures.typed() + (@ending?.name else "") }

pub fn DayClue.allows(self, day: Int) -> Bool {
  claim result
    == (@figures.allow(:day, day)
      and if @ending is some(ending) { ending.goes_with(day) } else { true })

  if @ending is some(ending) and not ending.goes_with(day) { return false }
  @figures.allow(:day, day)
}
