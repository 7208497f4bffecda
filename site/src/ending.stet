// The letters after a day's figures, as in 9th or 22d.

pub type Ending = st | nd | rd | d | th

// Whether a day that's written with this ending could be that day of the month.
pub fn Ending.goes_with(self, day: Int) -> Bool {
  claim if 1 <= day <= 31 { result == could_end(self, day) }

  match self {
    :st => day is 1 | 21 | 31
    :nd => day is 2 | 22
    :rd => day is 3 | 23
    :d => day is 2 | 3 | 22 | 23
    :th => true  // Old writers put 22th and 31th too.
  }
}

// The same by English grammar, in which the last digit decides, except in the teens. Only th is
// free of that.
spec fn could_end(ending: Ending, day: Int) -> Bool {
  last = if day / 10 == 1 { 0 } else { day % 10 }
  match ending {
    :st => last == 1
    :nd => last == 2
    :rd => last == 3
    :d => last == 2 or last == 3
    :th => true
  }
}
