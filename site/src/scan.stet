// Lists the days on which a heading could have been written, in one calendar at a time.
import ./calendar { Calendar, Date, Day }
import ./clues { Heading, allows, could_write }
import ./figures { Figures }

// Earliest first, with no day twice.
pub spec fn ascends(days: [Day]) -> Bool {
  every later in 0..days.size {
    every earlier in 0..later { days[earlier] < days[later] }
  }
}

// Finding offers takes dozens of scans, so this goes a month at a time, and passes over a wrong
// month or year without looking at its days.
pub fn scan(heading: Heading, calendar: Calendar, first: Day, last: Day) -> List<Day> {
  claim every day: Day {
    result.has(day) == (first <= day <= last and could_write(heading, calendar, day))
  }

  claim ascends(result)

  // No time goes on a day that its month or its year rules out.
  claim before Heading.fits_in(_, _, day) { is_worth_trying(heading, calendar.date_of(day)) }

  var days = List<Day>()
  var next: Int = first
  while next <= last {
    invariant first <= next and ascends(days)
    invariant every day: Day {
      days.has(day) == (first <= day < next and day <= last and could_write(heading, calendar, day))
    }

    date = calendar.date_of(next)
    if not could_be_written(heading.year, date.year) {
      next = calendar.days_before_year(date.year + 1) + 1
      continue
    }

    month_end = next - date.day + calendar.month_length(date.year, date.month)
    prove every day: Day {
      if next <= day <= month_end {
        calendar.date_of(day).month == date.month
          and calendar.date_of(day).day == date.day + day - next
      }
    }

    if allows(heading.months, date.month) {
      for day in next..=min(month_end, last) {
        invariant ascends(days)
        invariant every other: Day {
          days.has(other) == (first <= other < day and could_write(heading, calendar, other))
        }

        if heading.day.allows(date.day + day - next) and heading.fits_in(calendar, day) {
          days.push(day)
        }
      }
    }

    next = month_end + 1
  }

  days
}

// The writer's year can be one more or one less than ours.
fn could_be_written(figures: Figures, year: Int) -> Bool {
  figures.allow(:year, year) or figures.allow(:year, year - 1) or figures.allow(:year, year + 1)
}

spec fn is_worth_trying(heading: Heading, date: Date) -> Bool {
  allows(heading.months, date.month) and any written: Int {
    -1 <= written - date.year <= 1 and heading.year.allow(:year, written)
  }
}

// A day that's in both lists is kept once.
pub fn merge(left: [Day], right: [Day]) -> List<Day> {
  claim every day: Day { result.has(day) == (left.has(day) or right.has(day)) }
  claim ascends(result)

  both = (left + right).sorted()
  var days = List<Day>()
  for at, day in both {
    invariant every other: Day { days.has(other) == both[..at].has(other) }

    if days.last() != day { days.push(day) }
  }

  days
}
