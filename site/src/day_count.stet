// A date's day number, as a sum that a reader can check by hand.
import ./calendar { Calendar, Day }

pub type Step = before_year_one | whole_years | leap_days | skipped_leap_days | months | days
pub data Line { key step: Step, days: Int }

pub fn day_count(calendar: Calendar, day: Day) -> List<Line> {
  // The lines that are shown add up to the day that they're shown for.
  claim result.sum(line => line.days) == day

  date = calendar.date_of(day)
  years = date.year - 1
  var lines: List<Line> = [
    Line { step: :before_year_one, days: calendar.epoch },
    Line { step: :whole_years, days: 365 * years },
    Line { step: :leap_days, days: years / 4 },
  ]
  if calendar == :gregorian {
    lines.push(Line { step: :skipped_leap_days, days: -calendar.skipped_leap_days(years) })
  }

  if date.month != :january {
    lines.push(Line { step: :months, days: calendar.days_before_month(date.year, date.month) })
  }

  lines.push(Line { step: :days, days: date.day })
  lines
}

// How many days the Julian calendar is behind. It slips a day when the Gregorian goes from
// 28 February to 1 March in a year that only the Julian leaps.
pub fn calendar_gap(day: Day) -> Int {
  // Whoever counts that many days on in a Julian almanac comes to the Gregorian date.
  claim every later: Day {
    (Calendar.julian.date_of(later) == Calendar.gregorian.date_of(day)) == (later == day + result)
  }

  // Every Gregorian date is a Julian one too, but not the other way round.
  Calendar.julian.day_of(Calendar.gregorian.date_of(day)) - day
}
