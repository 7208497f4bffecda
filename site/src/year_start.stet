// Writers didn't agree on when a year began, so one day could carry three different years.
import json { Json }
import ./calendar { Calendar, Date, Day, Month }
import ./easter { easter }

// `runs_ahead` says that the year began before our 1 January, and not on or after it.
pub table YearStart | label: Str        | custom: Str         | runs_ahead: Bool {
  january           | "1 January"       | "as today"          | false
  lady_day          | "25 March"        | "England, Florence" | false
  march             | "1 March"         | "Venice"            | false
  easter            | "Easter"          | "France"            | false
  christmas         | "25 December"     | "German lands"      | true
  september         | "1 September"     | "southern Italy"    | true
  pisan             | "25 March before" | "Pisa"              | true
}

pub YearStart is Json

// The day in our year `year` on which the writer moved on to a new number.
pub fn YearStart.day_in(self, calendar: Calendar, year: Int) -> Int {
  require 1 <= year <= 10_000
  claim calendar.days_before_year(year) < result <= calendar.days_before_year(year + 1)

  match self {
    :january => calendar.day_of(Date { year, month: :january, day: 1 })
    :march => calendar.day_of(Date { year, month: :march, day: 1 })
    :lady_day | :pisan => calendar.day_of(Date { year, month: :march, day: 25 })
    :easter => easter(calendar, year)
    :september => calendar.day_of(Date { year, month: :september, day: 1 })
    :christmas => calendar.day_of(Date { year, month: :december, day: 25 })
  }
}

// The year that the writer would have put on a letter that day.
pub fn YearStart.written_year(self, calendar: Calendar, day: Day) -> Int {
  claim result == year_by_custom(self, calendar, day)
  claim calendar.year_of(day) - 1 <= result <= calendar.year_of(day) + 1

  year = calendar.year_of(day)
  new_number = if @runs_ahead { year + 1 } else { year }
  if day >= @day_in(calendar, year) { new_number } else { new_number - 1 }
}

// Each custom as a handbook of dates gives it, without `runs_ahead` or `day_in`.
spec fn year_by_custom(start: YearStart, calendar: Calendar, day: Day) -> Int {
  date = calendar.date_of(day)
  match start {
    :january => date.year
    :march => if is_before(date, :march, 1) { date.year - 1 } else { date.year }
    :lady_day => if is_before(date, :march, 25) { date.year - 1 } else { date.year }
    :easter => if day < easter(calendar, date.year) { date.year - 1 } else { date.year }
    :pisan => if is_before(date, :march, 25) { date.year } else { date.year + 1 }
    :september => if is_before(date, :september, 1) { date.year } else { date.year + 1 }
    :christmas => if is_before(date, :december, 25) { date.year } else { date.year + 1 }
  }
}

spec fn is_before(date: Date, month: Month, day: Int) -> Bool {
  Int(date.month) < Int(month) or (date.month == month and date.day < day)
}

// The written year goes up by one on the writer's new year's day, and never changes otherwise.
pub proof fn turns_only_at_new_year(start: YearStart, calendar: Calendar, eve: Day, day: Day) {
  require day == eve + 1

  spec step = if day == start.day_in(calendar, calendar.year_of(day)) { 1 } else { 0 }
  claim start.written_year(calendar, day) == start.written_year(calendar, eve) + step
}
