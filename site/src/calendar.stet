// The Julian and Gregorian calendars. Each is a way of naming the same unbroken run of days, so
// every conversion goes through the day's number.
import json { Json }

// A real day, as its Julian Day Number. The range is years 1 to 9999 in both calendars.
pub type Day = Int where 1_721_426 <= it <= 5_373_484

// Friday, 15 October 1582, which followed Thursday, 4 October in Rome.
pub const first_gregorian_day = 2_299_161

// `epoch` is the number of the day before 1 January of year 1.
pub table Calendar | label: Str  | epoch: Int {
  julian           | "Julian"    | 1_721_423
  gregorian        | "Gregorian" | 1_721_425
}

pub table Weekday | label: Str  | short_label: Str {
  monday          | "Monday"    | "Mon"
  tuesday         | "Tuesday"   | "Tue"
  wednesday       | "Wednesday" | "Wed"
  thursday        | "Thursday"  | "Thu"
  friday          | "Friday"    | "Fri"
  saturday        | "Saturday"  | "Sat"
  sunday          | "Sunday"    | "Sun"
}

// The counts of days are those of a year with no leap day.
pub table Month | label: Str  | short_label: Str | days: Int | days_before: Int {
  january       | "January"   | "Jan"            | 31        | 0
  february      | "February"  | "Feb"            | 28        | 31
  march         | "March"     | "Mar"            | 31        | 59
  april         | "April"     | "Apr"            | 30        | 90
  may           | "May"       | "May"            | 31        | 120
  june          | "June"      | "Jun"            | 30        | 151
  july          | "July"      | "Jul"            | 31        | 181
  august        | "August"    | "Aug"            | 31        | 212
  september     | "September" | "Sep"            | 30        | 243
  october       | "October"   | "Oct"            | 31        | 273
  november      | "November"  | "Nov"            | 30        | 304
  december      | "December"  | "Dec"            | 31        | 334
}

pub Calendar is Json
pub Weekday is Json
pub Month is Json

// The year runs from 1 January, as historians count it, whatever the writer called it.
pub data Date { year: Int, month: Month, day: Int }

pub fn weekday_of(day: Day) -> Weekday { Weekday.all[day % 7] }

pub fn Calendar.other(self) -> Calendar {
  if self == :julian { :gregorian } else { :julian }
}

pub fn Calendar.is_leap(self, year: Int) -> Bool {
  year % 4 == 0 and (self == :julian or year % 100 != 0 or year % 400 == 0)
}

pub fn Calendar.month_length(self, year: Int, month: Month) -> Int {
  if month == :february and @is_leap(year) { 29 } else { month.days }
}

pub fn Calendar.has(self, date: Date) -> Bool {
  date.year >= 1 and 1 <= date.day <= @month_length(date.year, date.month)
}

// How many century years, up to the end of year `years`, went without their leap day.
pub fn Calendar.skipped_leap_days(self, years: Int) -> Int {
  if self == :julian { 0 } else { years / 100 - years / 400 }
}

pub fn Calendar.days_before_year(self, year: Int) -> Int {
  years = year - 1
  @epoch + 365 * years + years / 4 - @skipped_leap_days(years)
}

pub fn Calendar.is_after_leap_day(self, year: Int, month: Month) -> Bool {
  Int(month) > Int(Month.february) and @is_leap(year)
}

pub fn Calendar.days_before_month(self, year: Int, month: Month) -> Int {
  if @is_after_leap_day(year, month) { month.days_before + 1 } else { month.days_before }
}

pub fn Calendar.day_of(self, date: Date) -> Int {
  @days_before_year(date.year) + @days_before_month(date.year, date.month) + date.day
}

pub fn Calendar.year_of(self, day: Day) -> Int {
  claim 1 <= result <= 9999
  claim @days_before_year(result) < day <= @days_before_year(result + 1)

  // Dividing by the length of an average year gives the right year or the one before it.
  days_in_400_years = if self == :julian { 146_100 } else { 146_097 }
  guess = (day - @epoch - 1) * 400 / days_in_400_years + 1
  if day > @days_before_year(guess + 1) { guess + 1 } else { guess }
}

pub fn Calendar.date_of(self, day: Day) -> Date {
  claim @has(result) and @day_of(result) == day

  year = @year_of(day)
  day_of_year = day - @days_before_year(year)
  month = @month_of(year, day_of_year)
  Date { year, month, day: day_of_year - @days_before_month(year, month) }
}

fn Calendar.month_of(self, year: Int, day_of_year: Int) -> Month {
  require 1 <= day_of_year <= 366

  // No month is longer than 31 days, so this too is right or one short.
  guess = (day_of_year - 1) / 31
  next = Month.all.get(guess + 1) else return :december
  if day_of_year > @days_before_month(year, next) { next } else { Month.all[guess] }
}
