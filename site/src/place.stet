// Where a letter was written decides its calendar, and the days on which its year could begin.
import json { Json }
import ./calendar { Calendar, Date, Day, Month }
import ./year_start { YearStart }

// Before `known_from`, the year might have begun on any day.
pub table Place | label: Str           | last_julian_day: Day        | known_from: Int {
  england       | "England"            | julian(2, :september, 1752) | 1300
  scotland      | "Scotland"           | julian(2, :september, 1752) | 1300
  france        | "France"             | julian(9, :december, 1582)  | 1300
  spain         | "Spain"              | julian(4, :october, 1582)   | 1400
  florence      | "Florence"           | julian(4, :october, 1582)   | 1300
  venice        | "Venice"             | julian(4, :october, 1582)   | 1300
  germany       | "Protestant Germany" | julian(18, :february, 1700) | 1300
  russia        | "Russia"             | julian(31, :january, 1918)  | 1700
}

pub Place is Json

fn julian(day: Int, month: Month, year: Int) -> Day {
  Calendar.julian.day_of(Date { year, month, day })
}

// The years run from 1 January in the place's own calendar.
table is_on_record(place: Place, start: YearStart, year: Int) -> Bool {
  :england  | :lady_day  | 1300..=1751 => true
  :england  | :january   | 1600..      => true
  :scotland | :lady_day  | 1300..=1599 => true
  :scotland | :january   | 1600..      => true
  :france   | :easter    | 1300..=1566 => true
  :france   | :january   | 1564..      => true
  :spain    | :christmas | 1400..=1599 => true
  :spain    | :january   | 1500..      => true
  :florence | :lady_day  | 1300..=1749 => true
  :florence | :january   | 1750..      => true
  :venice   | :march     | 1300..=1797 => true
  :venice   | :january   | 1520..      => true
  :germany  | :christmas | 1300..=1599 => true
  :germany  | :january   | 1500..      => true
  :russia   | :january   | 1700..      => true
  else                                 => false
}

pub fn Place.calendar_on(self, day: Day) -> Calendar {
  if day <= @last_julian_day { :julian } else { :gregorian }
}

pub fn Place.last_julian_date(self) -> Date { Calendar.julian.date_of(@last_julian_day) }

pub fn Place.first_gregorian_date(self) -> Date { Calendar.gregorian.date_of(@last_julian_day + 1) }

// Whether a writer here could have used this calendar and this start of the year together.
pub fn Place.used(self, calendar: Calendar, start: YearStart, day: Day) -> Bool {
  claim result == was_custom(self, calendar, start, day)

  if calendar != @calendar_on(day) { return false }
  year = calendar.year_of(day)
  year < @known_from or is_on_record(self, start, year)
}

// The table in README.md, read by dates. The code is held to this, so it mustn't use the tables
// above.
pub spec fn was_custom(place: Place, calendar: Calendar, start: YearStart, day: Day) -> Bool {
  opaque

  (calendar == :julian) == kept_julian(place, Calendar.julian.date_of(day))
    and began_year(place, start, calendar.year_of(day))
}

spec fn kept_julian(place: Place, date: Date) -> Bool {
  match place {
    :england | :scotland => is_by(date, 2, :september, 1752)
    :france => is_by(date, 9, :december, 1582)
    :spain | :florence | :venice => is_by(date, 4, :october, 1582)
    :germany => is_by(date, 18, :february, 1700)
    :russia => is_by(date, 31, :january, 1918)
  }
}

spec fn is_by(date: Date, day: Int, month: Month, year: Int) -> Bool {
  (date.year, Int(date.month), date.day) <= (year, Int(month), day)
}

spec fn began_year(place: Place, start: YearStart, year: Int) -> Bool {
  (older, first, last, january_from) = match place {
    :england => (YearStart.lady_day, 1300, 1751, 1600)
    :scotland => (YearStart.lady_day, 1300, 1599, 1600)
    :france => (YearStart.easter, 1300, 1566, 1564)
    :spain => (YearStart.christmas, 1400, 1599, 1500)
    :florence => (YearStart.lady_day, 1300, 1749, 1750)
    :venice => (YearStart.march, 1300, 1797, 1520)
    :germany => (YearStart.christmas, 1300, 1599, 1500)
    :russia => return year < 1700 or start == :january
  }

  year < first or (start == older and year <= last) or (start == :january and year >= january_from)
}
