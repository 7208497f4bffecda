// What the archivist knows, and what it means for a day to fit that.
import ./calendar { Calendar, Day, Month, Weekday, first_gregorian_day, weekday_of }
import ./day_clue { DayClue }
import ./figures { Figures }
import ./place { Place, was_custom }
import ./year_start { YearStart }

// Years weren't counted from the Incarnation before the sixth century.
pub const earliest_year = 500
pub const latest_year = 2100

// Four years is enough for a letter that missed the Manila galleon.
pub const longest_delay = 1500

pub type Year = Int where earliest_year <= it <= latest_year
pub type Wait = Int where 0 <= it <= longest_delay

// These are counted from 1 January in the writer's calendar, and include both ends.
pub data Years { from: Year, to: Year } where from <= to

// The days from the writing of the letter to the writing of its reply, including both ends.
pub data Delay { least: Wait, most: Wait } where least <= most

// The two papers, each of which has a heading. The page calls them by these names.
pub type Sheet = letter | reply

// The date at the head of a letter. Each list has what's possible, and is empty if anything is.
pub data Heading {
  weekdays: List<Weekday> = [],
  months: List<Month> = [],
  day: DayClue = DayClue {},
  year: Figures = Figures {},
  places: List<Place> = [],
  calendars: List<Calendar> = [],
  year_starts: List<YearStart> = [],
}

pub data Reply { heading: Heading, delay: Delay }
pub data Clues { heading: Heading, years: Years, reply: Reply? = none }

pub fn allows<T: Equal>(choices: [T], value: T) -> Bool {
  claim result == (choices.size == 0 or any choice in choices { choice == value })

  choices.is_empty() or choices.has(value)
}

// This is the definition that the search is held to.
pub spec fn fits(clues: Clues, day: Day) -> Bool {
  fits_letter(clues.heading, clues.years, day)
    and (if clues.reply is some(reply) { is_answered(reply, day) } else { true })
}

pub spec fn fits_letter(heading: Heading, years: Years, day: Day) -> Bool {
  any calendar: Calendar {
    years.from <= calendar.year_of(day) <= years.to and could_write(heading, calendar, day)
  }
}

pub spec fn is_answered(reply: Reply, day: Day) -> Bool {
  any later: Day {
    reply.delay.least <= later - day <= reply.delay.most and could_head(reply.heading, later)
  }
}

pub spec fn could_head(heading: Heading, day: Day) -> Bool {
  could_write(heading, :julian, day) or could_write(heading, :gregorian, day)
}

// Whether someone who used `calendar` could have written this heading on `day`.
pub spec fn could_write(heading: Heading, calendar: Calendar, day: Day) -> Bool {
  opaque

  (calendar == :julian or day >= first_gregorian_day)
    and allows(heading.calendars, calendar)
    and allows(heading.weekdays, weekday_of(day))
    and allows(heading.months, calendar.date_of(day).month)
    and heading.day.allows(calendar.date_of(day).day)
    and any start: YearStart { could_start(heading, start, calendar, day) }
}

// Whether that writer's year could have begun on `start`. One place has to have used both together.
pub spec fn could_start(heading: Heading, start: YearStart, calendar: Calendar, day: Day) -> Bool {
  allows(heading.year_starts, start)
    and heading.year.allow(:year, start.written_year(calendar, day))
    and (heading.places.size == 0
      or any place in heading.places { was_custom(place, calendar, start, day) })
}

pub fn Heading.fits_in(self, calendar: Calendar, day: Day) -> Bool {
  claim result == could_write(self, calendar, day)

  if not allows(@weekdays, weekday_of(day)) or not allows(@calendars, calendar) { return false }
  if calendar == :gregorian and day < first_gregorian_day { return false }

  date = calendar.date_of(day)
  if not allows(@months, date.month) or not @day.allows(date.day) { return false }
  YearStart.all.any(start => @fits_year(start, calendar, day))
}

pub fn Heading.fits_year(self, start: YearStart, calendar: Calendar, day: Day) -> Bool {
  claim result == could_start(self, start, calendar, day)

  allows(@year_starts, start)
    and (@places.is_empty() or @places.any(place => place.used(calendar, start, day)))
    and @year.allow(:year, start.written_year(calendar, day))
}

// Whether the letter itself, leaving any reply aside, can be read as `day` in this calendar.
pub fn Clues.reads_as(self, calendar: Calendar, day: Day) -> Bool {
  claim result
    == (@years.from <= calendar.date_of(day).year <= @years.to
      and could_write(@heading, calendar, day))

  // Such a day is within the timeline's ends.
  claim if result { @years.first_day() <= day <= @years.last_day() }

  @heading.fits_in(calendar, day) and @years.from <= calendar.year_of(day) <= @years.to
}

// The letter's places that changed calendar in a year of the range.
pub fn Clues.changing_places(self) -> List<Place> {
  claim every place: Place {
    result.has(place) == (@heading.places.has(place) and changes_within(place, @years))
  }

  Place.all.filter(place => @heading.places.has(place) and @years.has_change_of(place))
}

spec fn changes_within(place: Place, years: Years) -> Bool {
  opaque

  any eve: Day {
    years.first_in(:julian) <= eve <= years.last_in(:julian)
      and place.calendar_on(eve) != place.calendar_on(eve + 1)
  }
}

fn Years.has_change_of(self, place: Place) -> Bool {
  claim result == changes_within(place, self)

  @from <= place.last_julian_date().year <= @to
}

pub fn Years.first_in(self, calendar: Calendar) -> Day { calendar.days_before_year(@from) + 1 }

pub fn Years.last_in(self, calendar: Calendar) -> Day { calendar.days_before_year(@to + 1) }

// In these centuries the Julian calendar is behind, so a year begins first in the Gregorian, and
// ends last in the Julian.
pub fn Years.first_day(self) -> Day { @first_in(:gregorian) }

pub fn Years.last_day(self) -> Day { @last_in(:julian) }
