// What a place must never do to the days. Nothing here runs in the page.
import ./calendar { Calendar, Day, first_gregorian_day, weekday_of }
import ./clues { Clues, Heading, allows, could_write, fits }
import ./place { Place }
import ./reading { readings }
import ./year_start { YearStart }

// In any one place, every day has exactly one calendar and at least one written year.
pub proof fn has_one_reading(place: Place, heading: Heading, day: Day) {
  require heading == Heading { places: [place] }
  claim could_write(heading, :julian, day) != could_write(heading, :gregorian, day)
  claim readings(heading, day) is [only]
    and only.calendar == place.calendar_on(day)
    and only.years.size > 0
}

// No day is lost: a range lists a place's day just when it has that day's one year.
pub proof fn loses_no_day(place: Place, clues: Clues, day: Day) {
  require clues.heading == Heading { places: [place] } and clues.reply is none
  claim fits(clues, day)
    == (clues.years.from <= place.calendar_on(day).year_of(day) <= clues.years.to)

  has_one_reading(place, clues.heading, day)
}

// No date is doubled: a place's dates only go forward, even across its change of calendar.
pub proof fn repeats_no_date(place: Place, day: Day, later: Day) {
  require day < later

  spec first = place.calendar_on(day).date_of(day)
  spec second = place.calendar_on(later).date_of(later)
  claim (first.year, Int(first.month), first.day) < (second.year, Int(second.month), second.day)
}

// Ticking several places allows just what one of them would alone, and never a mixture.
pub proof fn places_never_mix(heading: Heading, calendar: Calendar, day: Day) {
  require heading.places.size > 0
  claim could_write(heading, calendar, day) == any place in heading.places {
    could_write(Heading { ..heading, places: [place] }, calendar, day)
  }
}

// With no place ticked, a heading fits by its other clues alone.
pub proof fn no_place_rules_nothing_out(heading: Heading, calendar: Calendar, day: Day) {
  require heading.places.size == 0

  spec date = calendar.date_of(day)
  claim could_write(heading, calendar, day)
    == ((calendar == :julian or day >= first_gregorian_day)
      and allows(heading.calendars, calendar)
      and allows(heading.weekdays, weekday_of(day))
      and allows(heading.months, date.month)
      and heading.day.allows(date.day)
      and any start: YearStart {
        allows(heading.year_starts, start)
          and heading.year.allow(:year, start.written_year(calendar, day))
      })
}
