// The ways in which a heading can be read as a day that the search found.
import ./calendar { Calendar, Date, Day }
import ./clues { Clues, Heading, could_head, could_start, could_write, fits, fits_letter }
import ./place { Place }
import ./scan { ascends }
import ./search { reply_days }
import ./year_start { YearStart }

// `years` has each year that the writer might have put, since several starts can fit.
pub data Reading { calendar: Calendar, date: Date, years: List<WrittenYear> }
pub data WrittenYear { key number: Int, starts: List<YearStart> }

pub fn letter_readings(clues: Clues, day: Day) -> List<Reading> {
  // No day is listed with nothing to show for it.
  claim if fits(clues, day) { result.size > 0 }
  claim every calendar: Calendar {
    is_in_range = clues.years.from <= calendar.year_of(day) <= clues.years.to
    times_read(result, calendar)
      == if is_in_range and could_write(clues.heading, calendar, day) { 1 } else { 0 }
  }

  claim every reading in result { is_true_to(reading, clues.heading, day) }

  claim terminates
  claim never panics except ["deep recursion"]

  readings(clues.heading, day).filter(reading => clues.reads_as(reading.calendar, day))
}

pub fn readings(heading: Heading, day: Day) -> List<Reading> {
  claim (result.size > 0) == could_head(heading, day)
  claim every calendar: Calendar {
    times_read(result, calendar) == if could_write(heading, calendar, day) { 1 } else { 0 }
  }

  claim every reading in result { is_true_to(reading, heading, day) }

  Calendar.all.filter(calendar => heading.fits_in(calendar, day)).map(calendar => Reading {
    calendar,
    date: calendar.date_of(day),
    years: written_years(heading, calendar, day),
  })
}

spec fn times_read(ways: [Reading], calendar: Calendar) -> Int {
  ways.count(reading => reading.calendar == calendar)
}

spec fn is_true_to(reading: Reading, heading: Heading, day: Day) -> Bool {
  reading.date == reading.calendar.date_of(day)
    and reading.years.size > 0
    and leaves_no_year_out(reading.years, heading, reading.calendar, day)
    and repeats_no_year(reading.years)
    and every year in reading.years { could_put(year, heading, reading.calendar, day) }
}

spec fn leaves_no_year_out(
  years: [WrittenYear],
  heading: Heading,
  calendar: Calendar,
  day: Day,
) -> Bool {
  every start: YearStart {
    number = start.written_year(calendar, day)
    if could_start(heading, start, calendar, day) {
      any year in years { year.number == number and year.starts.has(start) }
    }
  }
}

// The year fits the figures, and each of its starts is a possible one that would give it.
spec fn could_put(year: WrittenYear, heading: Heading, calendar: Calendar, day: Day) -> Bool {
  year.starts.size > 0 and heading.year.allow(:year, year.number) and every start in year.starts {
    could_start(heading, start, calendar, day) and start.written_year(calendar, day) == year.number
  }
}

spec fn repeats_no_year(years: [WrittenYear]) -> Bool {
  every later in 0..years.size {
    every earlier in 0..later { years[earlier].number != years[later].number }
  }
}

fn written_years(heading: Heading, calendar: Calendar, day: Day) -> List<WrittenYear> {
  claim leaves_no_year_out(result, heading, calendar, day)
  claim every year in result { could_put(year, heading, calendar, day) }
  claim repeats_no_year(result)

  var starts_by_year = Map<Int, List<YearStart>>()
  for at, start in YearStart.all {
    invariant every other: YearStart {
      if Int(other) < at and heading.fits_year(other, calendar, day) {
        starts_by_year.get(other.written_year(calendar, day)) is some(starts) and starts.has(other)
      }
    }

    invariant every number, starts in starts_by_year {
      starts.size > 0 and heading.year.allow(:year, number) and every other in starts {
        could_start(heading, other, calendar, day) and other.written_year(calendar, day) == number
      }
    }

    if not heading.fits_year(start, calendar, day) { continue }
    starts_by_year.get_or_insert(start.written_year(calendar, day), []).push(start)
  }

  starts_by_year.map((number, starts) => WrittenYear { number, starts })
}

// The ticked places in which the heading could have been written on `day`, in this calendar.
pub fn places_allowing(heading: Heading, calendar: Calendar, day: Day) -> List<Place> {
  // A place is named just if it's ticked, and the heading would fit with only that one ticked.
  claim every place: Place {
    result.has(place)
      == (heading.places.has(place)
        and could_write(Heading { ..heading, places: [place] }, calendar, day))
  }

  claim if heading.places.size > 0 and could_write(heading, calendar, day) { result.size > 0 }

  Place.all.filter(place => heading.places.has(place) and fits_there(heading, place, calendar, day))
}

fn fits_there(heading: Heading, place: Place, calendar: Calendar, day: Day) -> Bool {
  claim if heading.places.has(place) {
    result == could_write(Heading { ..heading, places: [place] }, calendar, day)
  }

  heading.fits_in(calendar, day)
    and YearStart.all.any(
      start => heading.fits_year(start, calendar, day) and place.used(calendar, start, day)
    )
}

// The days on which a letter of `day` could have had its reply. There are none if it had no reply.
pub fn answers(clues: Clues, day: Day) -> List<Day> {
  claim every later: Day {
    result.has(later)
      == (clues.reply is some(reply)
        and reply.delay.least <= later - day <= reply.delay.most
        and could_head(reply.heading, later))
  }

  claim ascends(result)
  claim if clues.reply is not none and fits(clues, day) { result.size > 0 }

  reply = clues.reply else return []
  reply_days(reply, day + reply.delay.least, day + reply.delay.most)
}
