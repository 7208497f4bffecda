// The ways in which a heading can be read as a day that the search found.
import ./calendar { Calendar, Date, Day }
import ./clues { Clues, Heading, Reply }
import ./search { reply_days }
import ./year_start { YearStart }

// `years` has each year that the writer might have put, since several starts can fit.
pub data Reading { calendar: Calendar, date: Date, years: List<WrittenYear> }
pub data WrittenYear { key number: Int, starts: List<YearStart> }

pub fn letter_readings(clues: Clues, day: Day) -> List<Reading> {
  readings(clues.heading, day).filter(reading => clues.reads_as(reading.calendar, day))
}

pub fn readings(heading: Heading, day: Day) -> List<Reading> {
  Calendar.all.filter(calendar => heading.fits_in(calendar, day)).map(calendar => Reading {
    calendar,
    date: calendar.date_of(day),
    years: written_years(heading, calendar, day),
  })
}

fn written_years(heading: Heading, calendar: Calendar, day: Day) -> List<WrittenYear> {
  var starts_by_year = Map<Int, List<YearStart>>()
  for start in YearStart.all {
    if not heading.fits_year(start, calendar, day) { continue }
    starts_by_year.get_or_insert(start.written_year(calendar, day), []).push(start)
  }

  starts_by_year.map((number, starts) => WrittenYear { number, starts })
}

// The days on which a letter of `day` could have had its reply. There are none if it had no reply.
pub fn answers(clues: Clues, day: Day) -> List<Day> {
  reply = clues.reply else return []
  reply_days(reply, day + reply.delay.least, day + reply.delay.most)
}
