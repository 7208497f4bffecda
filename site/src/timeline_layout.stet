// Where things go along the timeline, as percentages of its width.
import ./calendar { Calendar, Date, Day, Month }
import ./clues { Clues, Years }

// Days that fall in the same slot share a mark, so there's never too much to draw.
const slots = 250
const most_ticks = 7

pub data Mark { key slot: Int, at: F64, days: List<Day> }
pub data Tick { key label: Text, at: F64 }

pub fn percent_along(years: Years, day: Int) -> F64 {
  100.0 * F64(day - years.first_day()) / F64(years.last_day() - years.first_day())
}

// Marks those of `days` that the letter fits in this calendar.
pub fn marks(clues: Clues, calendar: Calendar, days: [Day]) -> List<Mark> {
  // Each day that reads in this calendar is under just one mark, and no mark is empty.
  claim days_under(result) == days.filter(day => clues.reads_as(calendar, day))
  claim every mark in result { mark.days.size > 0 }

  first = clues.years.first_day()
  length = clues.years.last_day() - first + 1
  var found = List<Mark>()
  for day in days {
    if not clues.reads_as(calendar, day) { continue }
    slot = (day - first) * slots / length
    if found.last()?.slot != slot {
      found.push(Mark { slot, at: percent_along(clues.years, day), days: [] })
    }

    // Adding to the last mark adds to the end of the row.
    spec before = found
    prove days_under(before) == days_under(before[..before.size - 1]) + before[before.size - 1].days
    found[found.size - 1].days.push(day)
    prove identical(found[..found.size - 1], before[..before.size - 1])
  }

  found
}

spec fn days_under(row: [Mark]) -> List<Day> { row.flat_map(mark => mark.days) }

// The least distance between two dates, which decides how large they can be drawn.
pub fn elbow_room(row: [Mark]) -> F64 {
  if row.any(mark => mark.days.size > 1) { return 0.0 }
  var least = 100.0
  for i in 1..row.size { least = min(least, row[i].at - row[i - 1].at) }
  least
}

// The axis is in our calendar. It has round years, or quarters for a single year.
pub fn ticks(years: Years) -> List<Tick> {
  if years.from == years.to {
    quarters = [Month.january, Month.april, Month.july, Month.october]
    return quarters.map(month => tick(years, years.from, month, "{month.short_label} {years.from}"))
  }

  span = years.to - years.from
  step = [1, 2, 5, 10, 20, 50, 100, 200].first_where(it => span / it < most_ticks) else 250
  var found = List<Tick>()
  for year in years.from..=years.to {
    if year % step == 0 { found.push(tick(years, year, :january, "{year}")) }
  }

  found
}

fn tick(years: Years, year: Int, month: Month, label: Str) -> Tick {
  Tick { label, at: percent_along(years, Calendar.gregorian.day_of(Date { year, month, day: 1 })) }
}
