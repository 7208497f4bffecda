// These compare the search and its readings with an almanac that's written out a day at a time.
import ./calendar { Month, Weekday }
import ./clues { Years }
import ./helpers { legible }
import ./search { search }
import ./timeline_layout { marks }

data Leaf { day: Day, weekday: Weekday, calendar: Calendar, date: Date }

// It covers 1699 to 1701, when the calendars drew apart. Gregorian 1699 began on a Thursday, and
// Julian 1699 ten days later.
fn almanac(calendar: Calendar) -> List<Leaf> {
  var count = if calendar == :julian { 10 } else { 0 }
  var leaves = List<Leaf>()
  for year in 1699..=1701 {
    february = if year == 1700 and calendar == :julian { 29 } else { 28 }
    for i, length in [31, february, 31, 30, 31, 30, 31, 31, 30, 31, 30, 31] {
      for day in 1..=length {
        date = Date { year, month: Month.all[i], day }
        leaves.push(Leaf {
          day: 2_341_608 + count,
          weekday: Weekday.all[(3 + count) % 7],
          calendar,
          date,
        })

        count += 1
      }
    }
  }

  leaves
}

const both_almanacs = (almanac(:julian) + almanac(:gregorian)).sorted_by(leaf => leaf.day)

fn english_year(date: Date) -> Int {
  if (Int(date.month), date.day) < (Int(Month.march), 25) { date.year - 1 } else { date.year }
}

type Tens = Int where 1 <= it <= 3

test "the list and the timeline have just what the almanac has" (
  weekdays: List<Weekday>,
  months: List<Month>,
  tens: Tens,
) {
  heading = Heading {
    weekdays,
    months,
    day: legible("{tens}?"),
    year: legible("1??[891]"),
    year_starts: [:lady_day],
  }

  clues = Clues { heading, years: Years { from: 1699, to: 1701 } }
  expected = both_almanacs
    .filter(leaf => weekdays.is_empty() or weekdays.has(leaf.weekday))
    .filter(leaf => months.is_empty() or months.has(leaf.date.month))
    .filter(leaf => leaf.date.day / 10 == tens and english_year(leaf.date) != 1700)

  days = search(clues).days
  listed = days.flat_map(
    day => letter_readings(clues, day).map(it => (day, it.calendar, it.date, it.years[0].number))
  )
  expect listed == expected.map(it => (it.day, it.calendar, it.date, english_year(it.date)))
  for calendar in Calendar.all {
    drawn = marks(clues, calendar, days).flat_map(mark => mark.days)
    expect drawn == expected.filter(leaf => leaf.calendar == calendar).map(leaf => leaf.day)
  }
}
