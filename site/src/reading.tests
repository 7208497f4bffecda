// These compare the search and its readings with an almanac that's written out a day at a time.
import ./almanac { Case, almanacs }
import ./calendar { Month, Weekday }
import ./clues { Years }
import ./gazetteer { listing_of, was_used }
import ./helpers { legible, legible_day }
import ./place { Place }
import ./search { search }
import ./timeline_layout { marks }

const both_almanacs = almanacs(1699, 1701)

fn english_year(date: Date) -> Int {
  if (Int(date.month), date.day) < (Int(Month.march), 25) { date.year - 1 } else { date.year }
}

type Tens = Int where 1 <= it <= 3

test "the list and the timeline have just what the almanac has" (
  weekdays: List<Weekday>,
  months: List<Month>,
  tens: Tens,
) {
  heading = Heading {
    weekdays,
    months,
    day: legible_day("{tens}?"),
    year: legible("1??[891]"),
    year_starts: [:lady_day],
  }

  clues = Clues { heading, years: Years { from: 1699, to: 1701 } }
  expected = both_almanacs
    .filter(leaf => weekdays.is_empty() or weekdays.has(leaf.weekday))
    .filter(leaf => months.is_empty() or months.has(leaf.date.month))
    .filter(leaf => leaf.date.day / 10 == tens and english_year(leaf.date) != 1700)

  days = search(clues).days
  listed = days.flat_map(
    day => letter_readings(clues, day).map(it => (day, it.calendar, it.date, it.years[0].number))
  )
  expect listed == expected.map(it => (it.day, it.calendar, it.date, english_year(it.date)))
  for calendar in Calendar.all {
    drawn = marks(clues, calendar, days).flat_map(mark => mark.days)
    expect drawn == expected.filter(leaf => leaf.calendar == calendar).map(leaf => leaf.day)
  }
}

test "a form without places gives the almanac's dates, written years and replies" (case: Case) {
  expect_as_in_almanac(case.without_places())
}

test "a form with places gives the almanac's dates, written years and replies" (case: Case) {
  expect_as_in_almanac(case)
}

fn expect_as_in_almanac(case: Case) {
  clues = case.entry().clues()
  listed = search(clues).days.flat_map(day => letter_readings(clues, day).map(it => (day, it)))
  expected = case.findings()
  expect listed.map(((day, it)) => (day, it.calendar, it.date))
    == expected.map(it => (it.leaf.day, it.leaf.calendar, it.leaf.date))
  for i, (day, reading) in listed {
    years = reading.years.flat_map(year => year.starts.map(start => (start, year.number)))
    expect years.sorted_by(((start, _)) => Int(start)) == expected[i].years
    expect answers(clues, day) == expected[i].replies
  }
}

test "around each change of custom, a place has every day once, with the almanac's written years" {
  set_time_limit(120s)
  place = each(Place.all)
  listing = listing_of(place)
  turns = [listing.last_julian.year] + listing.customs.flat_map(it => [it.from, it.to else it.from])
  for year in Set.of(turns) {
    clues = Clues {
      heading: Heading { places: [place] },
      years: Years { from: year - 1, to: year + 1 },
    }

    days = search(clues).days
    ways = days.flat_map(day => letter_readings(clues, day))
    expect days.size == days[days.size - 1] - days[0] + 1 and ways.size == days.size

    leaves = almanacs(year - 1, year + 1)
      .filter(leaf => YearStart.all.any(start => was_used(place, leaf.calendar, start, leaf.date)))
    expect days == leaves.map(leaf => leaf.day)
    for i, leaf in leaves {
      starts = YearStart.all.filter(start => was_used(place, leaf.calendar, start, leaf.date))
      written = ways[i].years.flat_map(it => it.starts.map(start => (start, it.number)))
      expect (ways[i].calendar, ways[i].date) == (leaf.calendar, leaf.date)
      expect written.sorted_by(((start, _)) => Int(start))
        == starts.map(start => (start, leaf.written[Int(start)]))
    }
  }
}
