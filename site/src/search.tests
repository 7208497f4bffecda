import ./clues { Delay, Heading, Year, Years }
import ./helpers { gregorian, julian, legible, legible_day, tuesday_letter }

fn days_headed(heading: Heading, from: Year, to: Year) -> List<Day> {
  search(Clues { heading, years: Years { from, to } }).days
}

test "Tuesday, February 9 fell nine times from 1700 to 1729" {
  expect search(tuesday_letter()).days == [
    gregorian(9, :february, 1700), julian(9, :february, 1703), gregorian(9, :february, 1706),
    gregorian(9, :february, 1712), julian(9, :february, 1714), gregorian(9, :february, 1717),
    julian(9, :february, 1720), gregorian(9, :february, 1723), julian(9, :february, 1725),
  ]
}

test "the legible figures are those of the year that the writer wrote" {
  var clues = tuesday_letter()
  clues.heading.year = legible("17?3")
  clues.heading.year_starts = [:january]
  expect search(clues).days == [julian(9, :february, 1703), gregorian(9, :february, 1723)]
  clues.heading.year_starts = [:lady_day]
  expect search(clues).days == [julian(9, :february, 1714)]
}

test "a year that began at Easter could have a date twice, or not at all" {
  // Easter fell on 31 March 1499, 19 April 1500 and 11 April 1501.
  var heading = Heading {
    months: [:april],
    day: legible_day("15"),
    year: legible("1499"),
    year_starts: [:easter],
  }

  expect days_headed(heading, 1490, 1510) == [julian(15, :april, 1499), julian(15, :april, 1500)]
  heading.year = legible("1500")
  expect days_headed(heading, 1490, 1510) == []
}

test "nobody wrote a Gregorian date before 15 October 1582" {
  heading = Heading { months: [:october], day: legible_day("1[45]"), calendars: [:gregorian] }
  expect days_headed(heading, 1500, 1582) == [gregorian(15, :october, 1582)]
}

test "the range has its first and last days, in the writer's calendar" {
  days = days_headed(Heading { calendars: [:julian] }, 1700, 1700)
  expect days.size == 366
  expect days.first() == julian(1, :january, 1700) and days.last() == julian(31, :december, 1700)
}

test "a reply keeps the days that are within the delay, counting both of its ends" {
  var clues = tuesday_letter()
  heading = Heading { months: [:march], day: legible_day("5"), calendars: [:gregorian] }
  clues.reply = Reply { heading, delay: Delay { least: 14, most: 24 } }
  found = search(clues)
  expect found.days == [
    gregorian(9, :february, 1700), gregorian(9, :february, 1706), gregorian(9, :february, 1717),
    julian(9, :february, 1720), gregorian(9, :february, 1723),
  ]
  expect found.ruled_out == [
    julian(9, :february, 1703), gregorian(9, :february, 1712), julian(9, :february, 1714),
    julian(9, :february, 1725),
  ]
}

test "a reply may come after the range has ended" {
  reply = Reply {
    heading: Heading {
      months: [:january],
      day: legible_day("2"),
      year: legible("1701"),
      calendars: [:julian],
      year_starts: [:january],
    },
    delay: Delay { least: 0, most: 2 },
  }

  clues = Clues { heading: Heading {}, years: Years { from: 1700, to: 1700 }, reply }
  expect search(clues).days == [julian(31, :december, 1700)]
}
