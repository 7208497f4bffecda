import ./clues { Heading }
import ./helpers { gregorian, julian }
import ./reading { readings }
import ./year_start { YearStart }

fn cite(calendar: Calendar, start: YearStart, day: Day) -> Text {
  citation(readings(Heading { calendars: [calendar], year_starts: [start] }, day)[0], day)
}

test "a year is doubled only before the writer's own has turned" {
  expect cite(:gregorian, :lady_day, gregorian(24, :march, 1700))
    == "Wednesday, 24 March 1699/1700 N.S."
  expect cite(:gregorian, :lady_day, gregorian(25, :march, 1700)) == "Thursday, 25 March 1700 N.S."
}

test "an Old Style date gets its New Style one, if there was one" {
  expect cite(:julian, :lady_day, julian(9, :february, 1703))
    == "Tuesday, 9 February 1702/03 O.S. (20 February 1703 N.S.)"
  expect cite(:julian, :christmas, julian(25, :december, 1066)) == "Monday, 25 December 1066 O.S."
}
