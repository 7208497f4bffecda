import ./helpers { gregorian, julian }

// The years that were written on the eve of a Julian day, and on the day itself.
fn turn(start: YearStart, day: Day) -> (Int, Int) {
  (start.written_year(:julian, day - 1), start.written_year(:julian, day))
}

test "each custom begins 1500 on its own day" {
  expect turn(:pisan, julian(25, :march, 1499)) == (1499, 1500)
  expect turn(:september, julian(1, :september, 1499)) == (1499, 1500)
  expect turn(:christmas, julian(25, :december, 1499)) == (1499, 1500)
  expect turn(:january, julian(1, :january, 1500)) == (1499, 1500)
  expect turn(:march, julian(1, :march, 1500)) == (1499, 1500)
  expect turn(:lady_day, julian(25, :march, 1500)) == (1499, 1500)
  expect turn(:easter, julian(19, :april, 1500)) == (1499, 1500)
}

test "Charles I died on 30 January 1648, which we call 1649" {
  expect YearStart.lady_day.written_year(:julian, julian(30, :january, 1649)) == 1648
}

test "a year turns by the writer's own calendar" {
  day = gregorian(30, :march, 1700)
  expect YearStart.lady_day.written_year(:gregorian, day) == 1700
  expect YearStart.lady_day.written_year(:julian, day) == 1699
}
