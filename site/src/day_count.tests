import ./helpers { gregorian, julian }

test "the gap was ten days at the reform, and grew on the Gregorian 1 March 1700" {
  expect calendar_gap(julian(5, :october, 1582)) == 10
  expect calendar_gap(gregorian(28, :february, 1700)) == 10
  expect calendar_gap(gregorian(1, :march, 1700)) == 11
  expect calendar_gap(julian(29, :february, 1700)) == 11
  expect calendar_gap(julian(1, :march, 1700)) == 11
  expect calendar_gap(julian(25, :october, 1917)) == 13
}
