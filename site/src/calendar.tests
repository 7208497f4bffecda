import time
import ./helpers { gregorian, julian }

test "day numbers are the ones that astronomers use" {
  expect gregorian(1, :january, 2000) == 2_451_545
  expect gregorian(17, :november, 1858) == 2_400_001
}

test "Rome went from Thursday, 4 October 1582 to Friday the 15th" {
  expect julian(4, :october, 1582) + 1 == first_gregorian_day
  expect gregorian(15, :october, 1582) == first_gregorian_day
  expect weekday_of(first_gregorian_day) == :friday
}

test "Britain went from Wednesday, 2 September 1752 to Thursday the 14th" {
  last = julian(2, :september, 1752)
  expect weekday_of(last) == :wednesday
  expect Calendar.gregorian.date_of(last + 1) == Date { year: 1752, month: :september, day: 14 }
}

test "1700 had a leap day only in the Julian calendar" {
  leap_day = Date { year: 1700, month: :february, day: 29 }
  expect Calendar.julian.has(leap_day) and not Calendar.gregorian.has(leap_day)
  expect julian(29, :february, 1700) == gregorian(11, :march, 1700)
}

test "Gregorian dates agree with Stet's own" (day: Day) {
  millennium = time.Date.parse("2000-01-01") else panic("it's a date")
  theirs = millennium.plus_days(day - 2_451_545) else panic("it's in years 1 to 9999")
  ours = Calendar.gregorian.date_of(day)
  expect "{theirs}"
    == "{ours.year.zero_pad(4)}-{(Int(ours.month) + 1).zero_pad(2)}-{ours.day.zero_pad(2)}"
}
