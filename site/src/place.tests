import ./gazetteer { first_gregorian, listing_of, was_used }

fn expect_as_listed(place: Place, calendar: Calendar, day: Day) {
  date = calendar.date_of(day)
  expect YearStart.all.filter(start => place.used(calendar, start, day))
    == YearStart.all.filter(start => was_used(place, calendar, start, date))
}

test "each place has its listed customs on the first and last days of every year" {
  (place, calendar) = (each(Place.all), each(Calendar.all))
  for year in 499..=2105 {
    expect_as_listed(place, calendar, calendar.day_of(Date { year, month: :january, day: 1 }))
    expect_as_listed(place, calendar, calendar.day_of(Date { year, month: :december, day: 31 }))
  }
}

test "each place goes from its last Julian day straight to its first Gregorian one" {
  place = each(Place.all)
  last = place.last_julian_day
  expect place.label == listing_of(place).name
  expect place.last_julian_date() == listing_of(place).last_julian
  expect place.first_gregorian_date() == first_gregorian(place)
  for calendar in Calendar.all {
    for day in last - 20..=last + 20 { expect_as_listed(place, calendar, day) }
  }
}
