// Easter, on which the French year began, is the first Sunday after the spring full moon.
import ./calendar { Calendar, Date, Weekday }

pub fn easter(calendar: Calendar, year: Int) -> Int {
  require 1 <= year <= 10_000
  claim result % 7 == Int(Weekday.sunday)
  claim result >= calendar.day_of(Date { year, month: :march, day: 22 })
  claim result <= calendar.day_of(Date { year, month: :april, day: 25 })

  equinox = calendar.day_of(Date { year, month: :march, day: 21 })
  full_moon = equinox + days_to_full_moon(calendar, year)
  full_moon + 7 - (full_moon + 1) % 7
}

// How long after 21 March the Church's tables put the full moon.
fn days_to_full_moon(calendar: Calendar, year: Int) -> Int {
  require 1 <= year <= 10_000
  claim 0 <= result <= 28

  year_of_cycle = year % 19
  if calendar == :julian { return (19 * year_of_cycle + 15) % 30 }

  century = year / 100
  correction = century - century / 4 - (8 * century + 13) / 25
  days = (19 * year_of_cycle + 15 + correction) % 30
  if days == 29 or (days == 28 and year_of_cycle > 10) { days - 1 } else { days }
}
