// Easter, on which the French year began, is the first Sunday after the spring full moon.
import ./calendar { Calendar, Date, Month, Weekday, first_gregorian_day }

pub fn easter(calendar: Calendar, year: Int) -> Int {
  require 1 <= year <= 10_000
  claim result % 7 == Int(Weekday.sunday)
  claim 1 <= result - paschal_moon(calendar, year) <= 7
  claim result >= calendar.day_of(Date { year, month: :march, day: 22 })
  claim result <= calendar.day_of(Date { year, month: :april, day: 25 })

  equinox = calendar.day_of(Date { year, month: :march, day: 21 })
  full_moon = equinox + days_to_full_moon(calendar, year)
  full_moon + 7 - (full_moon + 1) % 7
}

// The Easter that a writer in this calendar had kept that year, as a calendar and a date in it.
// Easter 1582 came before the reform, so even a Gregorian writer had kept the Julian one.
pub fn kept_easter(calendar: Calendar, year: Int) -> (Calendar, Date) {
  is_before_reform = easter(calendar, year) < first_gregorian_day
  kept_in = if is_before_reform { Calendar.julian } else { calendar }
  (kept_in, kept_in.date_of(easter(kept_in, year)))
}

// How long after 21 March the Church's tables put the full moon.
fn days_to_full_moon(calendar: Calendar, year: Int) -> Int {
  require 1 <= year <= 10_000
  claim 0 <= result <= 28
  claim calendar.day_of(Date { year, month: :march, day: 21 }) + result
    == paschal_moon(calendar, year)

  year_of_cycle = year % 19
  if calendar == :julian { return (19 * year_of_cycle + 15) % 30 }

  century = year / 100
  correction = century - century / 4 - (8 * century + 13) / 25
  days = (19 * year_of_cycle + 15 + correction) % 30
  if days == 29 or (days == 28 and year_of_cycle > 10) { days - 1 } else { days }
}

// The day of the spring full moon, found as the Church finds it. The short formulas above are held
// to this, so it mustn't share their arithmetic.
spec fn paschal_moon(calendar: Calendar, year: Int) -> Int {
  require 1 <= year <= 10_000

  golden_number = year % 19 + 1
  (month, day) = if calendar == :julian {
    dionysian_moon(golden_number)
  } else {
    clavian_moon(year, golden_number)
  }

  calendar.days_before_year(year) + calendar.days_before_month(year, month) + day
}

// The table of Dionysius Exiguus, which repeats every nineteen years.
spec fn dionysian_moon(golden_number: Int) -> (Month, Int) {
  require 1 <= golden_number <= 19

  moons: List<(Month, Int)> = [
    (:april, 5), (:march, 25), (:april, 13), (:april, 2), (:march, 22), (:april, 10), (:march, 30),
    (:april, 18), (:april, 7), (:march, 27), (:april, 15), (:april, 4), (:march, 24), (:april, 12),
    (:april, 1), (:march, 21), (:april, 9), (:march, 29), (:april, 17),
  ]
  moons[golden_number - 1]
}

// The rule of Lilius and Clavius, which goes by the epact: the moon's age as the year begins.
spec fn clavian_moon(year: Int, golden_number: Int) -> (Month, Int) {
  century = year / 100 + 1
  solar_equation = 3 * century / 4 - 12
  lunar_equation = (8 * century + 5) / 25 - 5
  epact = (11 * golden_number + 20 + lunar_equation - solar_equation).floor_mod(30)
  if epact <= 12 { return (:april, 13 - epact) }
  if epact <= 23 { return (:march, 44 - epact) }
  if epact == 24 { return (:april, 18) }
  if epact == 25 and golden_number > 11 { return (:april, 17) }
  (:april, 43 - epact)
}
