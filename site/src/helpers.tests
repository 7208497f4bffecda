import ./calendar { Calendar, Date, Day, Month }

pub fn julian(day: Int, month: Month, year: Int) -> Day {
  Calendar.julian.day_of(Date { year, month, day })
}

pub fn gregorian(day: Int, month: Month, year: Int) -> Day {
  Calendar.gregorian.day_of(Date { year, month, day })
}
