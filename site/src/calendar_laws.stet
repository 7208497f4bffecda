// What makes the arithmetic in calendar.stet a calendar. Nothing here runs in the page.
import ./calendar { Calendar, Date, Day, Month, weekday_of }

// A date that goes into another calendar and back is the same date, and has one weekday in both.
pub proof fn converts_and_returns(from: Calendar, to: Calendar, date: Date, day: Day) {
  require from.has(date) and from.day_of(date) == day
  claim to.has(to.date_of(day))
  claim from.date_of(to.day_of(to.date_of(day))) == date
  claim zeller_weekday(to, to.date_of(day)) == zeller_weekday(from, date)

  weekdays_agree_with_zeller(from, date, day)
  weekdays_agree_with_zeller(to, to.date_of(day), day)
}

// Each day has the date that someone turning the pages of an almanac would come to next.
pub proof fn days_follow_the_almanac(calendar: Calendar, day: Day, next: Day) {
  require next == day + 1
  claim follows(calendar, calendar.date_of(day), calendar.date_of(next))
  claim Int(weekday_of(next)) == (Int(weekday_of(day)) + 1) % 7
}

pub proof fn weekdays_agree_with_zeller(calendar: Calendar, date: Date, day: Day) {
  require calendar.has(date) and calendar.day_of(date) == day
  claim Int(weekday_of(day)) == zeller_weekday(calendar, date)

  // The two counts differ by whole weeks: 52 for each year, and four for each month.
  (year, month) = counted_from_march(date)
  prove day == zeller_sum(calendar, date) + 7 * (245_872 + 52 * year + 4 * (month - 3))
}

spec fn follows(calendar: Calendar, date: Date, next: Date) -> Bool {
  if date.day < calendar.month_length(date.year, date.month) {
    next.year == date.year and next.month == date.month and next.day == date.day + 1
  } else if date.month == :december {
    next.year == date.year + 1 and next.month == :january and next.day == 1
  } else {
    next.year == date.year and Int(next.month) == Int(date.month) + 1 and next.day == 1
  }
}

// Zeller's congruence finds a weekday straight from a date, with no day number. Monday is 0.
spec fn zeller_weekday(calendar: Calendar, date: Date) -> Int { zeller_sum(calendar, date) % 7 }

spec fn zeller_sum(calendar: Calendar, date: Date) -> Int {
  (year, month) = counted_from_march(date)
  centuries = if calendar == :julian { 3 } else { 5 + year / 400 - year / 100 }
  date.day + 13 * (month + 1) / 5 + year + year / 4 + centuries
}

// Zeller takes January and February as months 13 and 14 of the year before.
spec fn counted_from_march(date: Date) -> (Int, Int) {
  month = Int(date.month) + 1
  if month < 3 { (date.year - 1, month + 12) } else { (date.year, month) }
}
