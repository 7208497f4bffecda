// How dates and lists are put into words.
import ./calendar { Calendar, Date, Day, weekday_of }
import ./reading { Reading }

pub fn date_text(date: Date) -> Text { "{date.day} {date.month.label} {date.year}" }

pub fn day_and_month_text(date: Date) -> Text { "{date.day} {date.month.short_label}" }

pub fn short_date_text(date: Date) -> Text { "{day_and_month_text(date)} {date.year}" }

// As in "9 February 1714 (Julian)". Any note follows the calendar, inside the parentheses.
pub fn calendar_date_text(date: Date, calendar: Calendar, note: Str? = none) -> Text {
  inside = if note is some(words) { "{calendar.label}, {words}" } else { "{calendar.label}" }
  "{date_text(date)} ({inside})"
}

// A day's weekday, and then each of the dates that it could have been given.
pub fn day_text(day: Day, dates: [Text]) -> Text { "{weekday_of(day).label}, {either(dates)}" }

// The years that the writer might have put, as in "1714 or 1713".
pub fn written_years_text(reading: Reading) -> Text {
  either(reading.years.map(year => "{year.number}"))
}

pub fn either(choices: [Text]) -> Text {
  last = choices.last() else return ""
  if choices.size == 1 { last } else { "{choices[..choices.size - 1].join(", ")} or {last}" }
}

expect either(["May"]) == "May"
expect either(["May", "June", "July"]) == "May, June or July"
