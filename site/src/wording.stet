// How dates and lists are put into words.
import ./calendar { Calendar, Date, Day, weekday_of }

pub fn date_text(date: Date) -> Text { "{date.day} {date.month.label} {date.year}" }

pub fn short_date_text(date: Date) -> Text {
  "{date.day} {date.month.label.first_bytes(3)} {date.year}"
}

pub fn either(choices: [Text]) -> Text {
  last = choices.last() else return ""
  if choices.size == 1 { last } else { "{choices[..choices.size - 1].join(", ")} or {last}" }
}

expect either(["May"]) == "May"
expect either(["May", "June", "July"]) == "May, June or July"
