// A date as an editor would cite it, in a form that can't be misread.
import ./calendar { Calendar, Day, first_gregorian_day, weekday_of }
import ./reading { Reading }
import ./wording { date_text }

pub fn citation(reading: Reading, day: Day) -> Text {
  cited = cited_date(reading, day)

  // A double year shows only the year before ours, so one that had run ahead needs words.
  if reading.years is [only] and only.number == reading.date.year + 1 {
    return "{cited}, written {only.number}"
  }

  cited
}

fn cited_date(reading: Reading, day: Day) -> Text {
  date = reading.date
  own = "{weekday_of(day).label}, {date.day} {date.month.label} {cited_year(reading)}"
  if reading.calendar == :gregorian { return "{own} N.S." }
  if day < first_gregorian_day { return "{own} O.S." }
  "{own} O.S. ({date_text(Calendar.gregorian.date_of(day))} N.S.)"
}

// Where the writer may still have been in the old year, both are given, as in 1713/14.
fn cited_year(reading: Reading) -> Text {
  year = reading.date.year
  if not reading.years.any(written => written.number < year) { return "{year}" }
  if year % 100 == 0 { "{year - 1}/{year}" } else { "{year - 1}/{(year % 100).zero_pad(2)}" }
}
