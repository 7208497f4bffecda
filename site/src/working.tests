import test_tabs { css, open_tab }
import ./almanac { recorded_easter }
import ./calendar { Month }
import ./entry { Entry, HeadingEntry }
import ./helpers { link_to, old_style, open_letter }

with test_tabs

test "a Julian date is counted out in full" {
  tab = open_tab("/")
  tab.click("Tue 20 Feb 1714")
  expect tab.texts(css("#working h3")) == ["9 February 1714, Julian"]
  expect tab.texts(css(".sum dd")) == ["1,721,423", "625,245", "428", "31", "9", "2,347,136"]
  expect tab.is_visible("1,713 whole years of 365 days")
  expect tab.texts(css("#working p")) == [
    "If the year began on 1 January, it was 1714.",
    "If the year began on 25 March, it was still 1713.",
    "That's 335,305 weeks with 1 left over, so it was a Tuesday.",
    "The Gregorian calendar was 11 days ahead, and called the same Tuesday 20 February 1714.",
  ]
  expect tab.texts(css(".week .found")) == ["1 Tue"]
}

test "a Gregorian date loses the century leap days" {
  tab = open_tab("/")
  expect tab.texts(css(".sum dd")) == ["1,721,425", "620,135", "424", "−12", "31", "9", "2,342,012"]
  expect tab.texts(css(".conversion-step p"))
    == ["The Julian calendar was 10 days behind, and called the same Tuesday 30 January 1700."]
}

test "a date before the reform says so, and an Easter year gives its Easter" {
  tab = open_tab("/")
  tab.type("From year", "1546")
  tab.type("Year as written", "1545")
  tab.click("Easter France")
  expect tab.texts(css(".year-step p, .conversion-step p")) == [
    "If the year began on 25 March or Easter Sunday (25 April 1546), it was still 1545.",
    "There was no Gregorian calendar yet. Carried back, it's 10 days ahead, and calls this day 19 February 1546.",
  ]
}

test "a Gregorian letter of 1582 is told of the Easter that was kept before the reform" {
  letter = HeadingEntry {
    months: [:november],
    day: "1",
    calendars: [:gregorian],
    year_starts: [:easter],
  }

  expect open_letter(letter, 1582, 1582).texts(css(".year-step p"))
    == ["If the year began on Easter Sunday (15 April 1582, Julian), it was 1582."]
  expect open_letter(letter, 1583, 1583).texts(css(".year-step p"))
    == ["If the year began on Easter Sunday (10 April 1583), it was 1583."]
}

test "a French year turns on Easter Sunday, so a letter of Easter Eve 1499 is put in 1500" {
  letter = HeadingEntry { months: [:march], day: "30", year: "1499", places: [:france] }
  expect open_letter(letter, 1495, 1505).texts(css("#verdict h2, .year-step p, cite")) == [
    "Only one date fits",
    "If the year began on Easter Sunday (19 April 1500), it was still 1499.",
    "Monday, 30 March 1499/1500 O.S.",
  ]
}

fn easter_on_record(calendar: Calendar, year: Int) -> Text? {
  (day, month) = (try recorded_easter(calendar, year)).cut('/')
  "{day} {if month == "3" { "March" } else { "April" }} {year}"
}

test "every Easter that's named is on record, and says so if it's in the other calendar" {
  (calendar, first_year) = each((Calendar.julian, 500), (Calendar.gregorian, 1582))
  for year in first_year..=2100 {
    reading = Reading { calendar, date: Date { year, month: :november, day: 1 }, years: [] }
    other = calendar.other()
    kept = easter_on_record(calendar, year)
      else easter_on_record(other, year).map(date => "{date}, {other.label}")
      else panic("{year} should have an Easter")
    expect start_text(:easter, reading) == "Easter Sunday ({kept})"
  }
}

test "the day counting has the first few days that the reply could have had" {
  tab = open_tab("/")
  tab.click("Add a reply")
  tab.click("The letter was answered")
  tab.click("Wed")
  tab.click("Julian Old Style")
  expect tab.texts(css(".reply-step p")) == [
    "Wednesday, 31 January 1700 (Julian) is day 2,342,013, which is 1 day later.",
    "Wednesday, 7 February 1700 (Julian) is day 2,342,020, which is 8 days later.",
    "Wednesday, 14 February 1700 (Julian) is day 2,342,027, which is 15 days later.",
    "The reply also fits 2 later days.",
  ]
  expect tab.texts(css("#dates td"))[2] == "1 day or more"
}

test "a reply that fits one day in both calendars is counted once, with both dates" {
  tab = open_tab(link_to(Entry {
    letter: HeadingEntry { months: [:february], day: "9", places: [:france] },
    from: "1714",
    to: "1714",
    has_reply: true,
    reply: HeadingEntry { months: [:february], day: "[12][67]" },
    least: "18",
    most: "18",
  }))

  expect tab.texts(css(".reply-step p")) == [
    "Tuesday, 16 February 1714 (Julian) or 27 February 1714 (Gregorian) is day 2,347,143, which is 18 days later.",
  ]
  expect tab.texts(css("#dates td")) == ["Fri 9 Feb 1714", "9 Feb 1714 Gregorian", "18 days"]
}

test "the chosen date can be copied for a catalog" {
  tab = open_tab("/")
  tab.click("Tue 20 Feb 1714")
  tab.click("Copy the date")
  expect tab.copied() == "Tuesday, 9 February 1713/14 O.S. (20 February 1714 N.S.)"
}

test "a reply's year is explained where it isn't ours" {
  tab = open_tab("/")
  tab.click("Examples")
  tab.click("Answered before it was written")
  expect tab.texts(css(".reply-step p")) == [
    "Monday, 4 February 1712 (Julian) is day 2,346,400, which is 6 days later. Its writer called the year 1711.",
  ]
}

test "a leap day is named only once it has passed, and a year can turn early" {
  tab = open_tab("/")
  tab.click("Tue 9 Feb 1712")
  expect tab.is_visible("The months before February")
  tab.click("Apr")
  tab.click("25 March before Pisa")
  tab.click("Tue 20 Apr 1700")
  expect tab.is_visible("The months before April, with a leap day")
  expect tab.texts(css(".sum dd")) == ["1,721,423", "620,135", "424", "91", "9", "2,342,082"]
  expect tab.is_visible("If the year began on the 25 March before ours, it was already 1701.")
}

test "April 1700 follows a leap day only in the Julian calendar" {
  (calendar, line) = each(
    (Calendar.gregorian, ["The months before April", "90"]),
    (Calendar.julian, ["The months before April, with a leap day", "91"]),
  )
  letter = HeadingEntry { ..old_style, months: [:april], day: "9", calendars: [calendar] }
  tab = open_letter(letter, 1700, 1700)
  at = tab.texts(css(".sum dt")).find_where(label => label.starts_with("The months"))
    else panic("April should have months before it")
  expect [tab.texts(css(".sum dt"))[at], tab.texts(css(".sum dd"))[at]] == line
}

test "a line says \"with a leap day\" just when its days include one" {
  calendar = each(Calendar.all)
  without_leap_day = [0, 31, 59, 90, 120, 151, 181, 212, 243, 273, 304, 334]
  for year in 500..=2100 {
    for month in Month.all {
      reading = Reading { calendar, date: Date { year, month, day: 28 }, years: [] }
      for line in day_count(calendar, calendar.day_of(reading.date)) {
        expect explain_step(line.step, reading).contains("with a leap day")
          == (line.step == :months and line.days > without_leap_day[Int(month)])
      }
    }
  }
}

test "the Julian leap day of 1700 is eleven days from its Gregorian date" {
  tab = open_tab("/")
  tab.click("Tue")
  tab.type("Day", "29")
  expect tab.texts(css(".conversion-step p"))
    == ["The Gregorian calendar was 11 days ahead, and called the same Thursday 11 March 1700."]
}

test "the Gregorian calendar is in use from 15 October 1582, that day included" {
  tab = open_letter(HeadingEntry { ..old_style, months: [:october], day: "5" }, 1582, 1582)
  expect tab.texts(css(".conversion-step p, cite")) == [
    "The Gregorian calendar was 10 days ahead, and called the same Friday 15 October 1582.",
    "Friday, 5 October 1582 O.S. (15 October 1582 N.S.)",
  ]
  tab.type("Day", "4")
  expect tab.texts(css(".conversion-step p, cite")) == [
    "There was no Gregorian calendar yet. Carried back, it's 10 days ahead, and calls this day 14 October 1582.",
    "Thursday, 4 October 1582 O.S.",
  ]
}

const england_kept = "England kept the Julian calendar until 2 September 1752."
const england_had = "England had used the Gregorian calendar since 14 September 1752."

test "a letter from London is told which calendar England had" {
  tab = open_tab("/")
  expect tab.count(css(".place-step")) == 0
  tab.click("Examples")
  tab.click("A letter from London")
  expect tab.texts(css(".place-step p")) == [england_kept]
  tab.click("Tue 9 Feb 1762")
  expect tab.texts(css(".place-step p")) == [england_had]
}

test "a place is named only if it had both the calendar and a start of the year that fits" {
  letter = HeadingEntry {
    months: [:february],
    day: "9",
    year: "1713",
    places: [:england, :scotland, :florence, :england],
  }

  tab = open_letter(letter, 1713, 1714)
  expect tab.texts(css(".place-step p"))
    == [england_kept, "Scotland kept the Julian calendar until 2 September 1752."]
  tab.click("Tue 20 Feb 1714")
  expect tab.texts(css(".place-step p")) == [england_kept]
  tab.click("Fri 9 Feb 1714")
  expect tab.texts(css(".place-step p"))
    == ["Florence had used the Gregorian calendar since 15 October 1582."]
}

test "each of a day's two readings has its own places" {
  letter = HeadingEntry {
    months: [:february],
    day: "[12][67]",
    weekdays: [:tuesday],
    places: [:france, :russia],
  }

  tab = open_letter(letter, 1714, 1714)
  expect tab.texts(css("#working h3, .place-step p")) == [
    "16 February 1714, Julian",
    "Russia kept the Julian calendar until 31 January 1918.",
    "27 February 1714, Gregorian",
    "France had used the Gregorian calendar since 20 December 1582.",
  ]
}

test "each day of a reply is told of the reply's own places" {
  tab = open_tab(link_to(Entry {
    letter: HeadingEntry { months: [:september], day: "13", places: [:spain] },
    from: "1752",
    to: "1752",
    has_reply: true,
    reply: HeadingEntry { places: [:england] },
    most: "1",
  }))

  expect tab.texts(css(".place-step p"))
    == ["Spain had used the Gregorian calendar since 15 October 1582."]
  expect tab.texts(css(".reply-step p")) == [
    "Wednesday, 2 September 1752 (Julian) is day 2,361,221, which is 0 days later.",
    england_kept,
    "Thursday, 14 September 1752 (Gregorian) is day 2,361,222, which is 1 day later.",
    england_had,
  ]
}
