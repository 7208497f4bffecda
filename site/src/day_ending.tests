// Days that have their endings, as the page shows them.
import test_tabs { BrowserTab, css, open_tab }
import ./entry { Entry, HeadingEntry }
import ./helpers { link_to, open_letter }

with test_tabs

const march = HeadingEntry { months: [:march], places: [:england] }

// Gives each date's weekday, and then the date as it was written.
fn dates_for(tab: BrowserTab, day: Str) -> List<Text> {
  tab.type("Day", day)
  (real, written) = (tab.texts(css(".row-link")), tab.texts(css(".written")))
  List.filled_by(real.size, i => "{real[i].first_bytes(3)} {written[i]}")
}

fn days_for(tab: BrowserTab, day: Str) -> Text {
  tab.type("Day", day)
  tab.texts(css(".written")).map(date => "{date.cut(' ').0}").join(" ")
}

test "9th has the same list, day counting and citation as 9" {
  letter = HeadingEntry { weekdays: [:tuesday], months: [:february], day: "9", places: [:england] }
  tab = open_letter(letter, 1730, 1780)
  plain = tab.texts(css("#dates, #working"))
  tab.type("Day", each("9th", "9TH"))
  expect tab.texts(css("#verdict h2, cite"))
    == ["7 dates fit", "Tuesday, 9 February 1730/31 O.S. (20 February 1731 N.S.)"]
  expect plain.size == 2 and tab.texts(css("#dates, #working")) == plain
}

test "an ending narrows a day that's partly legible" {
  tab = open_letter(march, 1720, 1720)
  expect dates_for(tab, "?1").size == 4
  expect dates_for(tab, "?1st")
    == ["Tue 1 Mar 1720 or 1719 Julian", "Mon 21 Mar 1720 or 1719 Julian", "Thu 31 Mar 1720 Julian"]
  expect days_for(tab, "??nd") == "2 22"
  expect days_for(tab, "2?d") == "22 23"
  expect days_for(tab, "[12]3rd") == "23"
  expect days_for(tab, "1?th") == "10 11 12 13 14 15 16 17 18 19"
}

test "22th is the 22nd, and smudging it doesn't lose that date" {
  tab = open_letter(march, 1720, 1720)
  expect days_for(tab, "22th") == "22"
  expect days_for(tab, "2?th") == "20 21 22 23 24 25 26 27 28 29"
}

test "brackets don't lose a 22th or a 31th, though other endings still narrow them" {
  tab = open_letter(march, 1720, 1720)
  expect days_for(tab, "[12]2th") == "12 22"
  expect days_for(tab, "[23]1th") == "21 31"
  expect days_for(tab, "2[23]th") == "22 23"
  expect days_for(tab, "2[24]th") == "22 24"
  expect days_for(tab, "2[22]th") == "22"
  expect days_for(tab, "[12]2nd") == "22"
  tab.type("Day", "2[45]st")
  expect tab.texts(css(".advice")) == ["No day has those figures and that ending."]
}

test "brackets don't lose a reply's 22th" {
  tab = open_tab(link_to(Entry {
    letter: HeadingEntry { ..march, day: "18" },
    from: "1720",
    to: "1720",
    has_reply: true,
    reply: HeadingEntry { ..march, day: "[12]2th" },
  }))

  expect tab.texts(css("#dates td")) == ["Fri 29 Mar 1720", "18 Mar 1720 or 1719 Julian", "4 days"]
}

test "an ending finds no day that England skipped" {
  tab = open_letter(HeadingEntry { ..march, months: [:september] }, 1752, 1752)
  expect dates_for(tab, "??rd") == ["Sat 23 Sep 1752 Gregorian"]
  expect dates_for(tab, "?d") == ["Wed 2 Sep 1752 Julian"]
}

test "doubting the day empties its field, and every other offer leaves the ending there" {
  tab = open_letter(HeadingEntry { ..march, weekdays: [:monday], day: "2?d" }, 1720, 1720)
  expect tab.texts(css("#verdict h2")) == ["No date fits"]
  expect tab.count(css("#offers li")) == 5
  for (button, day) in [
    ("Show 2 dates: Doubt the letter's weekday", "2?d"),
    ("Show 3 dates: Doubt the letter's month", "2?d"),
    ("Show 4 dates: Doubt the letter's day of the month", ""),
    ("Show 1 date: Start the range in 1719", "2?d"),
    ("Show 1 date: End the range in 1724", "2?d"),
  ] {
    tab.click(button)
    expect tab.value("Day") == day
    tab.back()
  }
}

fn expect_both_endings(tab: BrowserTab) {
  expect tab.texts(css("#dates td")) == ["Fri 29 Mar 1720", "18 Mar 1720 or 1719 Julian", "5 days"]
  tab.click("The letter")
  expect tab.value("Day") == "18th"
  tab.click("The reply")
  expect tab.value("Day") == "2?rd"
}

test "a link and an offer keep the endings of both a letter and its reply" {
  tab = open_letter(march, 1720, 1720)
  tab.type("Day", "18th")
  tab.click("Add a reply")
  tab.click("The letter was answered")
  tab.click("Mar")
  tab.click("England")
  tab.type("Day", "2?rd")
  tab.click("Copy link")
  link = tab.copied() else panic("nothing was copied")
  expect link.ends_with(tab.address())
  expect_both_endings(open_tab(tab.address(), browser: "colleague"))

  tab.type("Longest delay", "4")
  expect tab.texts(css("#verdict h2")) == ["No date fits"]
  tab.click("Show 1 date: Allow a delay as long as 5 days")
  expect_both_endings(tab)

  // Doubting the reply's day leaves the letter's as it was.
  tab.type("Longest delay", "4")
  tab.click("Show 1 date: Doubt the reply's day of the month")
  expect tab.value("Day") == ""
  tab.click("The letter")
  expect tab.value("Day") == "18th"
}

test "the hint mentions endings, and a wrong one gets its own advice" {
  tab = open_tab("/")
  expect tab.texts(css(".pair small"))[0].contains("A day may have its ending, as in 9th or 2?d.")
  for day in ["9st", "11st", "1?nd"] {
    tab.type("Day", day)
    expect tab.texts(css(".advice")) == ["No day has those figures and that ending."]
  }

  for day in ["nd", "32nd", "9 th", "9thth"] {
    tab.type("Day", day)
    expect tab.texts(css(".advice")) == ["Give a day from 1 to 31, such as 9, 1? or 2[38]."]
  }

  tab.type("Day", "9th")
  tab.type("Year as written", "1714th")
  expect tab.texts(css(".advice"))
    == ["Give a year from 500 to 2100, with a ? for each lost figure, such as ??14."]
}
