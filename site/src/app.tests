import test_tabs { css, open_tab, role }
import ./entry { HeadingEntry }
import ./helpers { link_to }

with test_tabs

const verdict = "#verdict h2"

test "the example in README.md runs as shown" {
  tab = open_tab("/")
  for control in ["New letter", "Tue", "Feb", "England"] { tab.click(control) }
  tab.type("Day", "9")
  tab.type("Year as written", "171?")
  expect tab.value("From year") == "1700" and tab.value("To year") == "1750"
  expect tab.texts(css(verdict)) == ["2 dates fit"]
  expect tab.texts(css("#dates td"))
    == ["Tue 20 Feb 1714", "9 Feb 1714 or 1713 Julian", "Tue 20 Feb 1720", "9 Feb 1719 Julian"]
  tab.click("Tue 20 Feb 1720")
  expect tab.texts(css("cite")) == ["Tuesday, 9 February 1719/20 O.S. (20 February 1720 N.S.)"]
}

test "each clue narrows the dates, and taking it back widens them" {
  tab = open_tab("/")
  expect tab.texts(css(verdict)) == ["15 dates fit"]
  tab.type("To year", "1729")
  expect tab.texts(css(verdict)) == ["9 dates fit"]
  tab.click("Gregorian New Style, from 1582")
  expect tab.texts(css(verdict)) == ["4 dates fit"]
  tab.type("Year as written", "17?3")
  expect tab.texts(css(verdict)) == ["2 dates fit"]
  tab.click("1 January as today")
  expect tab.texts(css(verdict)) == ["Only one date fits"]
  tab.click("Tue")
  expect tab.texts(css(verdict)) == ["3 dates fit"]
  tab.click("Jan")
  expect tab.texts(css(verdict)) == ["6 dates fit"]
}

test "a mistake gets advice, and no dates are shown until it's mended" {
  tab = open_tab("/")
  tab.type("Day", "32")
  tab.type("From year", "1760")
  expect tab.texts(css(".advice"))
    == ["Give a day from 1 to 31, such as 9, 1? or 2[38].", "The first year is after the last."]
  expect tab.count(css(verdict)) == 0
  tab.type("Day", "9")
  tab.type("From year", "1700")
  expect tab.count(css(".advice")) == 0 and tab.texts(css(verdict)) == ["15 dates fit"]
}

test "a reply and a delay narrow the list, for as long as the reply is switched on" {
  tab = open_tab("/")
  tab.click("Add a reply")
  tab.click("The letter was answered")
  tab.click("Mon")
  tab.click("Mar")
  tab.type("Day", "5")
  tab.click("Gregorian New Style, from 1582")
  tab.type("Shortest delay", "7")
  tab.type("Longest delay", "13")
  expect tab.texts(css(verdict)) == ["5 dates fit"]
  tab.type("Year as written", "171?")
  expect tab.texts(css("#dates td")) == ["Tue 20 Feb 1714", "9 Feb 1714 or 1713 Julian", "13 days"]
  expect tab.is_visible("The search covers every day from 1700 to 1750. The reply rules out 14.")

  tab.click("The letter was answered")
  expect tab.texts(css(verdict)) == ["15 dates fit"]
  tab.click("The letter was answered")
  expect tab.texts(css(verdict)) == ["Only one date fits"]
  tab.click("The letter")
  expect tab.value("Day") == "9" and not tab.is_checked("Mon")
}

test "the widest range can be searched, with or without a date that fits" {
  set_time_limit(120s)
  tab = open_tab("/")
  tab.type("Year as written", "")
  tab.type("Day", "")
  tab.click("Tue")
  tab.type("To year", "2100")
  tab.type("From year", "500")
  expect tab.count(css(verdict)) == 1
  tab.click("Feb")

  // That's 1,601 Julian years, of which 401 are leap years.
  expect tab.texts(css(verdict)) == ["584,766 dates fit"]
  tab.click("Feb")
  tab.click("Add a reply")
  expect tab.count(css(verdict)) == 1
  tab.click("The letter was answered")
  expect tab.count(css(verdict)) == 1
  tab.type("Day", "31")
  expect tab.count(css(verdict)) == 1
  tab.click("Jul")
  expect tab.is_visible("Allow a delay as long as 139 days")
}

test "the page keeps up with typing when a letter and its reply show only their years" {
  // The limit is what's tested. This takes some ten seconds, or minutes if every day is tried.
  set_time_limit(90s)
  tab = open_tab(link_to(Entry {
    letter: HeadingEntry { year: "1713" },
    from: "500",
    to: "2100",
    has_reply: true,
    reply: HeadingEntry { year: "1717" },
  }))

  tab.click("The reply")
  for typed in ["7", "71"] {
    tab.type("Longest delay", typed)
    expect tab.is_visible("Allow a delay as long as 718 days")
  }
}

test "New letter can be undone, even if it's pressed twice" {
  tab = open_tab("/")
  tab.type("Day", "1[")
  tab.click("New letter")
  tab.click("New letter")
  expect tab.value("Day") == "" and not tab.is_checked("Tue")

  // That's from Gregorian 1 January 1700 to Julian 31 December 1750.
  expect tab.texts(css(verdict)) == ["18,638 dates fit"]
  tab.click("Undo")
  expect tab.value("Day") == "1[" and tab.is_checked("Tue")
}

test "a mistake behind the other tab is pointed out, and a new letter opens on its own tab" {
  tab = open_tab("/")
  tab.click("Add a reply")
  tab.click("The letter was answered")
  tab.type("Longest delay", "")
  tab.click("The letter")
  expect tab.texts(css("#unfinished > *"))
    == ["The reply has an unfinished clue", "Give both delays in whole days, from 0 to 1500."]
  tab.type("Year as written", "1713/4")
  tab.click("The reply")
  expect tab.texts(css("#unfinished > *")) == [
    "The letter has an unfinished clue",
    "For a double year such as 1713/4, give 1714, tick only 1 January, and untick every place.",
  ]
  tab.click("New letter")
  expect tab.value("From year") == "1700" and tab.is_visible("Add a reply")
}

test "the page fits a phone, where a button leads down to the dates" {
  tab = open_tab("/")
  tab.resize(360, 700)
  tab.click("15 dates fit ↓")
  expect 0.0 <= tab.bounding_box(css(".timeline")).y < 550.0
  expect tab.bounding_box(css(".timeline")).width > 260.0
  tab.click("Examples")
  tab.click("The reply settles it")
  expect not tab.overflows_horizontally(css("html"))
  expect tab.bounding_box(css("#dates table")).width < tab.bounding_box(css("#dates")).width
}

test "on a phone the count stays in view, off the words of the form and the field in use" {
  set_time_limit(120s)
  (width, height) = each((320, 568), (390, 800), (800, 400))
  tab = open_tab("/")
  tab.resize(width, height)
  count = tab.bounding_box(css(".jump"))
  expect 0.0 <= count.y and count.y + count.height <= F64(height)
  for part in [".papers", ".clues"] { expect not count.overlaps(tab.bounding_box(css(part))) }

  // Going down the form and back up scrolls it both ways.
  for field in ["To year", "Russia", "25 March before Pisa", "England", "From year", "Day", "Mon"] {
    tab.focus(field)
    bar = tab.bounding_box(css(".jump"))
    expect 0.0 <= bar.y and bar.y + bar.height <= tab.bounding_box(field).y
    expect bar.y == 0.0 or not bar.overlaps(tab.bounding_box(css(".clues")))
    expect bar.width >= F64(width) - 20.0
  }

  // It doesn't follow the reader on into the dates.
  tab.focus("Copy the date")
  expect tab.bounding_box(css(".jump")).y < -count.height
}

test "clicking and typing at random never breaks the page" {
  set_time_limit(5m)
  open_tab("/").run_random_steps(200)
}
