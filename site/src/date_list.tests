import test_tabs { css, open_tab }
import ./almanac { Case, Dating, Era, Finding }
import ./helpers { link_to }
import ./wording { either }

with test_tabs

test "each date is listed in our calendar, and as its writer would have put it" {
  tab = open_tab("/")
  tab.type("Year as written", "171?")
  expect tab.texts(css("#dates tbody td")) == [
    "Tue 9 Feb 1712", "9 Feb 1712 or 1711 Gregorian",
    "Tue 20 Feb 1714", "9 Feb 1714 or 1713 Julian",
    "Tue 9 Feb 1717", "9 Feb 1717 or 1716 Gregorian",
    "Tue 20 Feb 1720", "9 Feb 1719 Julian",
  ]
}

test "a day that fits in both calendars is listed once, with both readings" {
  tab = open_tab("/")
  tab.click("25 March England, Florence")
  tab.type("Year as written", "1714")
  tab.type("Day", "[12][67]")
  expect tab.texts(css("#dates .row-link")) == ["Tue 27 Feb 1714"]
  expect tab.texts(css("#dates td > div")) == ["16 Feb 1714 Julian", "27 Feb 1714 Gregorian"]
}

test "a picked date stays chosen until a clue rules it out" {
  tab = open_tab("/")
  tab.click("Tue 20 Feb 1714")
  tab.type("Year as written", "171?")
  expect tab.texts(css(".row-link[aria-current]")) == ["Tue 20 Feb 1714"]
  tab.type("Year as written", "173?")
  expect tab.texts(css(".row-link[aria-current]")) == ["Tue 20 Feb 1731"]
}

test "a long list comes in pages, and a short one never opens on an empty page" {
  tab = open_tab("/")
  tab.click("Tue")
  tab.click("Julian Old Style")
  tab.click("Wed 9 Feb 1724")
  expect tab.is_visible("Tue 9 Feb 1700")
  tab.click("Next page")
  expect tab.texts(css(".row-link[aria-current]")) == ["Fri 9 Feb 1725"]
  tab.click("Next page")
  expect tab.texts(css("#dates .row-link")) == ["Mon 9 Feb 1750"]
  tab.type("To year", "1701")
  expect tab.texts(css("#dates .row-link")) == ["Tue 9 Feb 1700", "Wed 9 Feb 1701"]
}

test "a day is read only in the calendars that put it inside the range" {
  tab = open_tab("/")
  tab.click("New letter")
  tab.click("1 January as today")
  expect tab.texts(css(".written"))[9..12]
    == ["10 Jan 1700 Gregorian", "1 Jan 1700 Julian", "11 Jan 1700 Gregorian"]
}

fn as_written(finding: Finding) -> Text {
  date = finding.leaf.date
  months = ["Jan", "Feb", "Mar", "Apr", "May", "Jun", "Jul", "Aug", "Sep", "Oct", "Nov", "Dec"]
  var years = List<Text>()
  for (_, year) in finding.years {
    if not years.has("{year}") { years.push("{year}") }
  }

  calendar = if finding.leaf.calendar == :julian { "Julian" } else { "Gregorian" }
  "{date.day} {months[Int(date.month)]} {either(years)} {calendar}"
}

test "the pages together have each of the almanac's dates once, whatever their size" {
  (era, page_size) =
    each((Era.earliest, 10), (Era.reform, 25), (Era.parting, 50), (Era.latest, 100))
  illegible = Dating {
    weekdays: [],
    months: [],
    day: :lost,
    year: none,
    places: [],
    calendars: [],
    year_starts: [],
  }

  case = Case {
    era,
    letter: Dating { ..illegible, day: :twenties },
    reply: Dating { ..illegible, weekdays: [:monday] },
    least: 3,
    slack: 5,
  }

  tab = open_tab(link_to(case.entry()))
  tab.type("Rows per page", "{page_size}")
  var listed = tab.texts(css(".written"))
  expect tab.count(css(".row-link")) == page_size
  while not tab.is_disabled("Next page") {
    tab.click("Next page")
    listed += tab.texts(css(".written"))
  }

  expect listed == case.findings().map(as_written)
}
