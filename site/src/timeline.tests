import test_tabs { css, open_tab }
import ./entry { Entry, HeadingEntry }
import ./helpers { link_to }

with test_tabs

test "each date is in its calendar's lane, and pressing it shows its counting" {
  tab = open_tab("/")
  tab.type("To year", "1729")
  expect tab.texts(css(".lane.in-julian .seal")) == ["1703", "1714", "1720", "1725"]
  expect tab.texts(css(".lane.in-gregorian .seal")) == ["1700", "1706", "1712", "1717", "1723"]
  expect tab.texts(css(".tick")) == ["1700", "1705", "1710", "1715", "1720", "1725"]
  tab.click("9 February 1720 (Julian)")
  expect tab.texts(css("#working h3")) == ["9 February 1720, Julian"]
  expect tab.texts(css(".seal[aria-current], .row-link[aria-current]"))
    == ["1720", "Tue 20 Feb 1720"]
}

test "a date is drawn to scale between the ticks" {
  tab = open_tab("/")
  middles = [
    css(".tick", text: "1710"),
    css(".seal", text: "1714"),
    css(".tick", text: "1720"),
  ].map(target => {
    box = tab.bounding_box(target)
    box.x + box.width / 2.0
  })

  // 20 February 1714 is 1,511 days into a decade of 3,652.
  expected = middles[0] + (middles[2] - middles[0]) * 1511.0 / 3652.0
  expect (middles[1] - expected).abs() < 0.25
}

test "the dates that a reply rules out stay as crosses" {
  tab = open_tab("/")
  tab.click("Add a reply")
  tab.click("The letter was answered")
  tab.click("1 January as today")
  tab.type("Year as written", "172?")
  expect tab.texts(css(".seal")) == ["1720", "1725", "1723"]
  expect tab.count(css(".in-julian .ruled-out")) == 5
  expect tab.count(css(".in-gregorian .ruled-out")) == 7
}

test "a cross has a tip that names the date that the reply ruled out" {
  february = HeadingEntry { months: [:february], places: [:england] }
  tab = open_tab(link_to(Entry {
    letter: HeadingEntry { ..february, day: "9" },
    from: "1713",
    to: "1714",
    has_reply: true,
    reply: HeadingEntry { ..february, weekdays: [:monday], day: "15" },
  }))

  expect tab.texts(css("#verdict h2, #working h3"))
    == ["Only one date fits", "9 February 1714, Julian"]
  expect tab.count(css(".ruled-out")) == 1
  expect tab.attribute(css(".ruled-out"), "data-tip")
    == "Ruled out by the reply: 9 February 1713 (Julian)"
}

test "dates that are close together share a mark, which steps through them" {
  tab = open_tab("/")
  tab.type("Day", "1?")
  for expected in ["13", "13"] {
    tab.click("13 February 1700 (Julian)")
    expect tab.texts(css("#working h3")) == ["{expected} February 1700, Julian"]
  }

  for expected in ["11", "18", "11"] {
    tab.click("11 February 1701 (Julian) and 1 more")
    expect tab.texts(css("#working h3")) == ["{expected} February 1701, Julian"]
  }
}

test "a single year is marked in quarters, and its dates by their days" {
  tab = open_tab("/")
  tab.click("Apr")
  tab.type("To year", "1700")
  expect tab.texts(css(".tick")) == ["Jan 1700", "Apr 1700", "Jul 1700", "Oct 1700"]
  expect tab.texts(css(".seal")) == ["9 Apr", "9 Feb"]
  expect tab.is_visible("The search covers every day of 1700.")
}
