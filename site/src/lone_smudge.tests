// A lone ? is a day of one figure, though it's also what an archivist types for a whole blot.
import test_tabs { BrowserTab, css, open_tab }
import ./entry { Entry, HeadingEntry }
import ./helpers { link_to }

with test_tabs

const june = HeadingEntry { months: [:june], year: "1714", places: [:england] }

const on_letter = "A lone ? in the letter's day means 1 to 9. Type ?? if it may have two figures."
const on_reply = "A lone ? in the reply's day means 1 to 9. Type ?? if it may have two figures."

// The count of dates and the notes below it, without the last line, on what was searched.
fn verdict(tab: BrowserTab) -> List<Text> { tab.texts(css("#verdict > :not(:last-child)")) }

test "a lone ? finds one Monday of four, and the page says why" {
  tab = open_tab(link_to(Entry { letter: HeadingEntry { ..june, weekdays: [:monday] } }))
  for day in ["?", "?th"] {
    tab.type("Day", day)
    expect verdict(tab) == ["Only one date fits", on_letter]
    expect tab.texts(css(".written")) == ["7 Jun 1714 Julian"]
  }

  tab.type("Day", "??")
  expect verdict(tab) == ["4 dates fit"]
  expect tab.texts(css(".written")) == [7, 14, 21, 28].map(day => "{day} Jun 1714 Julian")
  tab.type("Day", "1?")
  expect verdict(tab) == ["Only one date fits"]
  expect tab.texts(css(".written")) == ["14 Jun 1714 Julian"]
}

test "a reply's lone ? is explained when nothing fits, after the letter's, until it's set aside" {
  tab = open_tab(link_to(Entry {
    letter: HeadingEntry { ..june, day: "20" },
    from: "1714",
    to: "1714",
    has_reply: true,
    reply: HeadingEntry { ..june, day: "?", year: "" },
  }))

  expect verdict(tab) == ["No date fits", on_reply]
  tab.type("Day", "?")
  expect verdict(tab) == ["9 dates fit", on_letter, on_reply]
  tab.type("Day", "20")
  tab.click("Show 1 date: Set the reply aside")
  expect verdict(tab) == ["Only one date fits"]
}
