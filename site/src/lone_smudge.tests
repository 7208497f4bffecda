// A lone ? is a day of one figure, though it's also what an archivist types for a whole blot.
import test_tabs { BrowserTab, css, open_tab }
import ./entry { Entry, HeadingEntry }
import ./helpers { link_to, open_letter }

with test_tabs

const june = HeadingEntry { months: [:june], year: "1714", places: [:england] }

const on_letter = "A lone ? in the letter's day means 1 to 9. Type ?? if it may have two figures."
const on_reply = "A lone ? in the reply's day means 1 to 9. Type ?? if it may have two figures."

// The count of dates and the notes below it, without the last line, on what was searched.
fn verdict(tab: BrowserTab) -> List<Text> { tab.texts(css("#verdict > :not(:last-child)")) }

test "a lone ? finds one Monday of four, and the page says why" {
  tab = open_tab(link_to(Entry { letter: HeadingEntry { ..june, weekdays: [:monday] } }))
  for day in ["?", "?th"] {
    tab.type("Day", day)
    expect verdict(tab) == ["Only one date fits", on_letter]
    expect tab.texts(css(".written")) == ["7 Jun 1714 Julian"]
  }

  tab.type("Day", "??")
  expect verdict(tab) == ["4 dates fit"]
  expect tab.texts(css(".written")) == [7, 14, 21, 28].map(day => "{day} Jun 1714 Julian")
  tab.type("Day", "1?")
  expect verdict(tab) == ["Only one date fits"]
  expect tab.texts(css(".written")) == ["14 Jun 1714 Julian"]
}

test "a reply's lone ? is explained when nothing fits, after the letter's, until it's set aside" {
  tab = open_tab(link_to(Entry {
    letter: HeadingEntry { ..june, day: "20" },
    from: "1714",
    to: "1714",
    has_reply: true,
    reply: HeadingEntry { ..june, day: "?", year: "" },
  }))

  expect verdict(tab) == ["No date fits", on_reply]
  tab.type("Day", "?")
  expect verdict(tab) == ["9 dates fit", on_letter, on_reply]
  tab.type("Day", "20")
  tab.click("Show 1 date: Set the reply aside")
  expect verdict(tab) == ["Only one date fits"]
}

// Opens a day's field on one sheet, which is of July 1714. The other is blank, and of the same day.
fn open_july(is_on_reply: Bool) -> BrowserTab {
  july = HeadingEntry { ..june, months: [:july] }
  entry = Entry { from: "1714", to: "1714", has_reply: true, most: "0" }
  tab = open_tab(
    link_to(
      if is_on_reply { Entry { ..entry, reply: july } } else { Entry { ..entry, letter: july } }
    )
  )
  if is_on_reply { tab.click("The reply") }
  tab
}

test "a day that's all smudges keeps every day that has its ending, or else the page says why not" {
  set_time_limit(120s)
  (is_on_reply, warning) = each((false, on_letter), (true, on_reply))
  tab = open_july(is_on_reply)
  for (ending, count) in [("", 31), ("th", 31), ("st", 3), ("ND", 2), ("rd", 2), ("d", 4)] {
    for smudges in ["?", " ?", "??", "???"] {
      tab.type("Day", "{smudges}{ending}")
      lines = verdict(tab)
      expect lines[1..] == if lines[0] == "{count} dates fit" { [] } else { [warning] }
    }
  }
}

test "only a lone ? gets the note on it, though other figures can also mean 1 to 9" {
  tab = open_july(each(false, true))
  for day in ["", "9", "9th", "0?", "?1", "[123456789]", "[0123456789]"] {
    tab.type("Day", day)
    expect verdict(tab).size == 1
  }
}

test "the note on a lone ? comes before a change of calendar, and then what was searched" {
  tab = open_letter(HeadingEntry { months: [:september], day: "?", places: [:england] }, 1752, 1752)
  expect tab.texts(css("#verdict > *")) == [
    "2 dates fit",
    on_letter,
    "In England, 2 September 1752 was followed by 14 September 1752.",
    "The search covers every day of 1752.",
  ]
}
