// The page doesn't know Sweden's calendar of 1700 to 1712, but warns where that would matter.
import test_tabs { BrowserTab, css, open_tab }
import ./calendar { Month }
import ./entry { Entry, HeadingEntry }
import ./helpers { link_to, old_style }

with test_tabs

const february_9 = HeadingEntry { ..old_style, months: [:february], day: "9", year: "1705" }

fn warnings(tab: BrowserTab) -> List<Text> {
  tab.texts(css("#working p")).filter(line => line.contains("Sweden"))
}

fn warning_for(date: Str) -> Text {
  "In Sweden, whose calendar this page doesn't know, {date} fell a day earlier than the Julian one."
}

test "a Julian letter of 1705 is warned of Sweden by the historians' year, and cited as before" {
  tab = open_tab(link_to(Entry { letter: february_9 }))
  expect warnings(tab) == [warning_for("9 February 1705")]
  expect tab.texts(css("cite")) == ["Friday, 9 February 1705 O.S. (20 February 1705 N.S.)"]
  tab.click("1 January as today")
  tab.click("25 March England, Florence")
  tab.type("Year as written", "1704")
  expect warnings(tab) == [warning_for("9 February 1705")]
}

test "an English letter isn't warned, and nor is a Gregorian one" {
  letter = each(
    HeadingEntry { ..february_9, places: [:england] },
    HeadingEntry { ..february_9, calendars: [:gregorian] },
  )
  tab = open_tab(link_to(Entry { letter }))
  expect tab.count(css("cite")) == 1 and warnings(tab) == []
}

test "the warning runs from 1 March 1700 to 29 February 1712" {
  (day, month, year, is_warned) = each(
    ("29", Month.february, "1700", false),
    ("1", Month.march, "1700", true),
    ("29", Month.february, "1712", true),
    ("1", Month.march, "1712", false),
  )
  date = "{day} {month.label} {year}"
  tab = open_tab(link_to(Entry {
    letter: HeadingEntry { ..old_style, months: [month], day, year },
  }))

  expect tab.texts(css("#working h3")) == ["{date}, Julian"]
  expect warnings(tab) == if is_warned { [warning_for(date)] } else { [] }
}

test "a day with two readings is warned once, and the warning follows the chosen day" {
  letter = HeadingEntry { months: [:february], day: "[02][09]" }
  tab = open_tab(link_to(Entry { letter, from: "1705", to: "1705" }))
  expect tab.texts(css("#working h3")) == ["9 February 1705, Gregorian"] and warnings(tab) == []
  tab.click("Fri 20 Feb 1705")
  expect tab.count(css("#working h3")) == 2 and warnings(tab) == [warning_for("9 February 1705")]
}

test "a reply gets no warning, and its places don't silence the letter's" {
  entry = Entry { letter: february_9, has_reply: true, reply: old_style }
  gregorian = open_tab(link_to(Entry {
    ..entry,
    letter: HeadingEntry { ..february_9, calendars: [:gregorian] },
  }))

  expect gregorian.count(css(".reply-step")) == 1 and warnings(gregorian) == []
  julian = open_tab(link_to(Entry { ..entry, reply: HeadingEntry { places: [:england] } }))
  expect warnings(julian) == [warning_for("9 February 1705")]
}
