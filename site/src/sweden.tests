// The page doesn't know Sweden's calendar of 1700 to 1712, but warns where that would matter.
import test_tabs { BrowserTab, css, open_tab }
import ./almanac { Leaf, almanacs }
import ./calendar { Month }
import ./entry { Entry, HeadingEntry }
import ./helpers { link_to, old_style, open_letter }
import ./place { Place }
import ./year_start { YearStart }

with test_tabs

const letter_of_1705 = HeadingEntry { ..old_style, months: [:february], day: "9", year: "1705" }

fn warnings(tab: BrowserTab) -> List<Text> {
  tab.texts(css("#working p")).filter(line => line.contains("Sweden"))
}

fn warning_for(date: Str) -> Text {
  "In Sweden, whose calendar this page doesn't know, {date} fell a day earlier than the Julian one."
}

test "a Julian letter of 1705 is warned of Sweden by the historians' year, and cited as Julian" {
  tab = open_tab(link_to(Entry { letter: letter_of_1705 }))
  expect warnings(tab) == [warning_for("9 February 1705")]
  expect tab.texts(css("cite")) == ["Friday, 9 February 1705 O.S. (20 February 1705 N.S.)"]
  tab.click("1 January as today")
  tab.click("25 March England, Florence")
  tab.type("Year as written", "1704")
  expect warnings(tab) == [warning_for("9 February 1705")]
}

test "the warning about Sweden goes by the historians' year when the writer's had run ahead" {
  letter = HeadingEntry {
    months: [:december],
    day: "27",
    year: "1712",
    calendars: [:julian],
    year_starts: [:christmas],
  }

  tab = open_letter(letter, 1690, 1720)
  expect tab.texts(css("cite"))
    == ["Thursday, 27 December 1711 O.S. (7 January 1712 N.S.), written 1712"]
  expect warnings(tab) == [warning_for("27 December 1711")]
  tab.type("Year as written", "1700")
  expect tab.texts(css("#working h3")) == ["27 December 1699, Julian"] and warnings(tab) == []
}

test "an English letter isn't warned of Sweden, and nor is a Gregorian one" {
  letter = each(
    HeadingEntry { ..letter_of_1705, places: [:england] },
    HeadingEntry { ..letter_of_1705, calendars: [:gregorian] },
  )
  tab = open_tab(link_to(Entry { letter }))
  expect tab.count(css("cite")) == 1 and warnings(tab) == []
}

test "the warning about Sweden runs from 1 March 1700 to 29 February 1712" {
  (day, month, year, is_warned) = each(
    ("29", Month.february, "1700", false),
    ("1", Month.march, "1700", true),
    ("29", Month.february, "1712", true),
    ("1", Month.march, "1712", false),
  )
  date = "{day} {month.label} {year}"
  tab = open_tab(link_to(Entry {
    letter: HeadingEntry { ..old_style, months: [month], day, year },
  }))

  expect tab.texts(css("#working h3")) == ["{date}, Julian"]
  expect warnings(tab) == if is_warned { [warning_for(date)] } else { [] }
}

test "a day with two readings is warned of Sweden once, and only while it's chosen" {
  letter = HeadingEntry { months: [:february], day: "[02][09]" }
  tab = open_letter(letter, 1705, 1705)
  expect tab.texts(css("#working h3")) == ["9 February 1705, Gregorian"] and warnings(tab) == []
  tab.click("Fri 20 Feb 1705")
  expect tab.count(css("#working h3")) == 2 and warnings(tab) == [warning_for("9 February 1705")]
}

test "a reply gets no warning about Sweden, and its places don't silence the letter's" {
  entry = Entry { letter: letter_of_1705, has_reply: true, reply: old_style }
  gregorian = open_tab(link_to(Entry {
    ..entry,
    letter: HeadingEntry { ..letter_of_1705, calendars: [:gregorian] },
  }))

  expect gregorian.count(css(".reply-step")) == 1 and warnings(gregorian) == []
  julian = open_tab(link_to(Entry { ..entry, reply: HeadingEntry { places: [:england] } }))
  expect warnings(julian) == [warning_for("9 February 1705")]
}

const leaves = almanacs(1699, 1713)
const swedish_days = swedish_almanac()

// Sweden was Julian, but left out the leap day of 1700, and had a 30 February in 1712.
fn swedish_almanac() -> Map<Date, Int> {
  julian = leaves.filter(leaf => leaf.calendar == :julian)
  var days = Map<Date, Int>()
  for leaf in julian {
    if leaf.date == Date { year: 1700, month: :february, day: 29 } { continue }
    days[leaf.date] = julian[0].day + days.size
    if leaf.date == Date { year: 1712, month: :february, day: 29 } {
      days[Date { ..leaf.date, day: 30 }] = julian[0].day + days.size
    }
  }

  days
}

fn is_earlier_in_sweden(leaf: Leaf) -> Bool {
  leaf.calendar == :julian and swedish_days.get(leaf.date) == leaf.day - 1
}

test "the days that are warned of Sweden are just those that its almanac has a day earlier" {
  for leaf in leaves {
    expect fell_earlier_in_sweden(leaf.calendar, leaf.day) == is_earlier_in_sweden(leaf)
  }
}

type LeafNumber = Int where 0 <= it < leaves.size

test "a letter from nowhere in particular is warned just if Sweden had its date a day earlier" (
  number: LeafNumber,
  start: YearStart,
  is_placed: Bool,
) {
  set_time_limit(120s)
  leaf = leaves[number]
  date = leaf.date
  letter = HeadingEntry {
    months: [date.month],
    day: "{date.day}",
    places: if is_placed { Place.all } else { [] },
    calendars: [leaf.calendar],
    year_starts: if is_placed { [] } else { [start] },
  }

  tab = open_letter(letter, date.year, date.year)
  words = "{date.day} {date.month.label} {date.year}"
  expect tab.texts(css("#working h3")) == ["{words}, {leaf.calendar.label}"]
  expect warnings(tab)
    == if is_earlier_in_sweden(leaf) and not is_placed { [warning_for(words)] } else { [] }
}
