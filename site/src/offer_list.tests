import test_tabs { BrowserTab, css, open_tab }
import ./almanac { Case, Dating, almanacs }
import ./calendar { Calendar, weekday_of }
import ./clues { Delay, Heading, Reply, Years }
import ./entry { Entry, HeadingEntry }
import ./helpers { link_to, offer_lines, open_letter }
import ./relax { Clue }
import ./wording { date_text }
import ./year_start { YearStart }

with test_tabs

// In 1713, Julian 9 February was a Monday, and Gregorian 9 February a Thursday.
fn open_impossible_letter() -> BrowserTab {
  tab = open_tab("/")
  tab.click("25 March England, Florence")
  tab.type("Year as written", "1713")
  tab
}

test "when nothing fits, each clue that could give way is shown with its dates" {
  tab = open_impossible_letter()
  expect tab.texts(css("#verdict h2")) == ["No date fits"]
  expect tab.texts(css("#offers h3")) == [
    "Allow the letter any start of the year",
    "Doubt the letter's weekday",
    "Doubt the letter's month",
    "Doubt the letter's day of the month",
    "Doubt the letter's written year",
  ]
  expect tab.texts(css("#offers li p"))[..8] == [
    "Tuesday, 9 February 1714 (Julian, year from 25 March, 1 March or Easter)",
    "Thursday, 9 February 1713 (Gregorian)",
    "Monday, 9 February 1713 (Julian)",
    "Tuesday, 9 May 1713 (Gregorian)",
    "Tuesday, 9 June 1713 (Julian)",
    "Tuesday, 7 February 1713 (Gregorian)",
    "Tuesday, 3 February 1713 (Julian) or 14 February 1713 (Gregorian)",
    "and 3 more",
  ]
}

test "taking an offer changes that clue in the form, and Undo puts it back" {
  tab = open_impossible_letter()
  tab.click("Show 2 dates: Doubt the letter's weekday")
  expect tab.texts(css(".row-link")) == ["Thu 9 Feb 1713", "Mon 20 Feb 1713"]
  expect not tab.is_checked("Tue") and tab.is_checked("Feb") and tab.value("Day") == "9"
  tab.click("Undo")
  expect tab.is_checked("Tue") and tab.is_visible("No date fits")
}

test "Undo is withdrawn at the next edit, which it would otherwise erase" {
  tab = open_impossible_letter()
  tab.click("Show 2 dates: Doubt the letter's weekday")
  expect tab.is_visible("Undo")
  tab.click("Mar")
  expect not tab.is_visible("Undo")
  tab.click("Mar")
  expect not tab.is_visible("Undo")
}

test "a range and a delay are stretched no further than they need" {
  tab = open_tab("/")
  tab.type("From year", "1710")
  tab.type("To year", "1715")
  tab.click("Add a reply")
  tab.click("The letter was answered")
  tab.click("Gregorian New Style, from 1582")
  tab.click("Mar")
  tab.type("Day", "5")
  tab.type("Shortest delay", "16")
  tab.type("Longest delay", "24")
  expect tab.texts(css("#offers h3")).filter(text => not text.starts_with("Doubt")) == [
    "Start the range in 1706", "End the range in 1717", "Allow a delay as short as 13 days",
    "Allow a delay as long as 25 days", "Allow the reply either calendar", "Set the reply aside",
  ]
  expect tab.is_visible(
    "Tuesday, 9 February 1714 (Julian), answered on Friday, 5 March 1714 (Julian)"
  )
  tab.click("Show 1 date: Allow a delay as long as 25 days")
  expect tab.value("Longest delay") == "25" and tab.texts(css(".row-link")) == ["Tue 9 Feb 1712"]
}

test "the page says so when no single clue is enough" {
  tab = open_tab("/")
  tab.type("Day", "30")
  tab.type("Year as written", "1650")
  expect tab.texts(css("#offers h2")) == ["No single clue is to blame"]
}

// Every clue here is right, and fits only Tuesday, 20 February 1714. The reply took 13 days.
const sound_entry = Entry {
  letter: HeadingEntry {
    weekdays: [:tuesday],
    months: [:february],
    day: "9",
    year: "1713",
    calendars: [:julian],
    year_starts: [:lady_day],
  },
  from: "1710",
  to: "1719",
  has_reply: true,
  reply: HeadingEntry {
    weekdays: [:monday],
    months: [:march],
    day: "[35]",
    year: "17?4",
    calendars: [:gregorian],
    year_starts: [:january],
  },
  least: "7",
  most: "19",
}

// Gives the heading with that part misread, and then with it left out.
fn misread(heading: HeadingEntry, part: Part) -> (HeadingEntry, HeadingEntry) {
  var wrong = copy heading, blank = copy heading
  match part {
    :weekday => (wrong.weekdays, blank.weekdays) = ([:friday], [])
    :day => (wrong.day, blank.day) = ("8", "")
    :month => (wrong.months, blank.months) = ([:july], [])
    :year => (wrong.year, blank.year) = ("1718", "")
    :calendar => (wrong.calendars, blank.calendars) = ([heading.calendars[0].other()], [])
    :year_start => {
      wrong.year_starts = if heading.year_starts == [:january] { [:lady_day] } else { [:january] }
      blank.year_starts = []
    }
    :place => {
      wrong.places = if heading.calendars == [:julian] {
        [:france, :spain]
      } else {
        [:england, :russia]
      }

      blank.places = []
    }
  }

  (wrong, blank)
}

// The address holds the whole form, so it shows that nothing else was changed.
fn expect_mended(wrong: Entry, title: Str, mended: Entry) {
  tab = open_tab(link_to(wrong))
  tab.click("Show 1 date: {title}")
  expect tab.texts(css(".row-link")) == ["Tue 20 Feb 1714"]
  expect tab.address() == open_tab(link_to(mended)).address()
}

table title_for(part: Part) -> Str {
  :weekday    => "Doubt the SHEET's weekday"
  :day        => "Doubt the SHEET's day of the month"
  :month      => "Doubt the SHEET's month"
  :year       => "Doubt the SHEET's written year"
  :calendar   => "Allow the SHEET either calendar"
  :year_start => "Allow the SHEET any start of the year"
  :place      => "Doubt the SHEET's place"
}

test "whichever part of the letter was misread, its offer brings back the true date" {
  set_time_limit(120s)
  part = each(Part.all)
  (wrong, blank) = misread(sound_entry.letter, part)
  expect_mended(
    Entry { ..sound_entry, letter: wrong },
    title_for(part).replace("SHEET", "letter"),
    Entry { ..sound_entry, letter: blank },
  )
}

test "whichever part of the reply was misread, its offer or setting it aside finds the true date" {
  set_time_limit(120s)
  part = each(Part.all)
  (wrong, blank) = misread(sound_entry.reply, part)
  entry = Entry { ..sound_entry, reply: wrong }
  expect_mended(entry, title_for(part).replace("SHEET", "reply"), Entry { ..entry, reply: blank })
  expect_mended(entry, "Set the reply aside", Entry { ..entry, has_reply: false })
}

test "whichever limit was too tight, its offer moves it just as far as the true date" {
  set_time_limit(120s)
  entry = sound_entry
  expect_mended(Entry { ..entry, from: "1717" }, "Start the range in 1714", Entry {
    ..entry,
    from: "1714",
  })

  expect_mended(Entry { ..entry, to: "1713" }, "End the range in 1714", Entry {
    ..entry,
    to: "1714",
  })

  expect_mended(Entry { ..entry, least: "14" }, "Allow a delay as short as 13 days", Entry {
    ..entry,
    least: "13",
  })

  expect_mended(Entry { ..entry, most: "7" }, "Allow a delay as long as 13 days", Entry {
    ..entry,
    most: "13",
  })
}

test "an offer to doubt the written year says what the writer would have put" {
  letter = HeadingEntry { ..sound_entry.letter, year: "1714" }
  tab = open_letter(letter, 1710, 1716)
  expect tab.texts(css("#offers li:nth-child(3) :is(h3, p)"))
    == ["Doubt the letter's written year", "Tuesday, 9 February 1714 (Julian, written 1713)"]
}

test "an offer says so where any start of the year would do, and lists them where one wouldn't" {
  letter = HeadingEntry { months: [:september], day: "5", places: [:england] }
  tab = open_letter(letter, 1752, 1752)
  expect offer_lines(tab, "Doubt the letter's place")[0]
    == "Tuesday, 5 September 1752 (Gregorian, any start of the year)"

  six = open_letter(HeadingEntry { ..letter, year_starts: YearStart.all[..6] }, 1752, 1752)
  expect offer_lines(six, "Doubt the letter's place")[0]
    == "Tuesday, 5 September 1752 (Gregorian, year from 1 January, 25 March, 1 March, Easter, 25 December or 1 September)"
}

test "an offer names the earliest reply, and counts any later ones within its own delay" {
  march = HeadingEntry { months: [:march], places: [:england] }
  tab = open_tab(link_to(Entry {
    letter: HeadingEntry { ..march, day: "1", year: "1720" },
    from: "1720",
    to: "1720",
    has_reply: true,
    reply: HeadingEntry { ..march, day: "30" },
    most: "20",
  }))

  expect tab.count(css("#offers li")) == 5
  expect offer_lines(tab, "Doubt the reply's day of the month")[0]
    == "Tuesday, 1 March 1720 (Julian), answered on Tuesday, 1 March 1720 (Julian), or on 20 later days"
  expect offer_lines(tab, "Allow a delay as long as 29 days")[0]
    == "Tuesday, 1 March 1720 (Julian), answered on Wednesday, 30 March 1720 (Julian)"
  tab.click("The reply")
  tab.type("Longest delay", "1")
  expect offer_lines(tab, "Doubt the reply's day of the month")[0]
    == "Tuesday, 1 March 1720 (Julian), answered on Tuesday, 1 March 1720 (Julian), or on 1 later day"
}

test "an offer counts every reply in the longest delay that's allowed, which is 1,500 days" {
  england = HeadingEntry { places: [:england] }
  tab = open_tab(link_to(Entry {
    letter: HeadingEntry { ..england, months: [:march], day: "1", year: "1720" },
    from: "1720",
    to: "1720",
    has_reply: true,
    reply: HeadingEntry { ..england, year: "1600" },
    most: "1500",
  }))

  expect tab.texts(css("#offers h3")) == ["Doubt the reply's written year", "Set the reply aside"]
  expect offer_lines(tab, "Doubt the reply's written year")[0]
    == "Tuesday, 1 March 1720 (Julian), answered on Tuesday, 1 March 1720 (Julian, written 1720 or 1719), or on 1,500 later days"
  tab.click("The reply")
  tab.type("Longest delay", "1501")
  expect tab.texts(css(".advice")) == ["Give both delays in whole days, from 0 to 1500."]
}

const leaves = almanacs(1699, 1700)
type LeafNumber = Int where 0 <= it < leaves.size

test "an offer's date says what the doubted clue would have been" (
  number: LeafNumber,
  start: YearStart,
  is_on_reply: Bool,
) {
  leaf = leaves[number]
  heading = Heading { calendars: [leaf.calendar], year_starts: [start] }
  clues = Clues {
    heading,
    years: Years { from: 1699, to: 1700 },
    reply: if is_on_reply { Reply { heading, delay: Delay { least: 0, most: 0 } } } else { none },
  }

  for part in Part.all {
    truth = match part {
      :weekday => leaf.weekday.label
      :day => ", {leaf.date.day} "
      :month => leaf.date.month.label
      :year => "{leaf.written[Int(start)]}"
      :calendar => leaf.calendar.label
      :year_start => start.label
      :place => "({leaf.calendar.label}, year from {start.label})"
    }

    clue = if is_on_reply { Clue.reply(part) } else { Clue.letter(part) }
    words = outcome(Offer { clue, clues, days: [leaf.day] }, leaf.day)
    (of_letter, of_reply) = words.cut_text("answered on")
    expect (of_reply else of_letter).contains(truth)
  }
}

test "any offer's date accounts for every reply that the almanac has for it" (
  case: Case,
  reply: Dating,
  clue: Clue,
) {
  answered = Case { ..case, reply }
  clues = answered.entry().clues()
  findings = answered.findings()
  for finding in findings[..min(findings.size, 5)] {
    day = finding.leaf.day
    words = outcome(Offer { clue, clues, days: [day] }, day)
    first = finding.replies[0]
    expect Calendar.all.any(
      it => words.contains(
        "answered on {weekday_of(first).label}, {date_text(it.date_of(first))} ({it.label}"
      )
    )
    expect words.cut_last(')').1 == match finding.replies.size {
      1 => ""
      2 => ", or on 1 later day"
      else => ", or on {finding.replies.size - 1} later days"
    }
  }
}

test "an offer keeps a heading's places, unless it's the one that doubts them" {
  set_time_limit(120s)
  entry = Entry {
    ..sound_entry,
    letter: HeadingEntry { ..sound_entry.letter, places: [:england, :venice] },
    reply: HeadingEntry { ..sound_entry.reply, places: [:france] },
  }

  (wrong, blank) = misread(entry.letter, :weekday)
  expect_mended(Entry { ..entry, letter: wrong }, "Doubt the letter's weekday", Entry {
    ..entry,
    letter: blank,
  })

  expect_mended(Entry { ..entry, most: "7" }, "Allow a delay as long as 13 days", Entry {
    ..entry,
    most: "13",
  })

  // Doubting one heading's places leaves the other's.
  (misplaced, unplaced) = misread(entry.reply, :place)
  expect_mended(Entry { ..entry, reply: misplaced }, "Doubt the reply's place", Entry {
    ..entry,
    reply: unplaced,
  })
}
