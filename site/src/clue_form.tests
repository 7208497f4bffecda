// The proofs begin at an Entry, so these check that each box means what its label says.
import test_tabs { css, open_tab }
import ./gazetteer { listing_of }
import ./helpers { link_to, old_style, open_letter }

with test_tabs

test "each weekday's box finds that weekday" {
  // Julian 1500 began on a Wednesday.
  letter = HeadingEntry {
    months: [:january],
    day: "[1234567]",
    year: "1500",
    year_starts: [:january],
  }

  tab = open_letter(letter, 1499, 1500)
  for i, name in ["Wednesday", "Thursday", "Friday", "Saturday", "Sunday", "Monday", "Tuesday"] {
    tab.click(name.first_bytes(3))
    expect tab.texts(css("cite")) == ["{name}, {i + 1} January 1500 O.S."]
    tab.click(name.first_bytes(3))
  }
}

test "each month's box finds that month" {
  tab = open_letter(HeadingEntry { day: "1", year: "1500", year_starts: [:january] }, 1499, 1500)
  for name in [
    "January", "February", "March", "April", "May", "June", "July", "August", "September",
    "October", "November", "December",
  ] {
    tab.click(name.first_bytes(3))
    expect tab.texts(css("#working h3")) == ["1 {name} 1500, Julian"]
    tab.click(name.first_bytes(3))
  }
}

test "each start's box begins the year on the day that it names" {
  tab = open_letter(HeadingEntry { day: "[012][159]", year: "1500" }, 1499, 1500)
  for (label, first) in [
    ("1 January as today", "1 January 1500"),
    ("25 March England, Florence", "25 March 1500"),
    ("1 March Venice", "1 March 1500"),
    ("Easter France", "19 April 1500"),
    ("25 December German lands", "25 December 1499"),
    ("1 September southern Italy", "1 September 1499"),
    ("25 March before Pisa", "25 March 1499"),
  ] {
    tab.click(label)
    expect tab.texts(css("#working h3")) == ["{first}, Julian"]
    tab.click(label)
  }
}

const range_note = "These years run from 1 January in the writer's calendar, and may differ by one from the year as written."

test "the page says why a letter that reads 1750 is outside a range that ends in 1750" {
  letter = HeadingEntry {
    ..old_style,
    months: [:february],
    day: "9",
    year: "17?0",
    year_starts: [:lady_day],
  }

  tab = open_letter(letter, 1700, 1750)
  dates = [1700, 1710, 1720, 1730, 1740, 1750].map(year => "9 Feb {year} Julian")
  expect tab.texts(css(".written")) == dates[..5]
  expect tab.is_visible(range_note)
  tab.type("To year", "1751")
  expect tab.texts(css(".written")) == dates
}

test "wherever the range can be typed, what it counts is in view just below it" {
  set_time_limit(120s)
  (width, height) = each((320, 568), (390, 800), (900, 500), (1400, 848))
  tab = open_tab("/")
  tab.resize(width, height)

  // These give dates, no date, and a mistake in the range.
  for last_year in ["1750", "1701", ""] {
    tab.type("From year", "1701")
    tab.type("To year", last_year)

    // The words don't depend on the pointer or the focus.
    tab.click("Day")
    expect tab.is_visible(range_note)
    note = tab.bounding_box(css("small", text: range_note))
    expect 0.0 <= note.x and note.x + note.width <= F64(width)
    for field in [tab.bounding_box("From year"), tab.bounding_box("To year")] {
      expect 0.0 <= note.y - (field.y + field.height) < 16.0
    }
  }
}

test "each place's box ticks that place, for the letter or for its reply" {
  set_time_limit(120s)
  tab = open_tab(link_to(Entry { to: "1700", has_reply: true }))
  for place in Place.all {
    name = listing_of(place).name
    placed = HeadingEntry { places: [place] }
    for (sheet, entry) in [
      ("The letter", Entry { letter: placed }),
      ("The reply", Entry { reply: placed }),
    ] {
      tab.click(sheet)
      tab.click(name)
      expect tab.address() == link_to(Entry { ..entry, to: "1700", has_reply: true })
      tab.click(name)
    }
  }
}

test "all of the form can be reached, and no tile's words are cut off" {
  set_time_limit(120s)
  (width, height) = each((320, 568), (390, 800), (1366, 650), (1400, 848), (1920, 950))
  tab = open_tab("/")
  tab.resize(width, height)
  expect not tab.overflows_horizontally(css("html"))
  expect not tab.overflows_horizontally(css("fieldset", showing: "Written in"))
  for tile in tab.bounding_boxes(css(".fitted .choice")) {
    expect tile.width >= 44.0 and tile.height >= 30.0
  }

  // A form that stays in view has to fit in the window.
  if height >= 848 {
    tab.scroll_by(css("#dates"), 0.0, 200.0)
    form = tab.bounding_box(css(".clues"))
    last = tab.bounding_box("25 March before Pisa")
    expect 0.0 <= form.y and last.y + last.height <= form.y + form.height <= F64(height)
  }
}

test "a form that's too long for its window scrolls, and doesn't squash its tabs" {
  set_time_limit(120s)
  tab = open_tab("/")
  tab.resize(1400, 1200)
  (tabs, form) = (css(".clues [role=tablist]"), css(".clues"))
  (tabs_height, form_height) = (tab.bounding_box(tabs).height, tab.bounding_box(form).height)

  // This is the shortest window in which the form stays in view, and it has room for all but
  // advice.
  tab.resize(1400, 848)
  expect tab.bounding_box(form).height == form_height
  tab.type("Day", "9st")
  expect tab.bounding_box(tabs).height == tabs_height
}

test "a written year may be 499, a year before the earliest range, but not 498" {
  letter = HeadingEntry { months: [:february], day: "9", year: "499", year_starts: [:lady_day] }
  tab = open_letter(letter, 500, 500)
  expect tab.texts(css("cite")) == ["Wednesday, 9 February 499/500 O.S."]
  tab.type("Year as written", "498")
  expect tab.texts(css(".advice, cite"))
    == ["Give a year from 500 to 2100, with a ? for each lost figure, such as ??14."]
}

test "a written year may be 2101, a year after the latest range" {
  letter = HeadingEntry {
    months: [:december],
    day: "27",
    year: "2101",
    calendars: [:julian],
    year_starts: [:christmas],
  }

  expect open_letter(letter, 2100, 2100).texts(css("cite"))
    == ["Monday, 27 December 2100 O.S. (10 January 2101 N.S.), written 2101"]
}
