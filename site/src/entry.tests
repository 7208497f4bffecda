import ./ending { Ending }
import ./helpers { advice_on, legible, tuesday_letter }
import ./relax { offers }

test "a form reads as its clues" {
  letter = HeadingEntry { weekdays: [:tuesday], months: [:february], day: " 09" }
  var expected = tuesday_letter()
  expected.heading.day.figures.items.insert(0, :one_of([0]))
  expect Entry { letter, from: "1700 ", to: "1729" }.clues() == expected
}

test "a day or a year that can't be one is refused" {
  day = each(
    "0",
    "32",
    "4?",
    "1??",
    "?00",
    "nd",
    "32nd",
    "0th",
    "9 th",
    "9thth",
    "9t",
    "9h",
    "th9",
    "2[2d]",
    "9éd",
  )
  expect advice_on(Entry { letter: HeadingEntry { day } }).starts_with("Give a day")
  year = each("14", "17?", "2102", "17?44", "MDCC", "1714th")
  expect advice_on(Entry { letter: HeadingEntry { year } }).starts_with("Give a year")
}

test "an ending that goes with none of the figures' days is refused with its own advice" {
  heading = HeadingEntry { day: each("9st", "11st", "1?nd", "22rd", "12d", "2[45]st") }
  entry = each(Entry { letter: heading }, Entry { has_reply: true, reply: heading })
  expect advice_on(entry) == "No day has those figures and that ending."
}

test "an ending may be in small letters or capitals, and is put back in small ones" {
  (day, figures, ending) = each(
    ("1st", "1", Ending.st),
    (" 02ND ", "02", Ending.nd),
    ("[12]3Rd", "[12]3", Ending.rd),
    ("2[23]D", "2[23]", Ending.d),
    ("22th", "22", Ending.th),
    ("?TH", "?", Ending.th),
  )
  var entry = Entry { letter: HeadingEntry { day } }
  clues = entry.clues()
  expect clues.heading == Heading { day: DayClue { figures: legible(figures), ending } }
  entry.fill(clues)
  expect entry.letter.day == day.trim().lower_ascii()
}

test "a day that's accepted is still accepted with its zeros smudged" {
  day = each("009", "?09", "??9", "???")
  expect advice_on(Entry { letter: HeadingEntry { day } }) == ""
}

test "a range needs two years, in order" {
  expect advice_on(Entry { from: "500", to: "2100" }) == ""
  expect advice_on(Entry { from: "1750", to: "1750" }) == ""
  expect advice_on(Entry { from: "1751", to: "1750" }) == "The first year is after the last."
  expect advice_on(Entry { from: each("", "499", "17?0") }).starts_with("Give a first")
}

test "a mistake in the reply counts only while the reply is switched on" {
  entry = Entry { least: "31", most: "30" }
  expect advice_on(entry) == ""
  expect advice_on(Entry { ..entry, has_reply: true })
    == "The shortest delay is more than the longest."
}

test "a form that's filled from an offer reads as that offer" {
  entry = Entry {
    letter: HeadingEntry { weekdays: [:monday], months: [:may], day: "1[37]", year: "17??" },
    has_reply: true,
    reply: HeadingEntry { day: "?", calendars: [:julian], year_starts: [:easter] },
    least: "3",
  }

  for offer in offers(entry.clues()) {
    var filled = copy entry
    filled.fill(offer.clues)
    expect filled.clues() == offer.clues
  }
}
