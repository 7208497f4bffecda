// A double year is refused with advice. These tests do whatever that advice says, and no more.
import test_tabs { BrowserTab, css, open_tab }
import ./almanac { Era, almanacs }
import ./entry { Entry, HeadingEntry }
import ./gazetteer { was_used }
import ./helpers { advice_on, link_to }
import ./place { Place }
import ./search { search }
import ./year_start { YearStart }

// `later` is the second year of the pair, written in full.
fn follow_advice(advice: Str, heading: HeadingEntry, later: Int) -> HeadingEntry {
  steps = advice.strip_prefix("For a double year such as 1713/4, ")
    else panic("{advice} should be about a double year")
  var mended = copy heading
  for step in steps.replace(", and ", ", ").replace(".", "").split_text(", ") {
    match step {
      "give 1714" => mended.year = "{later}"
      "tick only 1 January" => mended.year_starts = [:january]
      "untick every place" => mended.places = []
      else => panic("this test should learn how to {step}")
    }
  }

  mended
}

fn open_as_advised(entry: Entry, later: Int) -> BrowserTab {
  advice = open_tab(link_to(entry)).texts(css(".advice"))[0]
  open_tab(link_to(Entry { ..entry, letter: follow_advice(advice, entry.letter, later) }))
}

test "a double year is refused with the same advice on a letter and on its reply" with test_tabs {
  tab = open_tab(link_to(Entry { to: "1700", has_reply: true }))
  tab.click(each("The letter", "The reply"))
  tab.type("Year as written", "1713/4")
  expect tab.texts(css(".advice, #verdict"))
    == ["For a double year such as 1713/4, give 1714, tick only 1 January, and untick every place."]
}

test "the advice for a double year finds 9 February 1713/4 in England and Florence" with test_tabs {
  letter = HeadingEntry {
    months: [:february],
    day: "9",
    year: "1713/4",
    places: [:england, :florence],
  }

  expect open_as_advised(Entry { letter }, 1714).texts(css("#dates td"))
    == ["Fri 9 Feb 1714", "9 Feb 1714 Gregorian", "Tue 20 Feb 1714", "9 Feb 1714 Julian"]
}

test "the advice for a double year finds 8 February 1586/7, before England used 1 January"
    with test_tabs {
  letter = HeadingEntry {
    months: [:february],
    day: "8",
    year: "1586/7",
    places: [:england],
    calendars: [:julian],
  }

  tab = open_as_advised(Entry { letter, from: "1580", to: "1590" }, 1587)
  expect tab.texts(css("#verdict h2, cite"))
    == ["Only one date fits", "Wednesday, 8 February 1587 O.S. (18 February 1587 N.S.)"]
}

// Every year that began late had turned by the end of April.
const springs =
  Era.all.map(era => almanacs(era.from, era.from + 1).filter(leaf => Int(leaf.date.month) < 4))

test "wherever and whenever a year was doubled, the advice leads to just the true date" (
  era: Era,
  home: Place,
  other_places: List<Place>,
  year_starts: List<YearStart>,
  number: u16,
  is_on_reply: Bool,
) {
  // These are the days on which a writer at home could still have been in the old year.
  leaves = springs[Int(era)].filter(
    leaf => YearStart.all.any(
      start => was_used(home, leaf.calendar, start, leaf.date)
        and leaf.written[Int(start)] < leaf.date.year
    )
  )
  if leaves.is_empty() { return }

  leaf = leaves[number % leaves.size]
  year = leaf.date.year
  doubled = HeadingEntry {
    months: [leaf.date.month],
    day: "{leaf.date.day}",
    year: "{year - 1}/{year % 10}",
    places: other_places + [home],
    calendars: [leaf.calendar],
    year_starts,
  }

  // A reply that came on the same day gives the date of a letter that's otherwise blank.
  var entry = Entry { from: "{era.from}", to: "{era.from + 1}", has_reply: is_on_reply, most: "0" }
  if is_on_reply { entry.reply = doubled } else { entry.letter = doubled }
  mended = follow_advice(advice_on(entry), doubled, year)
  if is_on_reply { entry.reply = mended } else { entry.letter = mended }
  expect search(entry.clues()).days == [leaf.day]
}
