// A double year is refused with advice. These tests do whatever that advice says, and no more.
import test_tabs { BrowserTab, css, open_tab }
import ./entry { Entry, HeadingEntry }
import ./helpers { link_to }

// `later` is the second year of the pair, written in full.
fn follow_advice(advice: Str, heading: HeadingEntry, later: Int) -> HeadingEntry {
  steps = advice.strip_prefix("For a double year such as 1713/4, ")
    else panic("{advice} should be about a double year")
  var mended = copy heading
  for step in steps
      .replace(", and ", ", ")
      .replace(" and ", ", ")
      .replace(".", "")
      .split_text(", ") {
    match step {
      "give 1714" => mended.year = "{later}"
      "tick only 1 January" => mended.year_starts = [:january]
      "untick every place" => mended.places = []
      else => panic("this test should learn how to {step}")
    }
  }

  mended
}

fn open_as_advised(entry: Entry, later: Int) -> BrowserTab {
  advice = open_tab(link_to(entry)).texts(css(".advice"))[0]
  open_tab(link_to(Entry { ..entry, letter: follow_advice(advice, entry.letter, later) }))
}

test "the advice finds 9 February 1713/4 in both England and Florence" with test_tabs {
  letter = HeadingEntry {
    months: [:february],
    day: "9",
    year: "1713/4",
    places: [:england, :florence],
  }

  expect open_as_advised(Entry { letter }, 1714).texts(css("#dates td"))
    == ["Fri 9 Feb 1714", "9 Feb 1714 Gregorian", "Tue 20 Feb 1714", "9 Feb 1714 Julian"]
}

test "it finds 8 February 1586/7, before England's year began on 1 January" with test_tabs {
  letter = HeadingEntry {
    months: [:february],
    day: "8",
    year: "1586/7",
    places: [:england],
    calendars: [:julian],
  }

  tab = open_as_advised(Entry { letter, from: "1580", to: "1590" }, 1587)
  expect tab.texts(css("#verdict h2, cite"))
    == ["Only one date fits", "Wednesday, 8 February 1587 O.S. (18 February 1587 N.S.)"]
}
