import test_tabs { css }
import ./almanac { almanacs }
import ./clues { Heading }
import ./entry { HeadingEntry }
import ./helpers { gregorian, julian, old_style, open_letter }
import ./reading { readings }
import ./year_start { YearStart }

fn cite(calendar: Calendar, start: YearStart, day: Day) -> Text {
  citation(readings(Heading { calendars: [calendar], year_starts: [start] }, day)[0], day)
}

test "a citation's year is doubled only before the writer's own has turned" {
  expect cite(:gregorian, :lady_day, gregorian(24, :march, 1700))
    == "Wednesday, 24 March 1699/1700 N.S."
  expect cite(:gregorian, :lady_day, gregorian(25, :march, 1700)) == "Thursday, 25 March 1700 N.S."
}

test "an Old Style date is cited with its New Style one, if there was one" {
  expect cite(:julian, :lady_day, julian(9, :february, 1703))
    == "Tuesday, 9 February 1702/03 O.S. (20 February 1703 N.S.)"
  expect cite(:julian, :christmas, julian(25, :december, 1066))
    == "Monday, 25 December 1066 O.S., written 1067"
}

// The years that a reader finds in a date such as "Tuesday, 9 February 1713/14".
fn years_in(cited: Str) -> List<Int> {
  (first, second) = cited.words().list()[3].cut('/')
  year = first.to_int() else panic("{cited} should have a year")
  if second is none { [year] } else { [year, year + 1] }
}

// These take in both calendars, before the reform and after it.
const leaves = almanacs(1582, 1583).filter(leaf => leaf.date.day is 1 | 24 | 25)

test "a citation has a year that could be on the paper, and adds one only if its date has none" {
  starts: List<YearStart> = [each(YearStart.all), each(YearStart.all)]
  for leaf in leaves {
    heading = Heading { calendars: [leaf.calendar], year_starts: starts }
    cited = citation(readings(heading, leaf.day)[0], leaf.day)
    (date, added) = cited.cut_text(", written ")
    on_paper = starts.map(start => leaf.written[Int(start)])
    if years_in(date).any(year => on_paper.has(year)) {
      expect added is none
    } else {
      expect on_paper.all(year => added == "{year}")
    }
  }
}

test "a Pisan letter is cited and copied with the year that's on the paper" with test_tabs {
  letter = HeadingEntry {
    ..old_style,
    months: [:june],
    day: "5",
    year: "1401",
    year_starts: [:pisan],
  }

  tab = open_letter(letter, 1390, 1410)
  expect tab.texts(css("cite")) == ["Saturday, 5 June 1400 O.S., written 1401"]
  tab.click("Copy the date")
  expect tab.copied() == "Saturday, 5 June 1400 O.S., written 1401"
}

test "a citation's written year comes after its New Style date" with test_tabs {
  letter = HeadingEntry {
    ..old_style,
    months: [:december],
    day: "27",
    year: "1601",
    year_starts: [:christmas],
  }

  expect open_letter(letter, 1590, 1610).texts(css("cite"))
    == ["Saturday, 27 December 1600 O.S. (6 January 1601 N.S.), written 1601"]
}

test "no written year is cited if the paper might have ours" with test_tabs {
  letter = HeadingEntry { ..old_style, months: [:june], day: "5", year_starts: [:january, :pisan] }
  expect open_letter(letter, 1400, 1400).texts(css("cite")) == ["Saturday, 5 June 1400 O.S."]
}
