// A day may have a zero in front, as in 09, and a year never has. These look at what that finds.
import test_tabs { css, open_tab }
import ./entry { Entry, HeadingEntry }
import ./helpers { link_to, old_style, open_letter }

with test_tabs

test "a smudge in the letter's day may hide a zero in front" {
  letter = HeadingEntry { ..old_style, months: [:february], day: "?9" }
  tab = open_letter(letter, 1714, 1714)
  expect tab.texts(css(".written")) == ["9 Feb 1714 Julian", "19 Feb 1714 Julian"]
  expect tab.texts(css(".dateline")) == ["Tuesday, February 09, 1714"]
  expect tab.texts(css(".smudge")) == ["Tuesday", "0", "1714"]
  for (day, count) in [("??", 28), ("?0", 2), ("?", 9)] {
    tab.type("Day", day)
    expect tab.texts(css("#verdict h2")) == ["{count} dates fit"]
  }
}

test "a smudge in the reply's day may hide a zero in front" {
  tab = open_tab(link_to(Entry {
    letter: HeadingEntry { ..old_style, months: [:february], day: "20" },
    from: "1714",
    to: "1714",
    has_reply: true,
    reply: HeadingEntry { ..old_style, months: [:march], day: "?9" },
    least: "10",
    most: "20",
  }))

  expect tab.texts(css("#verdict h2")) == ["Only one date fits"]
  expect tab.texts(css(".reply-step p"))
    == ["Tuesday, 9 March 1714 (Julian) is day 2,347,164, which is 17 days later."]
  expect tab.texts(css(".dateline"))[1] == "Tuesday, March 09, 1714"
}

test "a smudge in a year never hides a zero in front" {
  letter = HeadingEntry { ..old_style, months: [:february], day: "9", year: "????" }
  tab = open_letter(letter, 998, 1001)
  expect tab.texts(css(".written")) == ["9 Feb 1000 Julian", "9 Feb 1001 Julian"]
  tab.type("Year as written", "?998")
  expect tab.texts(css("#verdict h2")) == ["No date fits"]
}

test "a day that's 09 or 19 is found both ways, and its zero is filled in" {
  tab = open_tab("/")
  tab.type("To year", "1704")
  tab.type("Day", "[01]9")
  expect tab.texts(css(".row-link")) == ["Tue 9 Feb 1700", "Tue 20 Feb 1703", "Tue 19 Feb 1704"]
  expect tab.texts(css(".dateline")) == ["Tuesday, February 09, 1700"]
}
