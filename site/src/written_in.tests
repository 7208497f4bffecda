// Letters from known places, as the page shows them.
import test_tabs { css, open_tab }
import ./entry { Entry, HeadingEntry }
import ./helpers { link_to, offer_lines, open_letter }
import ./place { Place }

with test_tabs

const february_9 = HeadingEntry { months: [:february], day: "9" }

test "a letter from London is Julian until 1752, and Gregorian after it" {
  tab = open_letter(HeadingEntry { ..february_9, weekdays: [:tuesday] }, 1730, 1780)
  tab.click("England")
  expect tab.texts(css(".written")) == [
    "9 Feb 1731 or 1730 Julian", "9 Feb 1742 or 1741 Julian", "9 Feb 1748 or 1747 Julian",
    "9 Feb 1762 Gregorian", "9 Feb 1768 Gregorian", "9 Feb 1773 Gregorian", "9 Feb 1779 Gregorian",
  ]
  expect tab.texts(css(".in-julian .seal")) == ["1731", "1742", "1748"]
  expect tab.texts(css(".in-gregorian .seal")) == ["1762", "1768", "1773", "1779"]
  expect tab.texts(css("cite")) == ["Tuesday, 9 February 1730/31 O.S. (20 February 1731 N.S.)"]
  expect tab.texts(css(".dateline")) == ["Tuesday, February 9, 1731 or 1730"]

  tab.click("Tue 9 Feb 1762")
  expect tab.texts(css("cite")) == ["Tuesday, 9 February 1762 N.S."]
  expect tab.texts(css(".dateline")) == ["Tuesday, February 9, 1762"]
  expect tab.texts(css(".year-step p")) == ["If the year began on 1 January, it was 1762."]

  tab.click("Julian Old Style")
  expect tab.texts(css(".row-link")) == ["Tue 20 Feb 1731", "Tue 20 Feb 1742", "Tue 20 Feb 1748"]
}

test "England went from Wednesday the 2nd to Thursday the 14th" {
  tab = open_letter(HeadingEntry { months: [:september], places: [:england] }, 1752, 1752)
  expect tab.texts(css("#verdict h2")) == ["19 dates fit"]
  expect tab.texts(css("#dates td"))[2..6]
    == ["Wed 13 Sep 1752", "2 Sep 1752 Julian", "Thu 14 Sep 1752", "14 Sep 1752 Gregorian"]
}

test "a day that England skipped has five offers, and Back undoes the one that doubts the place" {
  letter = HeadingEntry { months: [:september], day: "5", places: [:england] }
  tab = open_letter(letter, 1752, 1752)
  expect tab.texts(css("#verdict > *"))[..2]
    == ["No date fits", "In England, 2 September 1752 was followed by 14 September 1752."]
  expect tab.texts(css("#offers :is(h3, button)")) == [
    "Start the range in 1751", "Show 1 date", "End the range in 1753", "Show 1 date",
    "Doubt the letter's place", "Show 2 dates", "Doubt the letter's month", "Show 11 dates",
    "Doubt the letter's day of the month", "Show 19 dates",
  ]
  tab.click("Show 2 dates: Doubt the letter's place")
  expect not tab.is_checked("England") and tab.texts(css("#verdict h2")) == ["2 dates fit"]
  tab.back()
  expect tab.is_checked("England") and tab.texts(css("#verdict h2")) == ["No date fits"]
}

test "the place isn't doubted where that wouldn't help" {
  tab = open_letter(HeadingEntry { months: [:february], day: "30", places: [:england] }, 1752, 1752)
  expect tab.texts(css("#offers h3"))
    == ["Doubt the letter's month", "Doubt the letter's day of the month"]
}

test "one written year is a different day in England, Scotland and France" {
  letter = HeadingEntry { ..february_9, year: "1713" }
  england = open_letter(HeadingEntry { ..letter, places: [:england] }, 1710, 1720)
  expect england.texts(css("#dates td"))
    == ["Mon 20 Feb 1713", "9 Feb 1713 Julian", "Tue 20 Feb 1714", "9 Feb 1713 Julian"]
  england.click("25 March England, Florence")
  expect england.texts(css("#dates td")) == ["Tue 20 Feb 1714", "9 Feb 1713 Julian"]
  scotland = open_letter(HeadingEntry { ..letter, places: [:scotland] }, 1710, 1720)
  expect scotland.texts(css("#dates td")) == ["Mon 20 Feb 1713", "9 Feb 1713 Julian"]
  france = open_letter(HeadingEntry { ..letter, places: [:france] }, 1710, 1720)
  expect france.texts(css("#dates td")) == ["Thu 9 Feb 1713", "9 Feb 1713 Gregorian"]
}

test "one place's calendar doesn't go with another's new year" {
  letter = HeadingEntry { ..february_9, year: "1713", places: [:scotland, :florence] }
  tab = open_letter(letter, 1713, 1714)
  expect tab.texts(css("#dates td"))
    == ["Mon 20 Feb 1713", "9 Feb 1713 Julian", "Fri 9 Feb 1714", "9 Feb 1713 Gregorian"]
  tab.click("Tue")
  expect tab.texts(css("#verdict h2")) == ["No date fits"]
  expect offer_lines(tab, "Doubt the letter's place")
    == ["Tuesday, 9 February 1714 (Julian, year from 25 March, 1 March or Easter)", "Show 1 date"]
}

test "a reply goes by its own places" {
  tab = open_tab(link_to(Entry {
    letter: HeadingEntry { ..february_9, places: [:france] },
    from: "1712",
    to: "1712",
    has_reply: true,
    reply: HeadingEntry { months: [:february], day: "4", places: [:england] },
    least: "3",
    most: "14",
  }))

  expect tab.texts(css("#dates td")) == ["Tue 9 Feb 1712", "9 Feb 1712 Gregorian", "6 days"]
  expect tab.texts(css(".dateline"))
    == ["Tuesday, February 9, 1712", "Monday, February 4, 1712 or 1711"]
  tab.click("The reply")
  tab.click("England")
  tab.click("Spain")
  expect tab.texts(css("#verdict h2")) == ["No date fits"]
  expect offer_lines(tab, "Doubt the reply's place") == [
    "Tuesday, 9 February 1712 (Gregorian), answered on Monday, 4 February 1712 (Julian, any start of the year)",
    "Show 1 date",
  ]
}

test "a reply goes by its own day, when the calendar changed while it was awaited" {
  tab = open_tab(link_to(Entry {
    letter: HeadingEntry { months: [:september], day: "2", places: [:england] },
    from: "1752",
    to: "1752",
    has_reply: true,
    reply: HeadingEntry { months: [:september], day: "14", places: [:england] },
  }))

  expect tab.texts(css("#dates td")) == ["Wed 13 Sep 1752", "2 Sep 1752 Julian", "1 day"]
}

test "Russia was still Julian in 1904" {
  tab = open_letter(HeadingEntry { ..february_9, places: [:england] }, 1904, 1904)
  expect tab.texts(css("#verdict h2, .change, cite"))
    == ["Only one date fits", "Tuesday, 9 February 1904 N.S."]
  tab.click("England")
  tab.click("Russia")
  expect tab.texts(css("#verdict h2, .change, cite"))
    == ["Only one date fits", "Monday, 9 February 1904 O.S. (22 February 1904 N.S.)"]
}

test "a place's custom has both its first and last years, and any start is possible before them" {
  florence = open_letter(HeadingEntry { ..february_9, places: [:florence] }, 1749, 1750)
  expect florence.texts(css(".written")) == ["9 Feb 1748 Gregorian", "9 Feb 1750 Gregorian"]
  england = open_letter(HeadingEntry { months: [:june], day: "5", places: [:england] }, 1299, 1300)
  expect england.texts(css(".written")) == ["5 Jun 1299 or 1300 Julian", "5 Jun 1300 Julian"]
}

test "the month of a change of calendar has only the days that the place had" {
  germany = open_letter(HeadingEntry { months: [:february], places: [:germany] }, 1700, 1700)
  expect germany.texts(css(".written")) == List.filled_by(18, i => "{i + 1} Feb 1700 Julian")
  france = open_letter(HeadingEntry { months: [:december], places: [:france] }, 1582, 1582)
  expect france.texts(css("#verdict h2")) == ["21 dates fit"]
  expect france.texts(css("#dates td"))[16..20]
    == ["Sun 19 Dec 1582", "9 Dec 1582 Julian", "Mon 20 Dec 1582", "20 Dec 1582 Gregorian"]
}

test "a change of calendar is told just when the range has its year" {
  (place, year, words) = each(
    (Place.england, 1752, "In England, 2 September 1752 was followed by 14 September 1752."),
    (Place.scotland, 1752, "In Scotland, 2 September 1752 was followed by 14 September 1752."),
    (Place.france, 1582, "In France, 9 December 1582 was followed by 20 December 1582."),
    (Place.spain, 1582, "In Spain, 4 October 1582 was followed by 15 October 1582."),
    (Place.florence, 1582, "In Florence, 4 October 1582 was followed by 15 October 1582."),
    (Place.venice, 1582, "In Venice, 4 October 1582 was followed by 15 October 1582."),
    (Place.germany, 1700, "In Protestant Germany, 18 February 1700 was followed by 1 March 1700."),
    (Place.russia, 1918, "In Russia, 31 January 1918 was followed by 14 February 1918."),
  )
  tab = open_letter(HeadingEntry { ..february_9, places: [place] }, year - 1, year - 1)
  expect tab.count(css(".change")) == 0
  tab.type("To year", "{year}")
  expect tab.texts(css(".change")) == [words]
  tab.type("To year", "{year + 1}")
  tab.type("From year", "{year}")
  expect tab.texts(css(".change")) == [words]
  tab.type("From year", "{year + 1}")
  expect tab.count(css(".change")) == 0
}

test "a change of calendar is told once for each of the letter's places, and not for the reply's" {
  tab = open_tab(link_to(Entry {
    letter: HeadingEntry { ..february_9, places: [:germany, :england, :russia, :england] },
    from: "1700",
    to: "1760",
    has_reply: true,
    reply: HeadingEntry { places: [:scotland] },
  }))

  expect tab.texts(css(".change")) == [
    "In England, 2 September 1752 was followed by 14 September 1752.",
    "In Protestant Germany, 18 February 1700 was followed by 1 March 1700.",
  ]
}
