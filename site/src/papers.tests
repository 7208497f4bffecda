import test_tabs { css, open_tab }
import ./entry { Entry, HeadingEntry }
import ./helpers { link_to }

with test_tabs

test "the picture's smudges are filled in with what the writer would have put" {
  tab = open_tab("/")
  tab.click("Tue 20 Feb 1714")
  expect tab.texts(css(".dateline")) == ["Tuesday, February 9, 1714 or 1713"]
  tab.click("1 January as today")
  tab.click("Thu")
  expect tab.texts(css(".dateline")) == ["Tuesday, February 9, 1713"]
  expect tab.texts(css(".smudge")) == ["Tuesday", "1", "3"]
}

test "the picture's smudges stay unread when nothing fits" {
  tab = open_tab("/")
  tab.click("Tue")
  tab.type("Day", "3?")
  expect tab.texts(css(".dateline")) == ["???, February 3?, 17??"]
}

test "the reply is read as the first day that it could have had" {
  tab = open_tab("/")
  tab.click("Add a reply")
  tab.click("The letter was answered")
  tab.click("Julian Old Style")
  tab.click("25 March England, Florence")
  tab.type("Day", "2?")
  expect tab.texts(css(".dateline")) == ["Tuesday, February 9, 1700", "Tuesday, February 20, 1699"]
}

test "a day is drawn with the zero that was typed, and a year without" {
  tab = open_tab("/")
  tab.type("Year as written", "01700")
  for (day, smudges) in [("09", 0), ("0?", 1), ("?9", 1)] {
    tab.type("Day", day)
    tab.click("Tue 9 Feb 1700")
    expect tab.texts(css(".dateline")) == ["Tuesday, February 09, 1700"]
    expect tab.count(css(".smudge")) == smudges
  }
}

test "a zero in front is drawn on a letter and on its reply, and outlasts an offer" {
  tab = open_tab("/")
  tab.type("Day", "09")
  tab.click("Add a reply")
  tab.click("The letter was answered")
  tab.click("Jun")
  tab.type("Day", "01")
  expect tab.texts(css(".dateline")) == ["Tuesday, February 09, 17??", "???, June 01, ??"]
  tab.click(css("#offers button[aria-label*=delay]"))
  expect tab.value("Day") == "01"
  expect tab.texts(css(".dateline .word:nth-child(3)")) == ["09,", "01,"]
}

test "an ending is drawn after the day as it was typed, but in small letters" {
  tab = open_tab("/")
  expect tab.count(css(".dateline sup")) == 0
  tab.type("Day", each("9th", "9TH"))
  expect tab.texts(css(".dateline")) == ["Tuesday, February 9th, 1700"]
  expect tab.texts(css(".dateline sup")) == ["th"]
  tab.type("Day", "31th")
  expect tab.texts(css(".dateline")) == ["Tuesday, February 31th, 17??"]
}

test "a letter and its reply each have their own ending, raised beside the day" {
  letter = HeadingEntry { months: [:march], day: "2?d", places: [:england] }
  reply = HeadingEntry { ..letter, day: "3?st" }
  tab = open_tab(link_to(Entry { letter, from: "1720", to: "1720", has_reply: true, reply }))
  expect tab.texts(css(".dateline .word:nth-child(3)")) == ["22d,", "31st,"]
  smudge = tab.bounding_box(css("figure:first-child .word:nth-child(3) .smudge"))
  ending = tab.bounding_box(css("sup", text: "d"))
  expect ending.x > smudge.x and ending.height < smudge.height
  expect ending.y + ending.height < smudge.y + smudge.height * 0.75
}
