import test_tabs { BrowserTab, css, open_tab }

with test_tabs

// In 1713, Julian 9 February was a Monday, and Gregorian 9 February a Thursday.
fn open_impossible_letter() -> BrowserTab {
  tab = open_tab("/")
  tab.click("25 March England, Florence")
  tab.type("Year as written", "1713")
  tab
}

test "when nothing fits, each clue that could give way is shown with its dates" {
  tab = open_impossible_letter()
  expect tab.texts(css("#verdict h2")) == ["No date fits"]
  expect tab.texts(css("#remedies h3")) == [
    "Allow the letter any start of the year",
    "Doubt the letter's weekday",
    "Doubt the letter's month",
    "Doubt the letter's day of the month",
    "Doubt the letter's written year",
  ]
  expect tab.texts(css("#remedies li p"))[..8] == [
    "Tuesday, 9 February 1714 (Julian, year from 25 March, 1 March or Easter)",
    "Thursday, 9 February 1713 (Gregorian)",
    "Monday, 9 February 1713 (Julian)",
    "Tuesday, 9 May 1713 (Gregorian)",
    "Tuesday, 9 June 1713 (Julian)",
    "Tuesday, 7 February 1713 (Gregorian)",
    "Tuesday, 3 February 1713 (Julian) or 14 February 1713 (Gregorian)",
    "and 3 more",
  ]
}

test "taking a remedy changes that clue in the form, and Undo puts it back" {
  tab = open_impossible_letter()
  tab.click("Show 2 dates: Doubt the letter's weekday")
  expect tab.texts(css(".row-link")) == ["Thu 9 Feb 1713", "Mon 20 Feb 1713"]
  expect not tab.is_checked("Tue") and tab.is_checked("Feb") and tab.value("Day") == "9"
  tab.click("Undo")
  expect tab.is_checked("Tue") and tab.is_visible("No date fits")
}

test "Undo is withdrawn at the next edit, which it would otherwise erase" {
  tab = open_impossible_letter()
  tab.click("Show 2 dates: Doubt the letter's weekday")
  expect tab.is_visible("Undo")
  tab.click("Mar")
  expect not tab.is_visible("Undo")
  tab.click("Mar")
  expect not tab.is_visible("Undo")
}

test "a range and a delay are stretched no further than they need" {
  tab = open_tab("/")
  tab.type("From year", "1710")
  tab.type("To year", "1715")
  tab.click("Add a reply")
  tab.click("The letter was answered")
  tab.click("Gregorian New Style, from 1582")
  tab.click("Mar")
  tab.type("Day", "5")
  tab.type("Shortest delay", "16")
  tab.type("Longest delay", "24")
  expect tab.texts(css("#remedies h3")).filter(text => not text.starts_with("Doubt")) == [
    "Start the range in 1706", "End the range in 1717", "Allow a delay as short as 13 days",
    "Allow a delay as long as 25 days", "Allow the reply either calendar", "Set the reply aside",
  ]
  expect tab.is_visible(
    "Tuesday, 9 February 1714 (Julian), answered on Friday, 5 March 1714 (Julian)"
  )
  tab.click("Show 1 date: Allow a delay as long as 25 days")
  expect tab.value("Longest delay") == "25" and tab.texts(css(".row-link")) == ["Tue 9 Feb 1712"]
}

test "the page says so when no single clue is enough" {
  tab = open_tab("/")
  tab.type("Day", "30")
  tab.type("Year as written", "1650")
  expect tab.texts(css("#remedies h2")) == ["No single clue is to blame"]
}
