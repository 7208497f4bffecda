import test_tabs { css, open_tab }

with test_tabs

fn dates_of(title: Str) -> List<Text> {
  tab = open_tab("/")
  tab.click("Examples")
  tab.click(title)
  expect tab.texts(css(".example strong")) == ["{title}."]
  tab.texts(css(".row-link"))
}

test "each example comes out as its note says" {
  expect dates_of("The reply settles it") == ["Tue 20 Feb 1714"]
  expect dates_of("Answered before it was written") == ["Tue 9 Feb 1712"]
  expect dates_of("Washington's birthday") == ["Fri 22 Feb 1732"]
  expect dates_of("The date that came twice") == ["Mon 24 Apr 1499", "Wed 25 Apr 1500"]
  expect dates_of("A letter that can't be right") == []
}

test "an example's note goes once its clues are changed" {
  tab = open_tab("/")
  expect tab.count(css(".example")) == 1
  tab.click("Wed")
  expect tab.count(css(".example")) == 0
}

test "the London letter has seven dates, and fifteen without its place" {
  tab = open_tab("/")
  tab.click("Examples")
  tab.click("A letter from London")
  expect tab.texts(css(".example strong, #verdict h2")) == ["A letter from London.", "7 dates fit"]
  tab.click("England")
  expect tab.texts(css("#verdict h2")) == ["15 dates fit"]
}
