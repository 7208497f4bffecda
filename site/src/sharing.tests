import test_tabs { css, open_tab }

with test_tabs

test "the clues outlast a reload, even half typed" {
  tab = open_tab("/")
  tab.click("Thu")
  tab.type("Year as written", "17[1&#")
  tab.reload()
  expect tab.is_checked("Thu") and tab.value("Year as written") == "17[1&#"
}

test "a copied link shows a colleague the same dates" {
  tab = open_tab("/")
  tab.click("Examples")
  tab.click("The reply settles it")
  tab.click("Copy link")
  link = tab.copied() else panic("nothing was copied")
  expect link.starts_with("http") and link.ends_with(tab.address())
  theirs = open_tab(tab.address(), browser: "colleague")
  expect theirs.texts(css(".row-link")) == ["Tue 20 Feb 1714"]
}

test "a link that was cut short says so" {
  tab = open_tab("/?clues=%7B%22letter")
  expect tab.is_visible("That link's clues couldn't be read, so this is an example.")
  expect tab.is_visible("15 dates fit") and tab.address() == "/"
}

test "whatever is typed comes back from the address as it was" {
  tab = open_tab("/")
  for typed in ["1+7", "%31", "100%", " ?9 ", `"\`, "a&clues=b", "1713/4", "é𝟙"] {
    tab.type("Day", typed)
    tab.reload()
    expect tab.value("Day") == typed
  }
}

test "going back to the opening clues takes the others out of the address" {
  tab = open_tab("/")
  tab.click("Thu")
  tab.click("Thu")
  tab.reload()
  expect not tab.is_checked("Thu") and tab.address() == "/"
}

test "her own clues can be had back after she has looked at two examples" {
  tab = open_tab("/")
  tab.type("Year as written", "17[38]4")
  for title in ["Washington's birthday", "The date that came twice"] {
    tab.click("Examples")
    tab.click(title)
  }

  tab.back()
  expect tab.value("Year as written") == "1731"
  tab.back()
  expect tab.value("Year as written") == "17[38]4" and tab.is_checked("Tue")
}
