import random
import test_tabs { BrowserTab, css, open_tab, wait }
import ./examples { examples }

with test_tabs

test "the clues outlast a reload, even half typed" {
  tab = open_tab("/")
  tab.click("Thu")
  tab.type("Year as written", "17[1&#")
  tab.reload()
  expect tab.is_checked("Thu") and tab.value("Year as written") == "17[1&#"
}

test "a copied link shows a colleague the same dates" {
  tab = open_tab("/")
  tab.click("Examples")
  tab.click("The reply settles it")
  tab.click("Copy link")
  link = tab.copied() else panic("nothing was copied")
  expect link.starts_with("http") and link.ends_with(tab.address())
  theirs = open_tab(tab.address(), browser: "colleague")
  expect theirs.texts(css(".row-link")) == ["Tue 20 Feb 1714"]
}

test "a copied link doesn't keep the picked date, and opens on the first" {
  tab = open_tab("/")
  tab.click("Tue 9 Feb 1723")
  expect tab.texts(css("cite")) == ["Tuesday, 9 February 1722/23 N.S."]
  tab.click("Copy link")
  link = tab.copied() else panic("nothing was copied")
  expect link.ends_with(tab.address())
  theirs = open_tab(tab.address(), browser: "colleague")
  expect theirs.texts(css("cite")) == ["Tuesday, 9 February 1700 N.S."]
}

test "a link that was cut short says so" {
  tab = open_tab("/?clues=%7B%22letter")
  expect tab.is_visible("That link's clues couldn't be read, so this is an example.")
  expect tab.is_visible("15 dates fit") and tab.address() == "/"
}

test "whatever is typed comes back from the address as it was" {
  tab = open_tab("/")
  for typed in ["1+7", "%31", "100%", " ?9 ", `"\`, "a&clues=b", "1713/4", "é𝟙"] {
    tab.type("Day", typed)
    tab.reload()
    expect tab.value("Day") == typed
  }
}

test "going back to the opening clues takes the others out of the address" {
  tab = open_tab("/")
  tab.click("Thu")
  tab.click("Thu")
  tab.reload()
  expect not tab.is_checked("Thu") and tab.address() == "/"
}

test "Back brings back the typed clues after two examples have been opened" {
  tab = open_tab("/")
  tab.type("Year as written", "17[38]4")
  for title in ["Washington's birthday", "The date that came twice"] {
    tab.click("Examples")
    tab.click(title)
  }

  tab.back()
  expect tab.value("Year as written") == "1731"
  tab.back()
  expect tab.value("Year as written") == "17[38]4" and tab.is_checked("Tue")
}

type Button = example(Int) | new_letter | offer | undo
type Move = type_day(Int) | tick_weekday | look_away | reload | press(Button)

fn form_on(tab: BrowserTab) -> List<Text> {
  typed = ["Day", "Year as written", "From year", "To year"].map(field => tab.value(field))
  typed + tab.texts(css("label:has(:checked), .dateline, #verdict"))
}

// This uses the keyboard, since the router can join steps that no press of the pointer divides.
fn press(tab: BrowserTab, button: Button) {
  first_offer = css("#offers li:first-child button")
  match button {
    :example(number) => {
      tab.press_in("Examples", "enter")
      tab.press_in(examples[number].title, "enter")
    }
    :new_letter => tab.press_in("New letter", "enter")
    :offer => if tab.is_visible(first_offer) { tab.press_in(first_offer, "enter") }
    :undo => if tab.is_visible("Undo") { tab.press_in("Undo", "enter") }
  }
}

fn expect_nothing_lost(moves: [Move]) {
  tab = open_tab("/")
  var replaced = List<List<Text>>()
  for move in moves {
    match move {
      :type_day(day) => tab.type("Day", "{day}")
      :tick_weekday => tab.press_in("Thu", "space")
      :look_away => wait(1m)
      :reload => tab.reload()
      :press(button) => {
        (before, address) = (form_on(tab), tab.address())
        press(tab, button)
        if tab.address() != address { replaced.push(before) }
      }
    }
  }

  latest = form_on(tab)
  for form in reverse replaced {
    tab.back()

    // An Undo that was left over would now replace the wrong clues.
    expect form_on(tab) == form and not tab.is_visible("Undo")
  }

  for _ in replaced { tab.forward() }
  expect form_on(tab) == latest
}

// Each move draws the whole page, so a few long visits stand in for hundreds of generated ones.
test "Back brings back every form that a button replaced, whatever came between" {
  set_time_limit(120s)
  var rng = random.new(each(1..=4))
  var moves: List<Move> = [
    :tick_weekday,
    :look_away,
    :reload,
    :type_day(1 + rng.below(31)),
    :press(:new_letter),
    :press(:example(rng.below(examples.size))),
    :press(:example(rng.below(examples.size))),
    :press(:offer),
    :press(:undo),
  ]
  rng.shuffle(edit moves)
  expect_nothing_lost(moves)
}

test "Back brings back the forms around an offer that's taken and undone" {
  set_time_limit(120s)
  expect_nothing_lost([:type_day(30), :press(:offer), :press(:undo), :press(:offer), :tick_weekday])
}

test "places are in a copied link, New letter clears them, and Back ticks them again" {
  tab = open_tab("/")
  tab.click("England")
  tab.click("Add a reply")
  tab.click("The letter was answered")
  tab.click("Spain")
  tab.click("Copy link")
  link = tab.copied() else panic("nothing was copied")
  expect link.ends_with(tab.address())
  expect_england_and_spain(open_tab(tab.address(), browser: "colleague"))

  tab.click("New letter")
  expect not tab.is_checked("England")
  tab.click("Add a reply")
  tab.click("The letter was answered")
  expect not tab.is_checked("Spain")
  tab.back()
  expect_england_and_spain(tab)
}

fn expect_england_and_spain(tab: BrowserTab) {
  tab.click("The letter")
  expect tab.is_checked("England") and not tab.is_checked("Spain")
  tab.click("The reply")
  expect tab.is_checked("Spain") and not tab.is_checked("England")
}

test "a link from before there were places opens with none" {
  letter = `{"weekdays":["tuesday"],"months":["february"],"day":"9","year":"","calendars":[],"year_starts":[]}`
  reply = `{"weekdays":[],"months":[],"day":"","year":"","calendars":[],"year_starts":[]}`
  clues = `{"letter":`
    + letter
    + `,"from":"1730","to":"1780","has_reply":true,"reply":`
    + reply
    + `,"least":"0","most":"30"}`
  tab = open_tab("/?clues={clues.percent_encode()}")
  expect tab.is_visible("15 dates fit") and tab.value("To year") == "1780"
  for sheet in ["The letter", "The reply"] {
    tab.click(sheet)
    expect tab.is_visible("Written in · could be any")
  }
}
