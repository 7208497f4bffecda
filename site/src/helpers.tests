// What several files of tests share.
import json
import test_tabs { BrowserTab, css, open_tab }
import ./calendar { Calendar, Date, Day, Month }
import ./clues { Clues, Heading, Years }
import ./day_clue { DayClue }
import ./entry { Entry, HeadingEntry }
import ./figures { Figures }

pub fn julian(day: Int, month: Month, year: Int) -> Day {
  Calendar.julian.day_of(Date { year, month, day })
}

pub fn gregorian(day: Int, month: Month, year: Int) -> Day {
  Calendar.gregorian.day_of(Date { year, month, day })
}

// The figures are kept just as typed, as a day's are.
pub fn legible(typed: Str) -> Figures {
  Figures.read(typed, :day) else panic("{typed} should read")
}

pub fn legible_day(typed: Str) -> DayClue { DayClue.read(typed) else panic("{typed} should read") }

// A letter of 1700 to 1729 that's headed only "Tuesday, February 9".
pub fn tuesday_letter() -> Clues {
  Clues {
    heading: Heading { weekdays: [:tuesday], months: [:february], day: legible_day("9") },
    years: Years { from: 1700, to: 1729 },
  }
}

// A Julian heading whose year begins on 1 January.
pub const old_style = HeadingEntry { calendars: [:julian], year_starts: [:january] }

pub fn link_to(entry: Entry) -> Text { "/?clues={json.encode(entry).percent_encode()}" }

// Opens the page on a letter that has no reply, with a range of these years.
pub fn open_letter(letter: HeadingEntry, from: Int, to: Int) -> BrowserTab {
  open_tab(link_to(Entry { letter, from: "{from}", to: "{to}" }))
}

// This is empty if the form is accepted.
pub fn advice_on(entry: Entry) -> Text {
  _ = entry.clues() catch mistake { return mistake.advice }
  ""
}

// The words under the offer that has this title: a line for each date, and then its button.
pub fn offer_lines(tab: BrowserTab, title: Str) -> List<Text> {
  at = tab.texts(css("#offers h3")).find(title) else panic("{title} should be offered")
  tab.texts(css("#offers li:nth-child({at + 1}) :is(p, button)"))
}
