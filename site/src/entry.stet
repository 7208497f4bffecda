// The form just as it's filled in, mistakes and all, and how it's read as clues.
import json { Json }
import ./calendar { Calendar, Month, Weekday }
import ./clues {
  Clues, Delay, Heading, Reply, Wait, Year, Years, earliest_year, latest_year, longest_delay,
}
import ./day_clue { DayClue, spells_day }
import ./figures { Figures, notated, without_idle_zeros }
import ./place { Place }
import ./relax { Clue, relaxes }
import ./year_start { YearStart }

pub data HeadingEntry is Json {
  weekdays: List<Weekday> = [],
  months: List<Month> = [],
  day: Text = "",
  year: Text = "",
  places: List<Place> = [],
  calendars: List<Calendar> = [],
  year_starts: List<YearStart> = [],
}

// A reply that's switched off is kept, so that it can be switched on again.
pub data Entry is Json {
  letter: HeadingEntry = HeadingEntry {},
  from: Text = "1700",
  to: Text = "1750",
  has_reply: Bool = false,
  reply: HeadingEntry = HeadingEntry {},
  least: Text = "0",
  most: Text = "30",
}

pub data Mistake { advice: Text }

pub fn Entry.clues(self) -> Clues {
  // A form is read as just what it says, and is refused only if it says no clues.
  claim if succeeds { @says(result) }
  claim every clues: Clues {
    if @says(clues) { succeeds and result == clues }
  }

  claim terminates
  claim never panics except ["deep recursion"]

  Clues {
    heading: @letter.heading(),
    years: @years(),
    reply: if @has_reply { Reply { heading: @reply.heading(), delay: @delay() } } else { none },
  }
}

pub spec fn Entry.says(self, clues: Clues) -> Bool {
  @letter.says(clues.heading)
    and says_number(@from, clues.years.from)
    and says_number(@to, clues.years.to)
    and @has_reply == (clues.reply is not none)
    and if clues.reply is some(reply) {
      @reply.says(reply.heading)
        and says_number(@least, reply.delay.least)
        and says_number(@most, reply.delay.most)
    } else {
      true
    }
}

pub spec fn HeadingEntry.says(self, heading: Heading) -> Bool {
  heading.weekdays == @weekdays
    and heading.months == @months
    and spells_day(@day.trim().bytes, heading.day)
    and could_be_a_day(heading.day)
    and spells_year(@year, heading.year)
    and could_be_a_year(heading.year)
    and heading.places == @places
    and heading.calendars == @calendars
    and heading.year_starts == @year_starts
}

spec fn says_number(typed: Str, number: Int) -> Bool { parsed_int(typed.trim()) == some(number) }

spec fn spells_year(typed: Str, figures: Figures) -> Bool {
  notated(typed.trim().bytes) is some(items) and figures.items == without_idle_zeros(items, :year)
}

// A writer could still have put 499 early in 500, and already 2101 late in 2100. The code is held
// to these bounds, so they mustn't come from its constants.
spec fn could_be_a_year(figures: Figures) -> Bool {
  any year: Int { 499 <= year <= 2101 and figures.allow(:year, year) }
}

spec fn could_be_a_day(clue: DayClue) -> Bool {
  any day in 1..=31 {
    clue.figures.allow(:day, day)
      and if clue.ending is some(ending) { ending.goes_with(day) } else { true }
  }
}

pub fn HeadingEntry.heading(self) -> Heading {
  claim if succeeds { @says(result) }
  claim every heading: Heading {
    if @says(heading) { succeeds and result == heading }
  }

  Heading {
    weekdays: @weekdays,
    months: @months,
    day: @day_clue(),
    year: @year_figures(),
    places: @places,
    calendars: @calendars,
    year_starts: @year_starts,
  }
}

pub fn HeadingEntry.day_clue(self) -> DayClue {
  claim if succeeds {
    spells_day(@day.trim().bytes, result) and could_be_a_day(result)
  }

  claim every clue: DayClue {
    if spells_day(@day.trim().bytes, clue) and could_be_a_day(clue) { succeeds and result == clue }
  }

  var is_ending_to_blame = false
  if DayClue.read(@day) is some(clue) {
    for day in 1..=31 {
      if clue.allows(day) { return clue }
      if clue.figures.allow(:day, day) { is_ending_to_blame = true }
    }
  }

  if is_ending_to_blame {
    fail Mistake { advice: "No day has those figures and that ending." }
  }

  fail Mistake { advice: "Give a day from 1 to 31, such as 9, 1? or 2[38]." }
}

pub fn HeadingEntry.year_figures(self) -> Figures {
  claim if succeeds { spells_year(@year, result) and could_be_a_year(result) }
  claim every figures: Figures {
    if spells_year(@year, figures) and could_be_a_year(figures) { succeeds and result == figures }
  }

  if @year.has('/') {
    fail Mistake {
      advice: "For a double year such as 1713/4, give 1714, tick only 1 January, and untick every place.",
    }
  }

  if Figures.read(@year, :year) is some(figures) {
    // The writer's year can be one more or one less than ours.
    for year in earliest_year - 1..=latest_year + 1 {
      if figures.allow(:year, year) { return figures }
    }
  }

  fail Mistake {
    advice: "Give a year from {earliest_year} to {latest_year}, with a ? for each lost figure, such as ??14.",
  }
}

pub fn Entry.years(self) -> Years {
  (from, to) = (read_year(@from), read_year(@to))
  if from > to { fail Mistake { advice: "The first year is after the last." } }
  Years { from, to }
}

pub fn Entry.delay(self) -> Delay {
  (least, most) = (read_wait(@least), read_wait(@most))
  if least > most {
    fail Mistake { advice: "The shortest delay is more than the longest." }
  }

  Delay { least, most }
}

fn read_year(typed: Str) -> Year {
  if typed.trim().to_int() is some(number) and Year.of(number) is some(year) { return year }
  fail Mistake { advice: "Give a first and a last year, from {earliest_year} to {latest_year}." }
}

fn read_wait(typed: Str) -> Wait {
  if typed.trim().to_int() is some(number) and Wait.of(number) is some(wait) { return wait }
  fail Mistake { advice: "Give both delays in whole days, from 0 to {longest_delay}." }
}

// Fills in the form so that it reads as these clues.
pub fn Entry.fill(edit self, clues: Clues) {
  // Once an offer is taken, the form says just what was offered.
  claim every before: Clues {
    every clue: Clue {
      if (old self).says(before) and relaxes(before, clue, clues) { @says(clues) }
    }
  }

  // Setting a reply aside doesn't erase it.
  claim if clues.reply is none { (@reply, @least, @most) == old (@reply, @least, @most) }

  @letter = entry_for(clues.heading)
  (@from, @to) = ("{clues.years.from}", "{clues.years.to}")
  @has_reply = clues.reply is not none
  if clues.reply is some(reply) {
    @reply = entry_for(reply.heading)
    (@least, @most) = ("{reply.delay.least}", "{reply.delay.most}")
  }
}

fn entry_for(heading: Heading) -> HeadingEntry {
  claim if can_type_day(heading.day) and can_type_year(heading.year) { result.says(heading) }

  HeadingEntry {
    weekdays: heading.weekdays,
    months: heading.months,
    day: heading.day.typed(),
    year: heading.year.typed(),
    places: heading.places,
    calendars: heading.calendars,
    year_starts: heading.year_starts,
  }
}

spec fn can_type_day(clue: DayClue) -> Bool {
  could_be_a_day(clue) and (clue.ending is none or clue.figures.items.size > 0)
}

spec fn can_type_year(figures: Figures) -> Bool {
  could_be_a_year(figures) and figures.items == without_idle_zeros(figures.items, :year)
}
