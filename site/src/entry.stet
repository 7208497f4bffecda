// The form just as it's filled in, mistakes and all, and how it's read as clues.
import json { Json }
import ./calendar { Calendar, Month, Weekday }
import ./clues {
  Clues, Delay, Heading, Reply, Wait, Year, Years, earliest_year, latest_year, longest_delay,
}
import ./ending { Ending, cut_ending, spells_day }
import ./figures { Figures, Unit, notated, without_idle_zeros }
import ./place { Place }
import ./relax { Clue, relaxes }
import ./year_start { YearStart }

pub data HeadingEntry is Json {
  weekdays: List<Weekday> = [],
  months: List<Month> = [],
  day: Text = "",
  year: Text = "",
  places: List<Place> = [],
  calendars: List<Calendar> = [],
  year_starts: List<YearStart> = [],
}

// A reply that's switched off is kept, so that it can be switched on again.
pub data Entry is Json {
  letter: HeadingEntry = HeadingEntry {},
  from: Text = "1700",
  to: Text = "1750",
  has_reply: Bool = false,
  reply: HeadingEntry = HeadingEntry {},
  least: Text = "0",
  most: Text = "30",
}

pub data Mistake { advice: Text }

pub fn Entry.clues(self) -> Clues {
  // A form is read as just what it says, and is refused only if it says no clues.
  claim if succeeds { @says(result) }
  claim every clues: Clues {
    if @says(clues) { succeeds and result == clues }
  }

  claim terminates
  claim never panics except ["deep recursion"]

  Clues {
    heading: @letter.heading(),
    years: @years(),
    reply: if @has_reply { Reply { heading: @reply.heading(), delay: @delay() } } else { none },
  }
}

pub spec fn Entry.says(self, clues: Clues) -> Bool {
  @letter.says(clues.heading)
    and says_number(@from, clues.years.from)
    and says_number(@to, clues.years.to)
    and @has_reply == (clues.reply is not none)
    and if clues.reply is some(reply) {
      @reply.says(reply.heading)
        and says_number(@least, reply.delay.least)
        and says_number(@most, reply.delay.most)
    } else {
      true
    }
}

pub spec fn HeadingEntry.says(self, heading: Heading) -> Bool {
  heading.weekdays == @weekdays
    and heading.months == @months
    and spells_day(@day.trim().bytes, heading.day, heading.ending)
    and could_be_a_day(heading.day, heading.ending)
    and says_figures(@year, :year, heading.year)
    and could_be_between(heading.year, :year, 499, 2101)
    and heading.places == @places
    and heading.calendars == @calendars
    and heading.year_starts == @year_starts
}

spec fn says_number(typed: Str, number: Int) -> Bool { parsed_int(typed.trim()) == some(number) }

spec fn says_figures(typed: Str, unit: Unit, figures: Figures) -> Bool {
  notated(typed.trim().bytes) is some(items) and figures.items == without_idle_zeros(items, unit)
}

spec fn could_be_between(figures: Figures, unit: Unit, least: Int, most: Int) -> Bool {
  any number: Int { least <= number <= most and figures.allow(unit, number) }
}

spec fn could_be_a_day(figures: Figures, ending: Ending?) -> Bool {
  any day in 1..=31 {
    figures.allow(:day, day) and if ending is some(letters) { letters.goes_with(day) } else { true }
  }
}

pub fn HeadingEntry.heading(self) -> Heading {
  claim if succeeds { @says(result) }
  claim every heading: Heading {
    if @says(heading) { succeeds and result == heading }
  }

  (day, ending) = @day_and_ending()
  Heading {
    weekdays: @weekdays,
    months: @months,
    day,
    ending,
    year: @year_figures(),
    places: @places,
    calendars: @calendars,
    year_starts: @year_starts,
  }
}

pub fn HeadingEntry.day_and_ending(self) -> (Figures, Ending?) {
  claim if succeeds {
    spells_day(@day.trim().bytes, result.0, result.1) and could_be_a_day(result.0, result.1)
  }

  claim every figures: Figures {
    every ending: Ending? {
      if spells_day(@day.trim().bytes, figures, ending) and could_be_a_day(figures, ending) {
        succeeds and result == (figures, ending)
      }
    }
  }

  (typed, ending) = cut_ending(@day)
  figures = figures_between(typed, :day, 1, 31)
    else fail Mistake { advice: "Give a day from 1 to 31, such as 9, 1? or 2[38]." }
  letters = ending else return (figures, none)
  for day in 1..=31 {
    if figures.allow(:day, day) and letters.goes_with(day) { return (figures, ending) }
  }

  fail Mistake { advice: "No day has those figures and that ending." }
}

pub fn HeadingEntry.year_figures(self) -> Figures {
  if @year.has('/') {
    fail Mistake {
      advice: "For a double year such as 1713/4, give 1714, tick only 1 January, and untick every place.",
    }
  }

  // The writer's year can be one more or one less than ours.
  figures_between(@year, :year, earliest_year - 1, latest_year + 1) else fail Mistake {
    advice: "Give a year from {earliest_year} to {latest_year}, with a ? for each lost figure, such as ??14.",
  }
}

// Returns none unless the figures could be some number from `least` to `most`.
fn figures_between(typed: Str, unit: Unit, least: Int, most: Int) -> Figures? {
  claim if result is some(figures) {
    says_figures(typed, unit, figures) and could_be_between(figures, unit, least, most)
  }

  claim every figures: Figures {
    if says_figures(typed, unit, figures) and could_be_between(figures, unit, least, most) {
      result == figures
    }
  }

  figures = try Figures.read(typed, unit)
  for number in least..=most {
    if figures.allow(unit, number) { return figures }
  }

  none
}

pub fn Entry.years(self) -> Years {
  (from, to) = (read_year(@from), read_year(@to))
  if from > to { fail Mistake { advice: "The first year is after the last." } }
  Years { from, to }
}

pub fn Entry.delay(self) -> Delay {
  (least, most) = (read_wait(@least), read_wait(@most))
  if least > most {
    fail Mistake { advice: "The shortest delay is more than the longest." }
  }

  Delay { least, most }
}

fn read_year(typed: Str) -> Year {
  if typed.trim().to_int() is some(number) and Year.of(number) is some(year) { return year }
  fail Mistake { advice: "Give a first and a last year, from {earliest_year} to {latest_year}." }
}

fn read_wait(typed: Str) -> Wait {
  if typed.trim().to_int() is some(number) and Wait.of(number) is some(wait) { return wait }
  fail Mistake { advice: "Give both delays in whole days, from 0 to {longest_delay}." }
}

// Fills in the form so that it reads as these clues.
pub fn Entry.fill(edit self, clues: Clues) {
  // Once an offer is taken, the form says just what was offered.
  claim every before: Clues {
    every clue: Clue {
      if (old self).says(before) and relaxes(before, clue, clues) { @says(clues) }
    }
  }

  // Setting a reply aside doesn't erase it.
  claim if clues.reply is none { (@reply, @least, @most) == old (@reply, @least, @most) }

  @letter = entry_for(clues.heading)
  (@from, @to) = ("{clues.years.from}", "{clues.years.to}")
  @has_reply = clues.reply is not none
  if clues.reply is some(reply) {
    @reply = entry_for(reply.heading)
    (@least, @most) = ("{reply.delay.least}", "{reply.delay.most}")
  }
}

fn entry_for(heading: Heading) -> HeadingEntry {
  claim if can_type_day(heading.day, heading.ending)
      and can_be_typed(heading.year, :year, 499, 2101) {
    result.says(heading)
  }

  HeadingEntry {
    weekdays: heading.weekdays,
    months: heading.months,
    day: heading.day.typed() + (heading.ending?.name else ""),
    year: heading.year.typed(),
    places: heading.places,
    calendars: heading.calendars,
    year_starts: heading.year_starts,
  }
}

spec fn can_type_day(figures: Figures, ending: Ending?) -> Bool {
  could_be_a_day(figures, ending) and (ending is none or figures.items.size > 0)
}

spec fn can_be_typed(figures: Figures, unit: Unit, least: Int, most: Int) -> Bool {
  figures.items == without_idle_zeros(figures.items, unit)
    and could_be_between(figures, unit, least, most)
}
