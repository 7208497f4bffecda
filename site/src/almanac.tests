// A slow model of the whole calculation: an almanac that's written out a day at a time, and read
// leaf by leaf. It shares only types with the page, so that one slip can't change both.
import ./calendar { Calendar, Date, Day, Month, Weekday }
import ./entry { Entry, HeadingEntry }
import ./gazetteer { was_used }
import ./place { Place }
import ./year_start { YearStart }

// These came from Python's dateutil. Each line has a year, and then the day and month of Easter for
// it and those after it. They run to 2105, the last year in which a reply could be written.
pub const julian_easters: Str = embed "golden/julian_easters.txt"
pub const gregorian_easters: Str = embed "golden/gregorian_easters.txt"

// `written` has the year that a writer would have put, for each YearStart in order.
pub data Leaf { day: Day, weekday: Weekday, calendar: Calendar, date: Date, written: List<Int> }

// Gives both calendars' leaves for these years, in the order of their days.
pub fn almanacs(from: Int, to: Int) -> List<Leaf> {
  (almanac(:julian, from, to) + almanac(:gregorian, from, to)).sorted_by(leaf => leaf.day)
}

// Gregorian 1699 began on Thursday, day 2,341,608, and Julian 1699 ten days later.
fn almanac(calendar: Calendar, from: Int, to: Int) -> List<Leaf> {
  var count = if calendar == :julian { 10 } else { 0 }
  for year in from..1699 { count -= month_lengths(calendar, year).sum() }
  for year in 1699..from { count += month_lengths(calendar, year).sum() }

  var written = YearStart.all.map(start => if start is :christmas | :september | :pisan {
    from
  } else {
    from - 1
  })

  var leaves = List<Leaf>()
  for year in from..=to {
    new_years = YearStart.all.map(start => new_years_day(start, calendar, year))
    for i, length in month_lengths(calendar, year) {
      for day in 1..=length {
        today = "{day}/{i + 1}"
        for at, new_year in new_years {
          if new_year == today { written[at] += 1 }
        }

        if calendar == :julian or (year, i + 1, day) >= (1582, 10, 15) {
          weekday = Weekday.all[(3 + count).floor_mod(7)]
          date = Date { year, month: Month.all[i], day }
          leaves.push(Leaf { day: 2_341_608 + count, weekday, calendar, date, written })
        }

        count += 1
      }
    }
  }

  leaves
}

fn month_lengths(calendar: Calendar, year: Int) -> List<Int> {
  is_skipped = calendar == :gregorian and year is 1700 | 1800 | 1900 | 2100
  february = if year % 4 == 0 and not is_skipped { 29 } else { 28 }
  [31, february, 31, 30, 31, 30, 31, 31, 30, 31, 30, 31]
}

fn new_years_day(start: YearStart, calendar: Calendar, year: Int) -> Text {
  match start {
    :january => "1/1"
    :march => "1/3"
    :lady_day | :pisan => "25/3"
    :september => "1/9"
    :christmas => "25/12"

    // The record lacks 499 and Gregorian 1582, whose springs no case reaches.
    :easter => recorded_easter(calendar, year) else "15/4"
  }
}

pub fn recorded_easter(calendar: Calendar, year: Int) -> Text? {
  record = if calendar == :julian { julian_easters } else { gregorian_easters }
  for line in record.lines() {
    words = line.words().list()
    first = try words[0].to_int()
    if first <= year < first + words.size - 1 { return "{words[year - first + 1]}" }
  }

  none
}

// A case has two years of letters. These take in the ends of the centuries that the page covers,
// the reform, a year in which the calendars drew apart, and England's change.
pub table Era | from: Int {
  earliest    | 500
  reform      | 1582
  parting     | 1699
  new_style   | 1751
  latest      | 2099
}

// A reply may be dated in the year after those, or in the other calendar's year before.
const almanacs_by_era = Era.all.map(era => almanacs(era.from - 1, era.from + 2))

pub table Scrawl | typed: Str    | days: [Int] {
  lost           | ""            | []
  single         | "?"           | [1, 2, 3, 4, 5, 6, 7, 8, 9]
  ends_in_five   | "?5"          | [5, 15, 25]
  ends_in_zero   | "?0"          | [10, 20, 30]
  two_figures    | "??"          | []
  twenties       | "2[459]"      | [24, 25, 29]
  first_or_last  | "[03]1"       | [1, 31]
  any_st         | "??st"        | [1, 21, 31]
  any_nd         | "??ND"        | [2, 22]
  any_rd         | "?3rd"        | [3, 23]
  any_d          | "??d"         | [2, 3, 22, 23]
  doubtful_th    | "[123][12]th" | [11, 12, 21, 22, 31]
  legible_th     | "22th"        | [22]
  smudged_th     | "?2th"        | [2, 12, 22]
}

// A written year is counted from the first of its era.
pub type YearOffset = Int where -1 <= it <= 2
pub type ShortWait = Int where 0 <= it <= 90

pub data Dating {
  weekdays: List<Weekday>,
  months: List<Month>,
  day: Scrawl,
  year: YearOffset?,
  places: List<Place>,
  calendars: List<Calendar>,
  year_starts: List<YearStart>,
}

pub data Case { era: Era, letter: Dating, reply: Dating?, least: ShortWait, slack: ShortWait }

// A leaf that fits the letter, with each year that could be on it and each day of a reply.
pub data Finding { leaf: Leaf, years: List<(YearStart, Int)>, replies: List<Day> }

pub fn Case.entry(self) -> Entry {
  Entry {
    letter: @letter.entry(@era),
    from: "{@era.from}",
    to: "{@era.from + 1}",
    has_reply: @reply is not none,
    reply: @reply.map(reply => reply.entry(@era)) else HeadingEntry {},
    least: "{@least}",
    most: "{@least + @slack}",
  }
}

pub fn Case.without_places(self) -> Case {
  Case {
    ..self,
    letter: Dating { ..@letter, places: [] },
    reply: @reply.map(reply => Dating { ..reply, places: [] }),
  }
}

pub fn Case.findings(self) -> List<Finding> {
  leaves = almanacs_by_era[Int(@era)]
  answered = Set.of(
    leaves
      .filter(leaf => @reply is some(reply) and reply.years_on(leaf, @era).size > 0)
      .map(leaf => Int(leaf.day))
  )
  var found = List<Finding>()
  for leaf in leaves {
    years = @letter.years_on(leaf, @era)
    if years.is_empty() or not (@era.from <= leaf.date.year <= @era.from + 1) { continue }
    replies =
      List.filled_by(@slack + 1, i => Day(leaf.day + @least + i)).filter(day => answered.has(day))
    if @reply is none or replies.size > 0 { found.push(Finding { leaf, years, replies }) }
  }

  found
}

fn Dating.entry(self, era: Era) -> HeadingEntry {
  HeadingEntry {
    weekdays: @weekdays,
    months: @months,
    day: @day.typed,
    year: @year.map(offset => "{era.from + offset}") else "",
    places: @places,
    calendars: @calendars,
    year_starts: @year_starts,
  }
}

// There are none if the leaf doesn't fit.
fn Dating.years_on(self, leaf: Leaf, era: Era) -> List<(YearStart, Int)> {
  if not may_be(@weekdays, leaf.weekday) or not may_be(@months, leaf.date.month) { return [] }
  if not may_be(@day.days, leaf.date.day) or not may_be(@calendars, leaf.calendar) { return [] }
  YearStart.all
    .filter(start => may_be(@year_starts, start))
    .filter(
      start => @places.is_empty()
        or @places.any(place => was_used(place, leaf.calendar, start, leaf.date))
    )
    .map(start => (start, leaf.written[Int(start)]))
    .filter(((_, year)) => if @year is some(offset) { year == era.from + offset } else { true })
}

fn may_be<T: Equal>(ticked: [T], value: T) -> Bool { ticked.is_empty() or ticked.has(value) }
