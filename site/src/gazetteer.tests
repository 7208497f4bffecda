// The slow model's table of places. It's read from the owner's own words, and shares only types
// with the page, so that one slip can't change both.
import ./calendar { Calendar, Date, Month }
import ./place { Place }
import ./year_start { YearStart }

// These are in the order of Place.
const rows = """
  England | 2 September 1752 | 25 March, 1300–1751; 1 January, from 1600
  Scotland | 2 September 1752 | 25 March, 1300–1599; 1 January, from 1600
  France | 9 December 1582 | Easter, 1300–1566; 1 January, from 1564
  Spain | 4 October 1582 | 25 December, 1400–1599; 1 January, from 1500
  Florence | 4 October 1582 | 25 March, 1300–1749; 1 January, from 1750
  Venice | 4 October 1582 | 1 March, 1300–1797; 1 January, from 1520
  Protestant Germany | 18 February 1700 | 25 December, 1300–1599; 1 January, from 1500
  Russia | 31 January 1918 | 1 January, from 1700
  """

pub data Custom { start: YearStart, from: Int, to: Int? }
pub data Listing { name: Text, last_julian: Date, customs: List<Custom> }

const listings = rows.lines().map(read_row)

pub fn listing_of(place: Place) -> Listing { listings[Int(place)] }

// `date` is what `calendar` called the day.
pub fn was_used(place: Place, calendar: Calendar, start: YearStart, date: Date) -> Bool {
  listing = listings[Int(place)]
  is_in_use = if calendar == :julian {
    in_order(date) <= in_order(listing.last_julian)
  } else {
    in_order(date) >= in_order(first_gregorian(place))
  }

  is_in_use
    and (listing.customs.all(custom => date.year < custom.from)
      or listing.customs.any(custom => custom.start == start and custom.covers(date.year)))
}

// These are from the history books, and aren't worked out.
pub table first_gregorian(place: Place) -> Date {
  :england or :scotland          => Date { year: 1752, month: :september, day: 14 }
  :france                        => Date { year: 1582, month: :december, day: 20 }
  :spain or :florence or :venice => Date { year: 1582, month: :october, day: 15 }
  :germany                       => Date { year: 1700, month: :march, day: 1 }
  :russia                        => Date { year: 1918, month: :february, day: 14 }
}

fn Custom.covers(self, year: Int) -> Bool { @from <= year <= (@to else year) }

fn in_order(date: Date) -> (Int, Int, Int) { (date.year, Int(date.month), date.day) }

fn read_row(row: Str) -> Listing {
  cells = row.split_text(" | ").list()
  words = cells[1].words().list()
  month = Month.all.first_where(it => it.label == words[1]) else panic("{row} should have a month")
  Listing {
    name: cells[0],
    last_julian: Date { year: number(words[2]), month, day: number(words[0]) },
    customs: cells[2].split_text("; ").list().map(read_custom),
  }
}

fn read_custom(words: Str) -> Custom {
  (label, some(years)) = words.cut_text(", ") else panic("{words} should have years")
  start = YearStart.all.first_where(it => it.label == label) else panic("{label} should be a start")
  (from, to) = years.cut_text("–")
  Custom { start, from: number(from.strip_prefix("from ") else from), to: to.map(number) }
}

fn number(digits: Str) -> Int { digits.to_int() else panic("{digits} should be a number") }
