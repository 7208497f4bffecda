import ./clues { Delay, Reply, Years }
import ./helpers { gregorian, julian, legible, legible_day, tuesday_letter }

fn offered(clues: Clues) -> List<(Clue, Int)> {
  offers(clues).map(offer => (offer.clue, offer.days.size))
}

fn offer(clues: Clues, clue: Clue) -> Offer {
  offers(clues).first_where(it => it.clue == clue) else panic("it should be offered")
}

test "only the clues that would help are offered" {
  // In 1713, Julian 9 February was a Monday. The 9th was a Tuesday only in June.
  var clues = tuesday_letter()
  clues.heading.year = legible("1713")
  clues.heading.calendars = [:julian]
  clues.heading.year_starts = [:january]
  expect search(clues).days == []
  expect offered(clues) == [
    (:letter(:weekday), 1), (:letter(:day), 4), (:letter(:month), 1), (:letter(:year), 4),
    (:letter(:year_start), 1),
  ]
  expect offer(clues, :letter(:year_start)).days == [julian(9, :february, 1714)]
}

test "the range is stretched just as far as the nearest date on each side" {
  clues = Clues { ..tuesday_letter(), years: Years { from: 1707, to: 1709 } }
  expect offer(clues, :first_year).clues.years == Years { from: 1706, to: 1709 }
  expect offer(clues, :last_year).clues.years == Years { from: 1707, to: 1712 }
}

test "the delay is stretched just as far as the nearest reply, and a reply can be set aside" {
  // Gregorian 5 March came 25 days after the letter of 1712, and 13 after that of 1714.
  heading = Heading { months: [:march], day: legible_day("5"), calendars: [:gregorian] }
  clues = Clues {
    ..tuesday_letter(),
    years: Years { from: 1710, to: 1715 },
    reply: Reply { heading, delay: Delay { least: 16, most: 20 } },
  }

  expect offer(clues, :least_delay).clues.reply?.delay == Delay { least: 13, most: 20 }
  expect offer(clues, :most_delay).clues.reply?.delay == Delay { least: 16, most: 25 }
  expect offer(clues, :whole_reply).days
    == [gregorian(9, :february, 1712), julian(9, :february, 1714)]
  expect offer(clues, :reply(:day)).clues.reply?.heading
    == Heading { ..heading, day: legible_day("") }
}

test "doubting the day drops its ending, and every other offer keeps it" {
  // Julian 22 and 23 March 1720 were a Tuesday and a Wednesday.
  heading = Heading {
    weekdays: [:monday],
    months: [:march],
    day: legible_day("2?d"),
    places: [:england],
  }

  clues = Clues { heading, years: Years { from: 1720, to: 1720 } }
  expect offers(clues).map(it => (it.clue, it.clues.heading.day.ending)) == [
    (:letter(:weekday), some(:d)), (:letter(:day), none), (:letter(:month), some(:d)),
    (:first_year, some(:d)), (:last_year, some(:d)),
  ]
}

test "nothing is offered when two clues are wrong" {
  heading = Heading { months: [:february], day: legible_day("30"), year: legible("1650") }
  expect offered(Clues { heading, years: Years { from: 1700, to: 1729 } }) == []
}

test "a range can be stretched from one end of the centuries to the other" {
  first = Heading { months: [:may], year: legible("500"), year_starts: [:january] }
  late = Clues { heading: first, years: Years { from: 2100, to: 2100 } }
  expect offer(late, :first_year).clues.years == Years { from: 500, to: 2100 }

  last = Heading { months: [:may], year: legible("2100"), year_starts: [:january] }
  early = Clues { heading: last, years: Years { from: 500, to: 500 } }
  expect offer(early, :last_year).clues.years == Years { from: 500, to: 2100 }
}
