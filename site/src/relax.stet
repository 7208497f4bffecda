// When nothing fits, finds each single clue that would let some date in if it were relaxed.
import ./calendar { Day }
import ./clues { Clues, Heading, Reply, earliest_year, fits, latest_year, longest_delay }
import ./day_clue { DayClue }
import ./figures { Figures }
import ./scan { ascends }
import ./search { search }

pub type Part = weekday | day | month | year | calendar | year_start | place

pub type Clue =
  | letter(Part)
  | first_year
  | last_year
  | least_delay
  | most_delay
  | reply(Part)
  | whole_reply

const every_clue: List<Clue> = [
  :letter(:weekday), :letter(:day), :letter(:month), :letter(:year), :letter(:calendar),
  :letter(:year_start), :letter(:place), :first_year, :last_year, :least_delay, :most_delay,
  :reply(:weekday), :reply(:day), :reply(:month), :reply(:year), :reply(:calendar),
  :reply(:year_start), :reply(:place), :whole_reply,
]

// How many years or days a limit is moved by. The most takes any limit as far as it can go.
const full_stretch = max(latest_year - earliest_year, longest_delay)
type Stretch = Int where 0 <= it <= full_stretch

// `clues` has `clue` relaxed, and `days` is what would then fit.
pub data Offer { clue: Clue, clues: Clues, days: List<Day> }

pub fn offers(clues: Clues) -> List<Offer> {
  // A clue is offered exactly when relaxing it would help.
  claim every clue: Clue {
    (any offer in result { offer.clue == clue }) == could_help(clues, clue)
  }

  claim every offer in result {
    keeps_its_word(offer) and relaxes(clues, offer.clue, offer.clues)
  }

  claim if not has_date(clues) {
    every offer in result { goes_no_further_than_needed(clues, offer) }
  }

  claim terminates
  claim never panics except ["deep recursion"]

  nothing_fits = search(clues).days.is_empty()
  var found = List<Offer>()
  for at, clue in every_clue {
    // The proof is found without this, but slowly.
    invariant every other: Clue {
      (any offer in found { offer.clue == other })
        == (every_clue[..at].has(other) and could_help(clues, other))
    }

    if offer_for(clues, clue, nothing_fits) is some(offer) { found.push(offer) }
  }

  found
}

// What it means to relax one clue: `looser` has that clue given up, or that limit moved outward,
// and every other as it was. The code is held to this, so it mustn't call `relaxed` or `forget`.
pub spec fn relaxes(clues: Clues, clue: Clue, looser: Clues) -> Bool {
  gives_up(clues.heading, if clue is :letter(part) { part } else { none }, looser.heading)
    and may_rise(clue == :first_year, looser.years.from, clues.years.from)
    and may_rise(clue == :last_year, clues.years.to, looser.years.to)
    and match (clues.reply, looser.reply) {
      (none, after) => after is none
      (some(_), none) => clue == :whole_reply
      (some(before), some(after)) => clue != :whole_reply and relaxes_reply(before, clue, after)
    }
}

spec fn relaxes_reply(reply: Reply, clue: Clue, looser: Reply) -> Bool {
  gives_up(reply.heading, if clue is :reply(part) { part } else { none }, looser.heading)
    and may_rise(clue == :least_delay, looser.delay.least, reply.delay.least)
    and may_rise(clue == :most_delay, reply.delay.most, looser.delay.most)
}

spec fn gives_up(heading: Heading, part: Part?, looser: Heading) -> Bool {
  looser.weekdays == (if part == :weekday { [] } else { heading.weekdays })
    and looser.months == (if part == :month { [] } else { heading.months })
    and looser.day.figures.items == (if part == :day { [] } else { heading.day.figures.items })
    and looser.day.ending == (if part == :day { none } else { heading.day.ending })
    and looser.year.items == (if part == :year { [] } else { heading.year.items })
    and looser.places == (if part == :place { [] } else { heading.places })
    and looser.calendars == (if part == :calendar { [] } else { heading.calendars })
    and looser.year_starts == (if part == :year_start { [] } else { heading.year_starts })
}

spec fn may_rise(is_relaxed: Bool, low: Int, high: Int) -> Bool {
  if is_relaxed { low <= high } else { low == high }
}

spec fn has_date(clues: Clues) -> Bool {
  any day: Day { fits(clues, day) }
}

spec fn could_help(clues: Clues, clue: Clue) -> Bool {
  opaque

  any looser: Clues { relaxes(clues, clue, looser) and has_date(looser) }
}

// Whoever takes an offer gets the dates that it promised, and never an empty list.
spec fn keeps_its_word(offer: Offer) -> Bool {
  offer.days.size > 0
    and ascends(offer.days)
    and every day: Day { offer.days.has(day) == fits(offer.clues, day) }
}

// Any other way of relaxing the same clue that lets a date in goes at least as far.
spec fn goes_no_further_than_needed(clues: Clues, offer: Offer) -> Bool {
  every other: Clues {
    if relaxes(clues, offer.clue, other) and has_date(other) {
      relaxes(offer.clues, offer.clue, other)
    }
  }
}

fn offer_for(clues: Clues, clue: Clue, nothing_fits: Bool) -> Offer? {
  proved require if nothing_fits { not has_date(clues) }
  claim (result is not none) == could_help(clues, clue)
  claim if result is some(offer) {
    offer.clue == clue and keeps_its_word(offer) and relaxes(clues, clue, offer.clues)
  }

  claim if result is some(offer) and not has_date(clues) {
    goes_no_further_than_needed(clues, offer)
  }

  // If any way of relaxing the clue helps, the furthest does.
  prove every other: Clues {
    if relaxes(clues, clue, other) and has_date(other) {
      has_date(relaxed(clues, clue, full_stretch))
    }
  } by {
    keeps_a_date(other, clue, relaxed(clues, clue, full_stretch))
  }

  // A clue that was never given can't be to blame, so it costs no search.
  if nothing_fits and relaxed(clues, clue, full_stretch) == clues { return none }

  var best = try attempt(clues, clue, full_stretch)
  if clue is :letter(_) | :reply(_) | :whole_reply { return best }

  // A limit is moved no further than it has to be, which bisection finds.
  var too_little: Stretch = 0, enough: Stretch = full_stretch
  while enough - too_little > 1 {
    invariant best.clue == clue and keeps_its_word(best)
    invariant identical(best.clues, relaxed(clues, clue, enough))
    invariant has_date(clues) or not has_date(relaxed(clues, clue, too_little))

    middle = (too_little + enough) / 2
    if attempt(clues, clue, middle) is some(offer) {
      (best, enough) = (offer, middle)
    } else {
      too_little = middle
    }
  }

  // If a nearer limit helped, so would the one that was too little.
  prove every other: Clues {
    if relaxes(clues, clue, other) and has_date(other) and not relaxes(best.clues, clue, other) {
      has_date(relaxed(clues, clue, too_little))
    }
  } by {
    keeps_a_date(other, clue, relaxed(clues, clue, too_little))
  }

  best
}

fn attempt(clues: Clues, clue: Clue, stretch: Stretch) -> Offer? {
  claim (result is not none) == has_date(relaxed(clues, clue, stretch))
  claim if result is some(offer) {
    offer.clue == clue
      and keeps_its_word(offer)
      and identical(offer.clues, relaxed(clues, clue, stretch))
  }

  looser = relaxed(clues, clue, stretch)
  days = search(looser).days
  if days.is_empty() { return none }

  // The first day is the witness that this helps.
  prove days.has(days[0]) and fits(looser, days[0])
  Offer { clue, clues: looser, days }
}

// A limit is moved outward by `stretch`, and any other clue is given up altogether.
fn relaxed(clues: Clues, clue: Clue, stretch: Stretch) -> Clues {
  claim relaxes(clues, clue, result)

  var looser = copy clues
  match clue {
    :letter(part) => forget(edit looser.heading, part)
    :first_year => looser.years.from = max(clues.years.from - stretch, earliest_year)
    :last_year => looser.years.to = min(clues.years.to + stretch, latest_year)
    :least_delay => if edit looser.reply is some(reply) {
      reply.delay.least = max(reply.delay.least - stretch, 0)
    }
    :most_delay => if edit looser.reply is some(reply) {
      reply.delay.most = min(reply.delay.most + stretch, longest_delay)
    }
    :reply(part) => if edit looser.reply is some(reply) { forget(edit reply.heading, part) }
    :whole_reply => looser.reply = none
  }

  looser
}

fn forget(edit heading: Heading, part: Part) {
  match part {
    :weekday => heading.weekdays = []
    :day => heading.day = DayClue {}
    :month => heading.months = []
    :year => heading.year = Figures {}
    :calendar => heading.calendars = []
    :year_start => heading.year_starts = []
    :place => heading.places = []
  }
}

// Relaxing a clue never costs a date that fitted before.
pub proof fn loses_no_date(clues: Clues, clue: Clue, looser: Clues, day: Day) {
  require relaxes(clues, clue, looser) and fits(clues, day)
  claim fits(looser, day)
}

proof fn keeps_a_date(clues: Clues, clue: Clue, looser: Clues) {
  require relaxes(clues, clue, looser) and has_date(clues)
  claim has_date(looser)

  prove every day: Day {
    if fits(clues, day) { fits(looser, day) }
  } by {
    loses_no_date(clues, clue, looser, day)
  }
}
