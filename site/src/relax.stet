// When nothing fits, finds each single clue that would let some date in if it were relaxed.
import ./calendar { Day }
import ./clues { Clues, Heading, earliest_year, fits, latest_year, longest_delay }
import ./figures { Figures }
import ./search { search }

pub type Part = weekday | day | month | year | calendar | year_start

pub type Clue =
  | letter(Part)
  | first_year
  | last_year
  | least_delay
  | most_delay
  | reply(Part)
  | whole_reply

const every_clue: List<Clue> = [
  :letter(:weekday), :letter(:day), :letter(:month), :letter(:year), :letter(:calendar),
  :letter(:year_start), :first_year, :last_year, :least_delay, :most_delay, :reply(:weekday),
  :reply(:day), :reply(:month), :reply(:year), :reply(:calendar), :reply(:year_start), :whole_reply,
]

// How many years or days a limit is moved by. The most takes any limit as far as it can go.
const full_stretch = max(latest_year - earliest_year, longest_delay)
type Stretch = Int where 0 <= it <= full_stretch

// `clues` has `clue` relaxed, and `days` is what would then fit.
pub data Remedy { clue: Clue, clues: Clues, days: List<Day> }

pub fn remedies(clues: Clues) -> List<Remedy> {
  // A clue is offered exactly when relaxing it would help.
  claim every clue: Clue {
    (any remedy in result { remedy.clue == clue }) == helps(clues, clue, full_stretch)
  }

  claim every remedy in result { keeps_its_word(remedy) and changes_one_clue(clues, remedy) }

  var found = List<Remedy>()
  for clue in every_clue {
    if remedy_for(clues, clue) is some(remedy) { found.push(remedy) }
  }

  found
}

spec fn helps(clues: Clues, clue: Clue, stretch: Stretch) -> Bool {
  any day: Day { fits(relaxed(clues, clue, stretch), day) }
}

// Whoever takes a remedy gets the dates that it promised, and never an empty list.
spec fn keeps_its_word(remedy: Remedy) -> Bool {
  remedy.days.size > 0 and every day: Day { remedy.days.has(day) == fits(remedy.clues, day) }
}

spec fn changes_one_clue(clues: Clues, remedy: Remedy) -> Bool {
  any stretch: Stretch {
    identical(remedy.clues, relaxed(clues, remedy.clue, stretch))
  }
}

fn remedy_for(clues: Clues, clue: Clue) -> Remedy? {
  claim (result is not none) == helps(clues, clue, full_stretch)
  claim if result is some(remedy) {
    remedy.clue == clue and keeps_its_word(remedy) and changes_one_clue(clues, remedy)
  }

  var best = try attempt(clues, clue, full_stretch)
  if clue is :letter(_) | :reply(_) | :whole_reply { return best }

  // A limit is moved no further than it has to be, which bisection finds.
  var too_little: Stretch = 0, enough: Stretch = full_stretch
  while enough - too_little > 1 {
    middle = (too_little + enough) / 2
    if attempt(clues, clue, middle) is some(remedy) {
      (best, enough) = (remedy, middle)
    } else {
      too_little = middle
    }
  }

  best
}

fn attempt(clues: Clues, clue: Clue, stretch: Stretch) -> Remedy? {
  claim (result is not none) == helps(clues, clue, stretch)
  claim if result is some(remedy) {
    remedy.clue == clue and keeps_its_word(remedy) and changes_one_clue(clues, remedy)
  }

  looser = relaxed(clues, clue, stretch)
  days = search(looser).days
  if days.is_empty() { return none }

  // The first day is the witness that this helps.
  prove days.has(days[0]) and fits(looser, days[0])
  Remedy { clue, clues: looser, days }
}

// A limit is moved outward by `stretch`, and any other clue is given up altogether.
fn relaxed(clues: Clues, clue: Clue, stretch: Stretch) -> Clues {
  var looser = copy clues
  match clue {
    :letter(part) => forget(edit looser.heading, part)
    :first_year => looser.years.from = max(clues.years.from - stretch, earliest_year)
    :last_year => looser.years.to = min(clues.years.to + stretch, latest_year)
    :least_delay => if edit looser.reply is some(reply) {
      reply.delay.least = max(reply.delay.least - stretch, 0)
    }
    :most_delay => if edit looser.reply is some(reply) {
      reply.delay.most = min(reply.delay.most + stretch, longest_delay)
    }
    :reply(part) => if edit looser.reply is some(reply) { forget(edit reply.heading, part) }
    :whole_reply => looser.reply = none
  }

  looser
}

fn forget(edit heading: Heading, part: Part) {
  match part {
    :weekday => heading.weekdays = []
    :day => heading.day = Figures {}
    :month => heading.months = []
    :year => heading.year = Figures {}
    :calendar => heading.calendars = []
    :year_start => heading.year_starts = []
  }
}

// Relaxing a clue never costs a date that fitted before.
pub proof fn loses_no_date(clues: Clues, clue: Clue, stretch: Stretch, day: Day) {
  require fits(clues, day)
  claim fits(relaxed(clues, clue, stretch), day)
}
