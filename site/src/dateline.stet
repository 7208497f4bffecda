// A heading as it looks on the paper, with its smudges filled in from one reading.
import ./calendar { Day, weekday_of }
import ./clues { Heading }
import ./day_clue { DayClue }
import ./figures { Figures }
import ./reading { Reading }

// A smudge holds what's thought to be under it.
pub type Stroke = clear(Text) | smudge(Text) | raised(Text)
pub data Guess { day: Day, reading: Reading }

// Gives the weekday, the month, the day and the year, each as a list of strokes.
pub fn dateline(heading: Heading, guess: Guess?) -> List<List<Stroke>> {
  weekday = word(heading.weekdays.map(it => it.label), guess.map(it => weekday_of(it.day).label))
  month = word(heading.months.map(it => it.label), guess.map(it => it.reading.date.month.label))
  day = day_of_month(heading.day, guess.map(it => it.reading.date.day))
  year = number(heading.year, guess.map(it => it.reading.years[0].number))
  [[weekday, :clear(",")], [month], day + [Stroke.clear(",")], year]
}

fn word(possible: [Str], guess: Str?) -> Stroke {
  if possible is [only] { :clear(only) } else { :smudge(guess else "???") }
}

fn day_of_month(clue: DayClue, guess: Int?) -> List<Stroke> {
  var strokes = number(clue.figures, guess)
  if clue.ending is some(ending) { strokes.push(:raised(ending.name)) }
  strokes
}

fn number(figures: Figures, guess: Int?) -> List<Stroke> {
  width = figures.items.size
  guessed = if guess is some(value) { value.zero_pad(width) } else { "?".repeat(max(width, 2)) }
  if figures.is_blank() { return [:smudge(guessed)] }

  List.filled_by(width, i => match figures.items[i] {
    :one_of([digit]) => Stroke.clear("{digit}")
    else => Stroke.smudge("{Char(guessed[i])}")
  })
}
