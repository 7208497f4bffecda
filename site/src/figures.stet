// A number that's partly legible, such as 17?4 or 1[37].

// A figure that's in doubt lists what it might be, and one that's clear lists only itself.
pub type Figure = smudged | one_of(Digits)
pub type Digits = List<Digit> where it.size > 0
pub type Digit = Int where 0 <= it <= 9

// With no figures at all, not even the number's length is known.
pub data Figures { items: List<Figure> = [] }

// What a number counts. A writer might put 09 for a day, but nobody wrote 0998 for a year.
pub type Unit = day | year

// Reads digits, a ? for each smudged one, and brackets round the readings of a doubtful one.
pub fn Figures.read(typed: Str, unit: Unit) -> Figures? {
  claim (result is none) == (notated(typed.trim().bytes) is none)
  claim if result is some(figures) and notated(typed.trim().bytes) is some(all) {
    figures.items == without_idle_zeros(all, unit)
  }

  var items = List<Figure>()
  var rest = typed.trim().bytes
  while rest.first() is some(byte) {
    invariant (notated(typed.trim().bytes) is none) == (notated(rest) is none)
    invariant if notated(typed.trim().bytes) is some(all) and notated(rest) is some(more) {
      all == items + more
    }

    rest = rest[1..]
    match byte {
      '?' => items.push(:smudged)
      '[' => {
        (readings, after) = rest.cut(']')
        items.push(try read_digits(readings))
        rest = try after
      }
      else => items.push(try read_digits([byte]))
    }
  }

  // A zero in front of a year adds nothing. One in a day, as in 09, was on the paper, and is drawn.
  spec all = items
  while unit == :year and items.size > 1 and items[0] == :one_of([0]) {
    invariant without_idle_zeros(items, unit) == without_idle_zeros(all, unit)

    _ = items.remove(0)
  }

  Figures { items }
}

// The figures that some text stands for, or none if it isn't in the notation.
pub spec fn notated(text: [u8]) -> List<Figure>? {
  decreases text.size
  claim if result is not none {
    every byte in text { byte is '0'..='9' | '?' | '[' | ']' }
  }

  claim if result is not none and text.size > 0 { text[text.size - 1] != '[' }

  if text.size == 0 { return some([]) }
  if text[0] == '?' { return [Figure.smudged] + (try notated(text[1..])) }
  if text[0] != '[' { return [try any_of(text[..1])] + (try notated(text[1..])) }
  (inside, after) = text[1..].cut(']')
  [try any_of(inside)] + (try notated(try after))
}

spec fn any_of(text: [u8]) -> Figure? {
  if text.size > 0 and (every byte in text { '0' <= byte <= '9' }) {
    Figure.one_of(text.map(byte => Int(byte) - '0'))
  } else {
    none
  }
}

pub spec fn without_idle_zeros(items: [Figure], unit: Unit) -> [Figure] {
  claim unit == :day or result.size <= 1 or result[0] != :one_of([0])

  if unit == :year and items.size > 1 and items[0] == :one_of([0]) {
    without_idle_zeros(items[1..], unit)
  } else {
    items
  }
}

fn read_digits(bytes: [u8]) -> Figure? {
  claim result == any_of(bytes)

  if bytes.is_empty() or not bytes.all(byte => byte.is_digit()) { return none }
  Figure.one_of(bytes.map(byte => Int(byte) - '0'))
}

pub fn Figures.typed(self) -> Text {
  // What's put back in a field stands for the same figures.
  claim notated(result.trim().bytes) == some(@items)

  text = @items.map(figure => figure.typed()).join("")
  prove text.bytes == @items.flat_map(notation)
  proof reads_back(@items)
  text
}

spec fn notation(figure: Figure) -> List<u8> {
  :one_of(digits) = figure else return "?"
  readings = digits.map(digit => u8(digit + '0'))
  if digits.size == 1 { readings } else { "[" + readings + "]" }
}

proof fn reads_back(items: [Figure]) {
  require items.flat_map(notation).size <= Size.max_items()
  claim notated(items.flat_map(notation)) == some(items)
  claim every byte in items.flat_map(notation) { byte > ' ' }

  if items.size > 0 {
    reads_back(items[1..])
    prove items.flat_map(notation) == notation(items[0]) + items[1..].flat_map(notation)
    reads_one_back(items[0], items[1..].flat_map(notation))
  }
}

proof fn reads_one_back(figure: Figure, rest: [u8]) {
  require (notation(figure) + rest).size <= Size.max_items()
  claim if notated(rest) is some(more) { notated(notation(figure) + rest) == some([figure] + more) }
}

fn Figure.typed(self) -> Text {
  claim result.bytes == notation(self)

  :one_of(digits) = self else return "?"
  readings = digits.map(digit => "{digit}").join("")
  if digits.size == 1 { readings } else { "[{readings}]" }
}

pub fn Figures.is_blank(self) -> Bool { @items.is_empty() }

pub fn Figures.is_lone_smudge(self) -> Bool {
  // This is the one way to lose a day without having read any figure of it.
  claim result
    == ((every figure in @items { figure == :smudged })
      and any day in 1..=31 { not @allow(:day, day) })

  claim if result {
    every day in 1..=31 { @allow(:day, day) == (day <= 9) }
  }

  @items is [:smudged]
}

pub fn Figures.allow(self, unit: Unit, number: Int) -> Bool {
  claim if number >= 1 {
    result == (@items.size == 0 or lines_up(@items, unit, "{number}".bytes))
  }

  @is_blank() or spell(@items, unit, number)
}

// Each digit has a figure that could be it. Any figures in front of those could be read as zeros,
// which a smudge can be only in a day.
pub spec fn lines_up(items: [Figure], unit: Unit, written: [u8]) -> Bool {
  spare = items.size - written.size
  spare >= 0 and every i, figure in items {
    match figure {
      :smudged => i >= spare or unit == :day
      :one_of(digits) => digits.has(if i < spare { 0 } else { written[i - spare] - '0' })
    }
  }
}

// This runs for every day in the range, so it peels off digits and builds no text.
fn spell(items: [Figure], unit: Unit, number: Int) -> Bool {
  claim if number >= 1 { result == lines_up(items, unit, "{number}".bytes) }

  last = items.last() else return false
  if not last.allows(number % 10) { return false }
  front = items[..items.size - 1]
  if number >= 10 { return spell(front, unit, number / 10) }
  front.all(figure => figure.allows(0) and (unit == :day or figure != :smudged))
}

fn Figure.allows(self, digit: Int) -> Bool {
  match self {
    :smudged => true
    :one_of(digits) => digits.any(reading => reading == digit)
  }
}
