// A number that's partly legible, such as 17?4 or 1[37].

// A figure that's in doubt lists what it might be, and one that's clear lists only itself.
pub type Figure = smudged | one_of(List<Int>)

// With no figures at all, not even the number's length is known.
pub data Figures { places: List<Figure> = [] }

// Reads digits, a ? for each smudged one, and brackets round the readings of a doubtful one.
pub fn Figures.read(typed: Str) -> Figures? {
  var places = List<Figure>()
  var rest = typed.trim().bytes
  while rest.first() is some(byte) {
    rest = rest[1..]
    match byte {
      '?' => places.push(:smudged)
      '[' => {
        (readings, after) = rest.cut(']')
        places.push(try read_digits(readings))
        rest = try after
      }
      else => places.push(try read_digits([byte]))
    }
  }

  // A zero in front, as in 09, adds nothing.
  while places.size > 1 and places[0] == :one_of([0]) { _ = places.remove(0) }
  Figures { places }
}

fn read_digits(bytes: [u8]) -> Figure? {
  if bytes.is_empty() or not bytes.all(byte => byte.is_digit()) { return none }
  Figure.one_of(bytes.map(byte => Int(byte) - '0'))
}

pub fn Figures.typed(self) -> Text { @places.map(figure => figure.typed()).join("") }

fn Figure.typed(self) -> Text {
  :one_of(digits) = self else return "?"
  readings = digits.map(digit => "{digit}").join("")
  if digits.size == 1 { readings } else { "[{readings}]" }
}

pub fn Figures.is_blank(self) -> Bool { @places.is_empty() }

pub fn Figures.allow(self, number: Int) -> Bool {
  claim if number >= 1 {
    result == (@is_blank() or lines_up(@places, "{number}".bytes))
  }

  @is_blank() or spell(@places, number)
}

// Each digit has a figure that could be it. Any figures in front of those could be read as zeros.
spec fn lines_up(places: [Figure], written: [u8]) -> Bool {
  spare = places.size - written.size
  spare >= 0 and every i, figure in places {
    match figure {
      :smudged => i >= spare
      :one_of(digits) => digits.has(if i < spare { 0 } else { written[i - spare] - '0' })
    }
  }
}

// This runs for every day in the range, so it peels off digits and builds no text.
fn spell(places: [Figure], number: Int) -> Bool {
  claim if number >= 1 { result == lines_up(places, "{number}".bytes) }

  last = places.last() else return false
  if not last.allows(number % 10) { return false }
  front = places[..places.size - 1]
  if number >= 10 { return spell(front, number / 10) }
  front.all(figure => figure is :one_of(digits) and digits.has(0))
}

fn Figure.allows(self, digit: Int) -> Bool {
  match self {
    :smudged => true
    :one_of(digits) => digits.has(digit)
  }
}
