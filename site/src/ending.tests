import ./day_clue { DayClue }
import ./helpers { legible }

const month = List.filled_by(31, i => i + 1)

fn days(figures: Str, ending: Ending) -> List<Int> {
  clue = DayClue { figures: legible(figures), ending }
  month.filter(day => clue.allows(day))
}

test "an ending keeps its own days, of those that the figures allow" {
  expect days("??", :st) == [1, 21, 31]
  expect days("??", :nd) == [2, 22]
  expect days("??", :rd) == [3, 23]
  expect days("??", :d) == [2, 3, 22, 23]
  expect days("2?", :d) == [22, 23]
}

test "th rules out no day, whatever the figures" {
  expect days("??", :th) == month and days("[0123]?", :th) == month
  expect days("2[24]", :th) == [22, 24]
  for day in month {
    expect days("{day}", :th) == [day] and days(day.zero_pad(2), :th) == [day]
    expect days("{day / 10}?", :th) == month.filter(other => other / 10 == day / 10)
    expect days("?{day % 10}", :th) == month.filter(other => other % 10 == day % 10)
  }
}
