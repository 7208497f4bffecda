import ./day_clue { DayClue }
import ./helpers { legible }

fn days(figures: Str, ending: Ending) -> List<Int> {
  clue = DayClue { figures: legible(figures), ending }
  List.filled_by(31, i => i + 1).filter(day => clue.allows(day))
}

test "an ending keeps its own days, of those that the figures allow" {
  expect days("??", :st) == [1, 21, 31]
  expect days("??", :nd) == [2, 22]
  expect days("??", :rd) == [3, 23]
  expect days("??", :d) == [2, 3, 22, 23]
  expect days("[0123]?", :th) == List.filled_by(31, i => i + 1)
  expect days("2?", :d) == [22, 23]
  expect days("2[24]", :th) == [22, 24]
}

test "th goes with any legible day, which a smudge then doesn't lose" {
  day = each(1..=31)
  expect days("{day}", :th) == [day] and days(day.zero_pad(2), :th) == [day]
  expect days(each("{day / 10}?", "?{day % 10}", "??"), :th).has(day)
}
