fn allowed(typed: Str, from: Int, to: Int) -> List<Int> {
  figures = Figures.read(typed) else panic("{typed} should read")
  List.filled_by(to - from + 1, i => from + i).filter(number => figures.allow(number))
}

test "a smudge stands for exactly one figure" {
  expect allowed("?9", 1, 31) == [19, 29]
  expect allowed("?", 1, 31) == [1, 2, 3, 4, 5, 6, 7, 8, 9]
  expect allowed("17?4", 100, 1730) == [1704, 1714, 1724]
}

test "brackets give the readings of one figure" {
  expect allowed("1[67][38]0", 1000, 2000) == [1630, 1680, 1730, 1780]
}

test "a first figure that's in doubt may be a zero" {
  expect allowed("[01]9", 1, 31) == [9, 19]
  expect allowed("[03]?", 1, 31) == [1, 2, 3, 4, 5, 6, 7, 8, 9, 30, 31]
  expect allowed("[01]?9", 1, 110) == [19, 29, 39, 49, 59, 69, 79, 89, 99, 109]
}

expect allowed(" ", 1, 31).size == 31
expect allowed(" 09 ", 1, 31) == [9]

test "anything else doesn't read" {
  expect Figures.read(each("9th", "1[2", "1[]", "1]", "[?]", "-1", "1 2", "é")) is none
}

test "figures are typed back in their shortest form" {
  expect Figures.read(" 0[1]?[38] ").map(figures => figures.typed()) == "1?[38]"
}
