fn allowed(unit: Unit, typed: Str, from: Int, to: Int) -> List<Int> {
  figures = Figures.read(typed, unit) else panic("{typed} should read")
  List.filled_by(to - from + 1, i => from + i).filter(number => figures.allow(unit, number))
}

test "a smudge stands for exactly one figure" {
  expect allowed(:day, "1?", 1, 31) == [10, 11, 12, 13, 14, 15, 16, 17, 18, 19]
  expect allowed(:day, "?", 1, 31) == [1, 2, 3, 4, 5, 6, 7, 8, 9]
  expect allowed(:year, "17?4", 100, 1730) == [1704, 1714, 1724]
}

test "a smudge in front may be a zero in a day, but not in a year" {
  expect allowed(:day, "?9", 1, 31) == [9, 19, 29]
  expect allowed(:day, "?0", 1, 31) == [10, 20, 30]
  expect allowed(:day, each("??", "???"), 1, 31).size == 31
  expect allowed(:year, "?998", 499, 2101) == [1998]
}

test "brackets give the readings of one figure" {
  expect allowed(:year, "1[67][38]0", 1000, 2000) == [1630, 1680, 1730, 1780]
}

test "a first figure that's in doubt may be a zero" {
  expect allowed(:day, "[01]9", 1, 31) == [9, 19]
  expect allowed(:day, "[03]?", 1, 31) == [1, 2, 3, 4, 5, 6, 7, 8, 9, 30, 31]
  expect allowed(:year, "[01]?9", 1, 110) == [19, 29, 39, 49, 59, 69, 79, 89, 99, 109]
}

expect allowed(:day, " ", 1, 31).size == 31
expect allowed(:day, " 09 ", 1, 31) == [9]

test "text that isn't digits, smudges and brackets doesn't read as figures" {
  expect Figures.read(each("9th", "1[2", "1[]", "1]", "[?]", "-1", "1 2", "é"), each(Unit.all))
    is none
}

test "figures are typed back in their shortest form, but a day keeps its zero" {
  expect Figures.read(" 0[1]?[38] ", :year).map(figures => figures.typed()) == "1?[38]"
  expect Figures.read(" 0[1] ", :day).map(figures => figures.typed()) == "01"
}
