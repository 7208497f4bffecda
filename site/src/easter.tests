import ./helpers { gregorian, julian }

test "Julian Easters are those of the record" {
  expect easter(:julian, 1066) == julian(16, :april, 1066)
  expect easter(:julian, 1546) == julian(25, :april, 1546)
  expect easter(:julian, 1573) == julian(22, :march, 1573)
  expect easter(:julian, 2024) == gregorian(5, :may, 2024)
}

test "Gregorian Easters are too, including the two exceptions to the moon's rule" {
  expect easter(:gregorian, 1722) == gregorian(5, :april, 1722)
  expect easter(:gregorian, 1818) == gregorian(22, :march, 1818)
  expect easter(:gregorian, 1943) == gregorian(25, :april, 1943)
  expect easter(:gregorian, 1954) == gregorian(18, :april, 1954)
  expect easter(:gregorian, 1981) == gregorian(19, :april, 1981)
}
