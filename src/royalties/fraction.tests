type Denominator = Int where 1 <= it <= 60

expect Fraction.read("25%") == Fraction.of(1, 4)
expect Fraction.read("33.33%") == Fraction.of(3333, 10_000)
expect Fraction.read("2/6") == Fraction.of(1, 3)

expect Fraction.read(each("", "%", "1", "0.5", "1/0", "1/-2", "1/", ".-5%", "1.2.3%", "5 %"))
  is none

expect "{Fraction.of(1, 8)}" == "12.5%"
expect "{Fraction.whole(1)}" == "100%"
expect "{Fraction.of(2, 6)}" == "1/3"

test "three thirds are one whole, and three times 33.33% isn't" {
  third = Fraction.of(1, 3)
  nearly = Fraction.of(3333, 10_000)
  expect sum([third, third, third]).is_one()
  expect not sum([nearly, nearly, nearly]).is_one()
}

test "a share is from nothing to one whole" (n: i8, d: Denominator) {
  expect Fraction.of(n, d).is_share() == (0 <= n <= d)
}

test "a fraction reads back from its text" (n: Int, d: Denominator) {
  fraction = Fraction.of(n, d)
  expect Fraction.read("{fraction}") == fraction
}

test "arithmetic agrees with Ints" (a: i16, b: Denominator, c: i16, d: Denominator) {
  left = Fraction.of(a, b)
  right = Fraction.of(c, d)
  expect left.plus(right) == Fraction.of(a * d + c * b, b * d)
  expect left.minus(right) == Fraction.of(a * d - c * b, b * d)
  expect left.times(right) == Fraction.of(Int(a) * c, b * d)
  expect left.round(:floor) == Int(a).floor_div(b)
}

test "a long chain of shares loses nothing" {
  var part = Fraction.whole(1)
  for _ in 0..100 { part = part.times(Fraction.of(1, 7)) }
  for _ in 0..100 { part = part.times(Fraction.whole(7)) }
  expect part.is_one()
}

test "equal values have equal forms" (a: i8, b: Denominator, c: i8, d: Denominator) {
  expect Fraction.of(a, b).is_worth(Fraction.of(a * d, b * d))
  expect Fraction.of(a, b).is_worth(Fraction.of(c, d)) == (Fraction.of(a, b) == Fraction.of(c, d))
}
