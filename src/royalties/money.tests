type Denominator = Int where 1 <= it <= 6

test "a dollar in thirds is still a dollar" {
  third = Fraction.of(100, 3)
  expect round_parts(1.00, [third, third, third]) == [0.33, 0.34, 0.33]
}

test "a whole cent is left alone, even where the running total crosses zero" {
  half = Fraction.of(-1, 2)
  expect round_parts(0, [half, Fraction.whole(1), half]) == [0, 0.01, -0.01]
}

test "each part moves by less than a cent" (ratios: List<(i16, Denominator)>, total: i16) {
  var parts = ratios.map(((top, bottom)) => Fraction.of(top, bottom))
  parts.push(Fraction.whole(total).minus(fraction.sum(parts)))

  for at, amount in round_parts(Money.units(total), parts) {
    expect amount.units == parts[at].round(:floor) or amount.units == parts[at].round(:ceiling)
  }
}
