import ./fixtures { after_change, after_halving, earned, paid_out }

test "the largest amount is exact, and a cent more is refused" {
  before = `{"Ann": "100%"}`
  after = `{"Ann": "1/3", "Bo": "2/3"}`
  expect after_change([earned("A", max_gross)], before, after)
    == "Ann 10000000000000000.00 > 3333333333333333.33, Bo 0.00 > 6666666666666666.67"
  expect after_change(
    [earned("A", max_gross), earned("A", -0.01)],
    before,
    after,
  ) fails :too_much_money
  expect after_change(
    [earned("A", Money.units(Int.min_value()))],
    before,
    after,
  ) fails :too_much_money
}

test "the limit counts every fraction of a cent" {
  expect after_halving(["9999999999999999.99999999999999999999", "-1e-20"])
    .starts_with("10000000000000000.00:")
  expect after_halving(["10000000000000000", "-1e-20"]) fails :too_much_money
}

test "listed payments count toward the limit" {
  owners = `{"Ann": "100%"}`
  huge = paid_out(0, `{"people": {"Ann": 90000000000000000, "Bo": -90000000000000000}}`)
  expect after_change([huge], owners, owners) fails :too_much_money
}
