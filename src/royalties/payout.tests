import ./fraction { Fraction }
import ./terms { Name }

fn person(name: Name, balance: Money, earned: Earnings) -> Position {
  Position { account: :person(name), balance, earned }
}

fn adjustments(positions: [Position], percent: Int, sharing: Sharing = :alike) -> List<Money> {
  pay_out(positions, Fraction.of(percent, 100), sharing).map(payout => payout.adjustment)
}

test "a repayment is shared in proportion to what's owed, and a bystander is paid in full" {
  payouts = pay_out(
    [person("Ann", -90, 60), person("Bo", 60, 20), person("Cy", 30, 0), person("Di", 0, 5)],
    Fraction.of(1, 2),
    :alike,
  )
  expect payouts.map(payout => payout.payable()) == [30, 40, 10, 5]
  expect payouts.map(payout => payout.balance) == [-60, 40, 20, 0]
}

test "the rate is rounded in the earner's favor, and stops at the debt" {
  expect adjustments([person("Ann", -9, 0.99), person("Bo", 9, 0)], 50) == [-0.49, 0.49]
  expect adjustments([person("Ann", -9, 500), person("Bo", 9, 0)], 50) == [-9, 9]
  expect adjustments([person("Ann", -9, 5), person("Bo", 9, 0)], 100) == [-5, 5]
  expect adjustments([person("Ann", -9, 5), person("Bo", 9, 0)], 0) == [0, 0]
}

test "held money is released whatever the rate, but only what the fund has" {
  fund = Position { account: :held("hook"), balance: -7, earned: 7 }
  expect adjustments([Position { ..fund, earned: 3 }, person("Bo", 7, 0)], 0) == [-3, 3]
  expect adjustments([fund, person("Bo", 7, 0)], 0) == [-7, 7]
}

test "a tie for the last cent goes to the earlier account" {
  expect adjustments([person("Ann", -2, 0.01), person("Bo", 1, 0), person("Cy", 1, 0)], 100)
    == [-0.01, 0.01, 0]
}

// Two people and a fund are each owed 1.00.
fn release(freed: Earnings) -> List<Money> {
  chorus = Position { account: :held("chorus"), balance: 1, earned: 0 }
  hook = Position { account: :held("hook"), balance: -3, earned: freed }
  adjustments([person("Bo", 1, 0), person("Cy", 1, 0), chorus, hook], 50, :funds_first)
}

test "with the funds first, a person only gets the cent after the one that fills them" {
  expect release(0.99) == [0, 0, 0.99, -0.99]
  expect release(1.00) == [0, 0, 1.00, -1.00]
  expect release(1.01) == [0.01, 0, 1.00, -1.01]
}

test "there may be nothing to settle" {
  expect adjustments([], 50) == []
  expect adjustments([person("Ann", 0, 5)], 50) == [0]
}
