import ./fraction { Fraction }

const ann = Account.person("Ann")
const bo = Account.person("Bo")
const hook = Account.held("hook")

fn payday(month: Int, earned: Earnings) -> Payday {
  date = Date.of(2027, month, 1) else panic("that's a date")
  Payday { date, earned: Map.of_pairs([(ann, earned)]) }
}

fn opening(balances: [Money]) -> List<Balance> {
  accounts = [ann, bo, hook]
  List.filled_by(3, at => Balance { account: accounts[at], balance: balances[at] })
}

fn adjustments(plan: Plan) -> List<List<Money>> {
  plan.rounds.map(round => round.payouts.map(payout => payout.adjustment))
}

test "a debt is repaid over several paydays, and then withholding stops" {
  paydays = [payday(1, 100), payday(2, 0), payday(3, 100), payday(4, 100)]
  plan = settle(opening([-80, 60, 20]), Map(), paydays, Fraction.of(1, 2))
  expect adjustments(plan)
    == [[0, 0, 0], [-50, 37.50, 12.50], [0, 0, 0], [-30, 22.50, 7.50], [0, 0, 0]]
  expect plan.unsettled == opening([0, 0, 0])
}

test "held money is released first, and what the forecast can't cover is left unsettled" {
  released = Map.of_pairs([(hook, Earnings(20))])
  plan = settle(opening([-80, 100, -20]), released, [payday(1, 10)], Fraction.of(1, 2))
  expect plan.rounds[0].date is none
  expect adjustments(plan) == [[0, 20, -20], [-5, 5, 0]]
  expect plan.unsettled == opening([-75, 75, 0])
}
