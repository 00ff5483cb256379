// Settles balances over the paydays to come.
import time { Date }
import ./fraction { Share }
import ./money { Money }
import ./ownership { Account }
import ./payout {
  Earnings, Payout, Position, Sharing, is_part_of, is_shared, pay_out, respects_rate,
}

// What each account is expected to earn on one day.
pub data Payday { date: Date, earned: Map<Account, Earnings> }

// Every round of a plan lists the same accounts in the same order.
pub data Round {
  date: Date?,  // This is none for the first round, which releases held money straight away.
  payouts: List<Payout>,
}

// The payouts of the accounts that earn, repay or receive something in this round.
pub fn Round.active_payouts(self) -> List<Payout> {
  @payouts.filter(payout => payout.earned != 0 or payout.adjustment != 0)
}

pub data Plan {
  rounds: List<Round>,
  unsettled: List<Balance>,  // every account, as it stands when the forecast runs out
}

pub fn Plan.open_balances(self) -> List<Balance> { @unsettled.filter(each => each.balance != 0) }

pub data Balance { account: Account, balance: Money }

// Whether a round only moves money from account to account, takes no more than the rate, and shares
// that in proportion, with the funds first in the release.
pub spec fn is_fair(round: Round, accounts: [Balance], rate: Share) -> Bool {
  round.payouts.size == accounts.size
    and round.payouts.sum(payout => payout.adjustment.units) == 0
    and is_shared(round.payouts, if round.date is none { :funds_first } else { :alike })
    and every at, payout in round.payouts {
      payout.account == accounts[at].account and respects_rate(payout, rate)
    }
}

pub spec fn has_accounts(round: Round, accounts: [Balance]) -> Bool {
  round.payouts.map(payout => payout.account) == accounts.map(each => each.account)
}

pub spec fn lists_all(accounts: [Balance], earned: Map<Account, Earnings>) -> Bool {
  every account, _ in earned {
    any each in accounts { each.account == account }
  }
}

pub spec fn uses_earnings(round: Round, date: Date?, earned: Map<Account, Earnings>) -> Bool {
  round.date == date
    and every payout in round.payouts { payout.earned == (earned.get(payout.account) else 0) }
}

// All that the rounds add to one account's pay, in cents.
pub spec fn adjusted(rounds: [Round], at: Int) -> Int {
  rounds.sum(round => round.payouts.get(at)?.adjustment.units else 0)
}

// Whether each account has only moved toward 0 from its opening balance, by what the rounds say.
pub spec fn is_accounted_for(opening: [Balance], rounds: [Round], closing: [Balance]) -> Bool {
  closing.size == opening.size and every at, start in opening {
    closing[at].account == start.account
      and closing[at].balance.units == start.balance.units - adjusted(rounds, at)
      and is_part_of(closing[at].balance.units, start.balance.units)
      and every round in rounds {
        is_part_of(round.payouts.get(at)?.adjustment.units else 0, start.balance.units)
      }
  }
}

// Whether the balances in each round are the opening ones, less all that has been moved so far.
pub spec fn shows_balances(opening: [Balance], rounds: [Round]) -> Bool {
  every number, round in rounds {
    every at, start in opening {
      round.payouts.get(at) is some(payout)
        and payout.balance.units == start.balance.units - adjusted(rounds[..=number], at)
    }
  }
}

// `opening` has to list everyone who earns on the paydays, and its balances have to sum to zero.
// `released` is the money that held funds can hand over now, which is their earnings in the first
// round.
pub fn settle(
  opening: [Balance],
  released: Map<Account, Earnings>,
  paydays: [Payday],
  rate: Share,
) -> Plan {
  require opening.sum(each => each.balance) == 0
  proved require every payday in paydays { lists_all(opening, payday.earned) }
  claim result.rounds.size == paydays.size + 1
  claim every round in result.rounds { is_fair(round, opening, rate) }
  claim is_accounted_for(opening, result.rounds, result.unsettled)
  claim shows_balances(opening, result.rounds)
  claim uses_earnings(result.rounds[0], none, released)
  claim every at, payday in paydays {
    uses_earnings(result.rounds[at + 1], payday.date, payday.earned)
  }

  var plan = Plan { rounds: [], unsettled: copy opening }
  plan.add_round(none, released, rate)
  for done, payday in paydays {
    invariant plan.rounds.size == done + 1

    // Each round is fair by itself, and `pay_out` only ever moves a balance toward 0.
    invariant every round in plan.rounds { is_fair(round, opening, rate) }
    invariant is_accounted_for(opening, plan.rounds, plan.unsettled)
    invariant shows_balances(opening, plan.rounds)
    invariant every at in 0..done {
      uses_earnings(plan.rounds[at + 1], paydays[at].date, paydays[at].earned)
    }

    plan.add_round(payday.date, payday.earned, rate)
  }

  plan
}

fn Plan.add_round(edit self, date: Date?, earned: Map<Account, Earnings>, rate: Share) {
  positions = @unsettled.map(each => {
    Position {
      account: each.account,
      balance: each.balance,
      earned: earned.get(each.account) else 0,
    }
  })

  // Released money may still be disputed under another name, and is hard to get back from a person.
  sharing: Sharing = if date is none { :funds_first } else { :alike }
  payouts = pay_out(positions, rate, sharing)
  @unsettled = payouts.map(payout => Balance { account: payout.account, balance: payout.balance })
  @rounds.push(Round { date, payouts })
}
