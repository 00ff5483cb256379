// One round of settling: takes what it may from the overpaid, and shares it among the underpaid.
import big { Integer }
import ./fraction { Share }
import ./money { Money }
import ./ownership { Account }

pub type Earnings = Money where it >= 0, "can't be negative"

// An account as a round begins. A positive balance is owed to it, and a negative one is owed by it.
pub data Position { account: Account, balance: Money, earned: Earnings }

pub data Payout {
  account: Account,
  earned: Earnings,
  adjustment: Money,  // This is negative for a repayment, and positive for a catch-up payment.
  balance: Money,     // what's left to settle afterward
}

// How a round's repayments are shared among those who are owed.
pub type Sharing = alike | funds_first

// The accounts that share one amount, in proportion to what each is owed.
type Group = everyone | funds | people

fn Group.has(self, account: Account) -> Bool {
  match self {
    :everyone => true
    :funds => account is :held(_)
    :people => account is :person(_)
  }
}

// What the account is paid in this round.
pub fn Payout.payable(self) -> Money { @earned + @adjustment }

// Whether `cents` is no more than `rate` of the earnings.
pub spec fn is_within_rate(cents: Int, earned: Money, rate: Share) -> Bool {
  cents * rate.denominator.value() <= earned.units * rate.numerator.value()
}

// Whether `part` is from 0 to `whole`, on whichever side of 0 that is.
pub spec fn is_part_of(part: Int, whole: Int) -> Bool { min(whole, 0) <= part <= max(whole, 0) }

// No person gives up more than the rate, and no fund more than it has. Only those limits ever keep
// a debt open.
pub spec fn respects_rate(payout: Payout, rate: Share) -> Bool {
  taken = -payout.adjustment.units
  if payout.account is :held(_) {
    return taken <= payout.earned.units and (payout.balance >= 0 or taken == payout.earned.units)
  }

  is_within_rate(taken, payout.earned, rate)
    and (payout.balance >= 0 or not is_within_rate(taken + 1, payout.earned, rate))
}

// The cents that the account was owed as the round began, or 0 if it's outside the group.
spec fn Payout.was_owed(self, group: Group) -> Int {
  if group.has(@account) { max(@balance.units + @adjustment.units, 0) } else { 0 }
}

// Whether the group shares `cents` in proportion to what's owed, to within a cent.
spec fn is_in_proportion(payouts: [Payout], group: Group, cents: Int) -> Bool {
  owed = payouts.sum(payout => payout.was_owed(group))
  every payout in payouts {
    if payout.was_owed(group) > 0 {
      -owed < payout.adjustment.units * owed - cents * payout.was_owed(group) < owed
    }
  }
}

// Whether all that's repaid is shared in that way.
pub spec fn is_shared(payouts: [Payout], sharing: Sharing) -> Bool {
  repaid = payouts.sum(payout => max(-payout.adjustment.units, 0))
  if sharing == :alike { return is_in_proportion(payouts, :everyone, repaid) }

  for_funds = min(repaid, payouts.sum(payout => payout.was_owed(:funds)))
  is_in_proportion(payouts, :funds, for_funds)
    and is_in_proportion(payouts, :people, repaid - for_funds)
}

pub fn pay_out(positions: [Position], rate: Share, sharing: Sharing) -> List<Payout> {
  require positions.sum(position => position.balance) == 0
  claim result.size == positions.size
  claim result.sum(payout => payout.adjustment) == 0
  claim result.sum(payout => payout.balance) == 0
  claim is_shared(result, sharing)
  claim every payout in result { payout.earned + payout.adjustment >= 0 }
  claim every at, payout in result {
    payout.account == positions[at].account
      and payout.earned == positions[at].earned
      and payout.balance == positions[at].balance - payout.adjustment
      and is_part_of(payout.adjustment.units, positions[at].balance.units)
      and respects_rate(payout, rate)
  }

  repayments = positions.map(position => repayment(position, rate))
  proof repayments_are_owed(positions, repayments, owed_to(:everyone, positions))
  catch_ups = match sharing {
    :alike => share_out(repayments.sum(), owed_to(:everyone, positions))
    :funds_first => share_out_funds_first(repayments.sum(), positions)
  }

  var payouts = List<Payout>()
  for at, position in positions {
    invariant payouts.sum(payout => payout.adjustment)
      == catch_ups[..at].sum() - repayments[..at].sum()
    invariant payouts.sum(payout => payout.balance + payout.adjustment)
      == positions[..at].sum(each => each.balance)

    adjustment = catch_ups[at] - repayments[at]
    payouts.push(Payout {
      account: position.account,
      earned: position.earned,
      adjustment,
      balance: position.balance - adjustment,
    })
  }

  prove payouts.map(payout => max(-payout.adjustment.units, 0))
    == repayments.map(each => each.units)
  prove payouts.sum(payout => max(-payout.adjustment.units, 0)) == repayments.sum().units
  prove every group: Group {
    payouts.map(payout => payout.was_owed(group)) == owed_to(group, positions)
  }

  proof {
    repaid = repayments.sum().units
    for_funds = min(repaid, owed_to(:funds, positions).sum())
    keeps_proportion(payouts, :everyone, repaid, catch_ups, owed_to(:everyone, positions))
    keeps_proportion(payouts, :funds, for_funds, catch_ups, owed_to(:funds, positions))
    keeps_proportion(payouts, :people, repaid - for_funds, catch_ups, owed_to(:people, positions))
  }

  payouts
}

// Someone who is owed repays nothing, so their adjustment is just their catch-up payment.
proof fn keeps_proportion(
  payouts: [Payout],
  group: Group,
  cents: Int,
  catch_ups: [Money],
  owed: [Int],
) {
  require payouts.map(payout => payout.was_owed(group)) == owed and catch_ups.size == owed.size
  require every at, payout in payouts {
    if owed[at] > 0 { payout.adjustment == catch_ups[at] }
  }

  claim payouts.sum(payout => payout.was_owed(group)) == owed.sum()
  claim if divides(catch_ups, cents, owed) { is_in_proportion(payouts, group, cents) }
}

// If nobody repays more than their debt, the pool is no more than the others are owed.
proof fn repayments_are_owed(positions: [Position], repayments: [Money], owed: [Int]) {
  require repayments.size == positions.size and owed.size == positions.size
  require every at, position in positions {
    0 <= repayments[at].units <= owed[at] - position.balance.units
  }

  claim 0
    <= repayments.sum(each => each.units)
    <= owed.sum() - positions.sum(each => each.balance.units)

  if positions.size > 0 {
    repayments_are_owed(positions[1..], repayments[1..], owed[1..])
  }
}

fn repayment(position: Position, rate: Share) -> Money {
  debt = max(-position.balance, 0)
  match position.account {
    // Held money was never paid out, so nobody is living on it and there's no rate.
    :held(_) => min(debt, position.earned)
    :person(_) => min(debt, most_to_withhold(position.earned, rate))
  }
}

fn most_to_withhold(earned: Earnings, rate: Share) -> Money {
  claim 0 <= result <= earned
  claim is_within_rate(result.units, earned, rate)
  claim not is_within_rate(result.units + 1, earned, rate)

  product = Integer.from_int(earned.units).mul(rate.numerator)
  division = product.div_rem_floor(rate.denominator) else panic("a denominator isn't 0")
  Money.units(division.quotient.to_int() else panic("a share of an amount is no larger than it"))
}

// The cents that each account is owed, with 0 for those outside the group.
fn owed_to(group: Group, positions: [Position]) -> List<Int> {
  positions.map(each => if group.has(each.account) { max(each.balance.units, 0) } else { 0 })
}

fn share_out_funds_first(pool: Money, positions: [Position]) -> List<Money> {
  spec funds_get = min(pool.units, owed_to(:funds, positions).sum())

  proved require 0 <= pool.units <= owed_to(:everyone, positions).sum()
  claim result.size == positions.size and result.sum() == pool
  claim every at, share in result { 0 <= share.units <= max(positions[at].balance.units, 0) }
  claim divides(result, funds_get, owed_to(:funds, positions))
  claim divides(result, pool.units - funds_get, owed_to(:people, positions))

  funds_owed = owed_to(:funds, positions)
  for_funds = min(pool, Money.units(funds_owed.sum()))
  to_funds = share_out(for_funds, funds_owed)
  to_people = share_out(pool - for_funds, owed_to(:people, positions))
  shares = List.filled_by(positions.size, at => to_funds[at] + to_people[at])
  proof sums_add(shares, to_funds, to_people)
  shares
}

proof fn sums_add(both: [Money], first: [Money], second: [Money]) {
  require first.size == both.size and second.size == both.size
  require every at, each in both { each.units == first[at].units + second[at].units }
  claim both.sum() == first.sum() + second.sum()

  if both.size > 0 { sums_add(both[1..], first[1..], second[1..]) }
}

// Whether each account that's owed gets its proportion of `cents`, to within a cent.
spec fn divides(shares: [Money], cents: Int, owed: [Int]) -> Bool {
  shares.size == owed.size and every at, share in shares {
    if owed[at] > 0 {
      -owed.sum() < share.units * owed.sum() - cents * owed[at] < owed.sum()
    }
  }
}

// Divides a pool in proportion to the cents that each account is owed.
fn share_out(pool: Money, owed: [Int]) -> List<Money> {
  proved require 0 <= pool.units <= owed.sum() and every cents in owed { cents >= 0 }
  claim result.size == owed.size and result.sum() == pool
  claim every at, share in result { 0 <= share.units <= owed[at] }
  claim divides(result, pool.units, owed)

  if pool == 0 { return List.filled(owed.size, Money(0)) }
  pool.split_by_weights(owed) else panic("what's repaid is owed to somebody")
}
