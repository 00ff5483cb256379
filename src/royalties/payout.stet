// One round of settling: takes what it may from the overpaid, and shares it among the underpaid.
import big { Integer }
import ./fraction { Share }
import ./money { Money }
import ./ownership { Account }

pub type Earnings = Money where it >= 0, "can't be negative"

// An account as a round begins. A positive balance is owed to it, and a negative one is owed by it.
pub data Position { account: Account, balance: Money, earned: Earnings }

pub data Payout {
  account: Account,
  earned: Earnings,
  adjustment: Money,  // This is negative for a repayment, and positive for a catch-up payment.
  balance: Money,     // what's left to settle afterward
}

// What the account is paid in this round.
pub fn Payout.payable(self) -> Money { @earned + @adjustment }

// Whether `cents` is no more than `rate` of the earnings.
pub spec fn is_within_rate(cents: Int, earned: Money, rate: Share) -> Bool {
  cents * rate.denominator.value() <= earned.units * rate.numerator.value()
}

// Whether `part` is from 0 to `whole`, on whichever side of 0 that is.
pub spec fn is_part_of(part: Int, whole: Int) -> Bool { min(whole, 0) <= part <= max(whole, 0) }

// No person gives up more than the rate, and no fund more than it has. Only those limits ever keep
// a debt open.
pub spec fn respects_rate(payout: Payout, rate: Share) -> Bool {
  taken = -payout.adjustment.units
  if payout.account is :held(_) {
    return taken <= payout.earned.units and (payout.balance >= 0 or taken == payout.earned.units)
  }

  is_within_rate(taken, payout.earned, rate)
    and (payout.balance >= 0 or not is_within_rate(taken + 1, payout.earned, rate))
}

// The cents that the account was owed as the round began.
pub spec fn Payout.was_owed(self) -> Int { max(@balance.units + @adjustment.units, 0) }

// Whether all that's repaid is shared in proportion to what's owed, to within a cent.
pub spec fn is_in_proportion(payouts: [Payout]) -> Bool {
  repaid = payouts.sum(payout => max(-payout.adjustment.units, 0))
  owed = payouts.sum(payout => payout.was_owed())
  every payout in payouts {
    if payout.was_owed() > 0 {
      -owed < payout.adjustment.units * owed - repaid * payout.was_owed() < owed
    }
  }
}

pub fn pay_out(positions: [Position], rate: Share) -> List<Payout> {
  require positions.sum(position => position.balance) == 0
  claim result.size == positions.size
  claim result.sum(payout => payout.adjustment) == 0
  claim result.sum(payout => payout.balance) == 0
  claim is_in_proportion(result)
  claim every payout in result { payout.earned + payout.adjustment >= 0 }
  claim every at, payout in result {
    payout.account == positions[at].account
      and payout.earned == positions[at].earned
      and payout.balance == positions[at].balance - payout.adjustment
      and is_part_of(payout.adjustment.units, positions[at].balance.units)
      and respects_rate(payout, rate)
  }

  repayments = positions.map(position => repayment(position, rate))
  owed = positions.map(position => max(position.balance.units, 0))
  proof repayments_are_owed(positions, repayments, owed)
  catch_ups = share_out(repayments.sum(), owed)

  var payouts = List<Payout>()
  for at, position in positions {
    invariant payouts.sum(payout => payout.adjustment)
      == catch_ups[..at].sum() - repayments[..at].sum()
    invariant payouts.sum(payout => payout.balance + payout.adjustment)
      == positions[..at].sum(each => each.balance)

    adjustment = catch_ups[at] - repayments[at]
    payouts.push(Payout {
      account: position.account,
      earned: position.earned,
      adjustment,
      balance: position.balance - adjustment,
    })
  }

  prove payouts.map(payout => payout.was_owed()) == owed
  prove payouts.map(payout => max(-payout.adjustment.units, 0))
    == repayments.map(each => each.units)
  prove every at, payout in payouts {
    if owed[at] > 0 { payout.adjustment == catch_ups[at] }
  }

  payouts
}

// If nobody repays more than their debt, the pool is no more than the others are owed.
proof fn repayments_are_owed(positions: [Position], repayments: [Money], owed: [Int]) {
  require repayments.size == positions.size and owed.size == positions.size
  require every at, position in positions {
    0 <= repayments[at].units <= owed[at] - position.balance.units
  }

  claim 0
    <= repayments.sum(each => each.units)
    <= owed.sum() - positions.sum(each => each.balance.units)

  if positions.size > 0 {
    repayments_are_owed(positions[1..], repayments[1..], owed[1..])
  }
}

fn repayment(position: Position, rate: Share) -> Money {
  debt = max(-position.balance, 0)
  match position.account {
    // Held money was never paid out, so nobody is living on it and there's no rate.
    :held(_) => min(debt, position.earned)
    :person(_) => min(debt, most_to_withhold(position.earned, rate))
  }
}

fn most_to_withhold(earned: Earnings, rate: Share) -> Money {
  claim 0 <= result <= earned
  claim is_within_rate(result.units, earned, rate)
  claim not is_within_rate(result.units + 1, earned, rate)

  product = Integer.from_int(earned.units).mul(rate.numerator)
  division = product.div_rem_floor(rate.denominator) else panic("a denominator isn't 0")
  Money.units(division.quotient.to_int() else panic("a share of an amount is no larger than it"))
}

// Divides a pool in proportion to the cents that each account is owed.
fn share_out(pool: Money, owed: [Int]) -> List<Money> {
  proved require 0 <= pool.units <= owed.sum() and every cents in owed { cents >= 0 }
  claim result.size == owed.size and result.sum() == pool
  claim every at, share in result { 0 <= share.units <= owed[at] }
  claim every at, share in result {
    if owed[at] > 0 {
      -owed.sum() < share.units * owed.sum() - pool.units * owed[at] < owed.sum()
    }
  }

  if pool == 0 { return List.filled(owed.size, Money(0)) }
  pool.split_by_weights(owed) else panic("what's repaid is owed to somebody")
}
