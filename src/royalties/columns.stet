// Rounds a song's three columns together: what was paid, what's due, and the balance. If paid and
// due were rounded apart, one could go up and the other down, and turn a small gain into a debt.
part proofs/columns

import ./fraction { Fraction }
import ./money { Money }
import ./ratio { Ratio }

// The total of a column's rows so far, exactly and as they were rounded.
pub data Column { exact: Fraction, cents: Int }

// Each total stays less than a cent from exact. So once it's whole, the rows add up to it.
pub type Columns { pub readonly paid: Column, pub readonly due: Column, balance: Column }
  claim @paid.is_close() and @due.is_close() and @balance.is_close()
  claim @due.cents == @paid.cents + @balance.cents
  claim @due.exact.value() == @paid.exact.value().plus(@balance.exact.value())

spec fn Column.is_close(self) -> Bool { @exact.value().is_near(@cents) }

// The columns start with the part of a cent that rounding adds to the song's income. That makes
// their totals whole in the end, and no row shows it.
pub fn Columns.new(rounding: Fraction) -> Columns {
  proved require rounding.value().is_near(0)
  claim result.paid.exact.value() == rounding.value() and result.paid.cents == 0
  claim result.due.exact.value() == rounding.value() and result.due.cents == 0

  start = Column { exact: rounding, cents: 0 }
  proof ratio.identities(rounding.value())
  Columns { paid: start, due: start, balance: Column { exact: Fraction.whole(0), cents: 0 } }
}

// Returns what was paid and what's due, in whole cents.
pub fn Columns.add_row(edit self, paid: Fraction, due: Fraction) -> (Money, Money) {
  claim paid.value().is_near(result.0.units) and due.value().is_near(result.1.units)
  claim due.value().minus(paid.value()).is_near(result.1.units - result.0.units)
  claim if paid.value() == due.value() { result.0 == result.1 }
  claim @paid.has_added(old @paid, paid, result.0) and @due.has_added(old @due, due, result.1)

  balance = due.minus(paid)
  proof {
    a_choice_is_left(self, paid.value(), due.value())
    choices_are_near(@paid, paid.value())
    choices_are_near(@due, due.value())
    choices_are_near(@balance, balance.value())
  }

  (for_paid, for_due, for_balance) =
    (@paid.choices(paid), @due.choices(due), @balance.choices(balance))

  // Each is as near to its best as the other two columns allow.
  paid_cents = for_paid.best_within(for_due.low - for_balance.high, for_due.high - for_balance.low)
  due_cents = for_due.best_within(paid_cents + for_balance.low, paid_cents + for_balance.high)

  self = Columns {
    paid: Column { exact: for_paid.total, cents: @paid.cents + paid_cents },
    due: Column { exact: for_due.total, cents: @due.cents + due_cents },
    balance: Column { exact: for_balance.total, cents: @balance.cents + due_cents - paid_cents },
  }

  (Money.units(paid_cents), Money.units(due_cents))
}

pub spec fn Column.has_added(self, before: Column, exact: Fraction, rounded: Money) -> Bool {
  @exact.value() == before.exact.value().plus(exact.value())
    and @cents == before.cents + rounded.units
}

// The cents that a column's next row may show, which keep both it and the column's new exact
// `total` within a cent. The best would bring the total nearest.
data Choices { total: Fraction, low: Int, high: Int, best: Int }

fn Column.choices(self, row: Fraction) -> Choices {
  claim result.total.value() == @exact.value().plus(row.value())
  claim result.low == @lowest(row.value()) and result.high == @highest(row.value())

  total = @exact.plus(row)
  low = max(to_cents(row, :floor), to_cents(total, :floor) - @cents)
  high = min(to_cents(row, :ceiling), to_cents(total, :ceiling) - @cents)
  best = to_cents(total.plus(Fraction.of(1, 2)), :floor) - @cents
  Choices { total, low, high, best }
}

fn Choices.best_within(self, low: Int, high: Int) -> Int {
  proved require max(@low, low) <= min(@high, high)

  @best.clamp(max(@low, low), min(@high, high))
}

fn to_cents(exact: Fraction, rounding: Round) -> Int {
  exact.round(rounding) else panic("a case's money fits in an Int")
}
