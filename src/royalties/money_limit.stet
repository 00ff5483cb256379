// The limit on a case's money. Code that totals statements in cents requires `allows`.
part proofs/money_limit

import ./amount { Amount, units_in }
import ./money { Money }
import ./reconcile { Case }
import ./refusal { Refusal }
import ./statement { Statement }

// The most that a case's statements, or its forecast, may come to, ignoring signs. Sums and
// differences of its amounts then fit in a Money, whose range is nine times this.
pub const max_gross: Money = 10_000_000_000_000_000

// A statement and its listed payments in all, ignoring signs.
spec fn gross_units(statement: Statement) -> Int {
  opaque

  claim result >= 0

  own = max(statement.amount.units(), -statement.amount.units())
  paid = statement.paid else return own
  own + (paid.people.values() + paid.held.values()).sum(
    each => units_in(max(each.units, -each.units))
  )
}

pub spec fn allows(statements: [Statement]) -> Bool {
  opaque
  statements.sum(each => gross_units(each)) <= units_in(max_gross.units)
}

pub fn check_statements(statements: [Statement]) {
  claim if succeeds { allows(statements) }

  var gross = Amount.of(0)
  for at, statement in statements {
    invariant gross.units() == statements[..at].sum(each => gross_units(each))

    gross = gross.plus(gross_of(statement))
  }

  if gross > Amount.of(max_gross) { fail Refusal.too_much_money }
}

fn gross_of(statement: Statement) -> Amount {
  claim result.units() == gross_units(statement)

  var gross = statement.amount.abs()
  paid = statement.paid else return gross
  payments = paid.people.values() + paid.held.values()
  for at, payment in payments {
    invariant gross.units()
      == statement.amount.abs().units()
        + payments[..at].sum(each => units_in(max(each.units, -each.units)))

    gross = gross.plus(Amount.of(payment).abs())
  }

  gross
}

pub fn check_forecast(amounts: [Money]) {
  var gross: i128 = 0
  for amount in amounts { gross += max(i128(amount.units), -i128(amount.units)) }
  if gross > max_gross.units { fail Refusal.too_much_money }
}
