// The limit on a case's money. Whatever rounds a total to whole cents relies on it.
import ./amount { Amount, units_in }
import ./money { Money }
import ./refusal { Refusal }
import ./statement { Statement }

// The most that a case's statements, or its forecast, may come to, ignoring signs. Sums and
// differences of its amounts then fit in a Money, whose range is nine times this.
pub const max_gross: Money = 10_000_000_000_000_000

// The statements' amounts in all, ignoring signs.
spec fn gross_units(statements: [Statement]) -> Int {
  statements.sum(each => max(each.amount.units(), -each.amount.units()))
}

pub spec fn allows(statements: [Statement]) -> Bool {
  gross_units(statements) <= units_in(max_gross.units)
}

// Listed payments count toward the limit too, and so do statements that will be skipped.
pub fn check_statements(statements: [Statement]) {
  claim if succeeds { allows(statements) }

  var gross = Amount.of(0)
  for at, statement in statements {
    invariant gross.units() >= gross_units(statements[..at])

    gross = gross.plus(gross_of(statement))
  }

  if gross > Amount.of(max_gross) { fail Refusal.too_much_money }
}

fn gross_of(statement: Statement) -> Amount {
  claim result.units() >= max(statement.amount.units(), -statement.amount.units())

  var gross = statement.amount.abs()
  for payment in statement.listed_amounts() { gross = gross.plus(Amount.of(payment).abs()) }
  gross
}

pub fn check_forecast(amounts: [Money]) {
  var gross: i128 = 0
  for amount in amounts { gross += max(i128(amount.units), -i128(amount.units)) }
  if gross > max_gross.units { fail Refusal.too_much_money }
}
