// Why there's always a way to round the next row, however the earlier ones were rounded.
part of columns

spec fn Column.lowest(self, row: Ratio) -> Int {
  max(row.floor(), @exact.value().plus(row).floor() - @cents)
}

spec fn Column.highest(self, row: Ratio) -> Int {
  min(row.ceiling(), @exact.value().plus(row).ceiling() - @cents)
}

proof fn choices_are_near(column: Column, row: Ratio) {
  require column.is_close()
  claim column.lowest(row) <= column.highest(row)
  claim every cents in column.lowest(row)..=column.highest(row) {
    row.is_near(cents) and column.exact.value().plus(row).is_near(column.cents + cents)
  }

  so_far = column.exact.value()
  ratio.rounded_sum(so_far, row)
  ratio.near_is_rounded(so_far)
}

proof fn a_choice_is_left(all: Columns, paid: Ratio, due: Ratio) {
  spec balance = due.minus(paid)
  spec (was_paid, was_due, was_balance) =
    (all.paid.exact.value(), all.due.exact.value(), all.balance.exact.value())
  claim was_due.plus(due) == was_paid.plus(paid).plus(was_balance.plus(balance))
  claim all.paid.lowest(paid) + all.balance.lowest(balance) <= all.due.highest(due)
  claim all.paid.highest(paid) + all.balance.highest(balance) >= all.due.lowest(due)

  ratio.minus_undoes(paid, due)
  prove was_due.plus(due) == was_paid.plus(paid).plus(was_balance.plus(balance)) by {
    ratio.plus_regroups(was_due, paid, balance)
    ratio.plus_swaps(was_paid, was_balance, paid)
  }

  ratio.near_is_rounded(was_paid)
  ratio.near_is_rounded(was_due)
  ratio.near_is_rounded(was_balance)

  // The old totals, the row and the new totals add up both across and down.
  ratio.rounded_sum(was_paid, was_balance)
  ratio.rounded_sum(paid, balance)
  ratio.rounded_sum(was_paid.plus(paid), was_balance.plus(balance))
  ratio.rounded_sum(was_paid, paid)
  ratio.rounded_sum(was_due, due)
  ratio.rounded_sum(was_balance, balance)
}
