// What one account was paid and is due, and the rounding that gives a song its lines.
import ./columns { Columns }
import ./fraction { Fraction }
import ./money { Money }
import ./ownership { Account }
import ./ratio { Ratio }
import ./tally { Tally, amount_for, value_for }

pub data Line { account: Account, paid: Money, due: Money }

// This is positive if the account was underpaid, and negative if it was overpaid.
pub fn Line.balance(self) -> Money { @due - @paid }

// The sum of the lines' balances, in cents.
pub spec fn net(lines: [Line]) -> Int { lines.sum(line => line.due.units - line.paid.units) }

// Whether both amounts and the balance are less than a cent from exact. So rounding can't turn a
// gain into a debt, or give a balance to someone whose income didn't change.
pub spec fn Line.rounds(self, paid: Ratio, due: Ratio) -> Bool {
  paid.is_near(@paid.units)
    and due.is_near(@due.units)
    and due.minus(paid).is_near(@due.units - @paid.units)
    and (paid != due or @paid == @due)
}

// An account can only be left out if both of its exact amounts are zero.
pub spec fn shows(lines: [Line], account: Account, paid: Ratio, due: Ratio) -> Bool {
  line = lines.first_where(each => each.account == account)
    else return paid == ratio.zero() and due == ratio.zero()

  line.rounds(paid, due)
}

// Rounds each account's parts of a song's `exact` cents, so that both columns total its `income`.
pub fn round_lines(exact: Fraction, income: Money, paid: Tally, due: Tally) -> List<Line> {
  proved require tally.total(paid) == exact.value() and tally.total(due) == exact.value()
  proved require exact.value().is_near(income.units)
  claim result.sum(line => line.paid) == income and result.sum(line => line.due) == income
  claim result.all_distinct(line => line.account)
  claim every account: Account {
    shows(result, account, value_for(paid, account), value_for(due, account))
  }

  accounts = bystanders_first(paid, due)
  rounding = money.exact_cents(income).minus(exact)
  var totals = Columns.new(rounding), lines = List<Line>()
  for at, account in accounts {
    invariant lines.map(line => line.account) == accounts[..at]
    invariant totals.paid.exact.value()
      == rounding.value().plus(tally.subtotal(paid, accounts[..at]))
    invariant totals.due.exact.value() == rounding.value().plus(tally.subtotal(due, accounts[..at]))
    invariant totals.paid.cents == lines.sum(line => line.paid.units)
    invariant totals.due.cents == lines.sum(line => line.due.units)
    invariant every line in lines {
      line.rounds(value_for(paid, line.account), value_for(due, line.account))
    }

    (paid_cents, due_cents) = totals.add_row(amount_for(paid, account), amount_for(due, account))
    lines.push(Line { account, paid: paid_cents, due: due_cents })
    proof {
      tally.subtotal_grows(paid, accounts, at)
      tally.subtotal_grows(due, accounts, at)
      ratio.plus_regroups(
        rounding.value(),
        tally.subtotal(paid, accounts[..at]),
        value_for(paid, account),
      )
      ratio.plus_regroups(
        rounding.value(),
        tally.subtotal(due, accounts[..at]),
        value_for(due, account),
      )
    }
  }

  proof {
    tally.total_by_account(paid, accounts)
    tally.total_by_account(due, accounts)
    ratio.minus_undoes(exact.value(), ratio.whole(income.units))
  }

  prove totals.paid.cents == income.units and totals.due.cents == income.units
  in_order(lines)
}

// Bystanders, whose exact income didn't change, are rounded first, so that their cents don't depend
// on how the others' shares changed.
fn bystanders_first(paid: Tally, due: Tally) -> List<Account> {
  claim tally.lists_each_once(result, paid) and tally.lists_each_once(result, due)

  accounts = Set.of(paid.keys() + due.keys()).keys()
  var changed = Set<Account>()
  for account in accounts {
    if not amount_for(paid, account).is_worth(amount_for(due, account)) { changed.add(account) }
  }

  accounts.sorted_by(account => (changed.has(account), account.order()))
}

pub fn in_order(lines: [Line]) -> List<Line> {
  claim is_permutation(result, lines)
  claim if lines.all_distinct(line => line.account) { result.all_distinct(line => line.account) }

  lines.sorted_by(line => line.account.order())
}
