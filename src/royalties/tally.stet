// Exact amounts, added up by account or by any other key.
part proofs/tally

import ./fraction { Fraction }
import ./money { Money }
import ./ownership { Account }
import ./ratio { Ratio }

pub type Tally = Map<Account, Fraction>

pub spec fn value_for<K: Key>(amounts: Map<K, Fraction>, key: K) -> Ratio {
  if amounts.get(key) is some(amount) { amount.value() } else { ratio.zero() }
}

pub spec fn total(amounts: Tally) -> Ratio {
  opaque
  ratio.sum(amounts.entry_list().map(entry => entry.value.value()))
}

pub fn amount_for(amounts: Tally, account: Account) -> Fraction {
  claim result.value() == value_for(amounts, account)

  amounts.get(account) else Fraction.whole(0)
}

// Whether `after` is `before` with `more` added under `key`, entry for entry.
pub spec fn is_added<K: Key>(
  before: Map<K, Fraction>,
  after: Map<K, Fraction>,
  key: K,
  more: Ratio,
) -> Bool {
  opaque
  amount = after.get(key) else return false
  entry = MapEntry { key, value: amount }
  entries = before.entry_list()
  amount.value() == value_for(before, key).plus(more)
    and identical(
      after.entry_list(),
      if before.position(key) is some(at) {
        entries.with_item_at(at, entry)
      } else {
        entries + [entry]
      },
    )
}

pub fn add_to<K: Key + Copy + Owned>(edit amounts: Map<K, Fraction>, key: K, amount: Fraction) {
  claim is_added(old amounts, amounts, key, amount.value())
  claim value_for(amounts, key) == value_for(old amounts, key).plus(amount.value())
  claim every other: K {
    other == key or identical(amounts.get(other), (old amounts).get(other))
  }

  edit so_far = amounts.get_or_insert(key, Fraction.whole(0))
  so_far = so_far.plus(amount)
}

pub fn credit(edit amounts: Tally, account: Account, amount: Fraction) {
  claim total(amounts) == total(old amounts).plus(amount.value())
  claim every other: Account {
    more = if other == account { amount.value() } else { ratio.zero() }
    value_for(amounts, other) == value_for(old amounts, other).plus(more)
  } by {
    ratio.identities(value_for(old amounts, other))
  }

  add_to(edit amounts, account, amount)
  proof total_grows(old amounts, amounts, account, amount.value())
}

pub spec fn lists_each_once(accounts: [Account], amounts: Tally) -> Bool {
  accounts.all_distinct(account => account)
    and every account, _ in amounts { accounts.has(account) }
}

// Each account's amount in whole cents, rounded in the order given.
pub fn in_cents(amounts: Tally, accounts: [Account], income: Money) -> List<Money> {
  proved require lists_each_once(accounts, amounts) and total(amounts) == ratio.whole(income.units)
  claim result.size == accounts.size and result.sum() == income
  claim every at, account in accounts { value_for(amounts, account).is_near(result[at].units) }

  parts = accounts.map(account => amount_for(amounts, account))
  proof total_by_account(amounts, accounts)
  money.round_parts(income, parts)
}

pub spec fn subtotal(amounts: Tally, accounts: [Account]) -> Ratio {
  ratio.sum(accounts.map(account => value_for(amounts, account)))
}

pub spec fn cents_for(payments: [(Account, Money)], account: Account) -> Int {
  payments.sum(payment => if payment.0 == account { payment.1.units } else { 0 })
}

pub spec fn has_credits(after: Tally, before: Tally, payments: [(Account, Money)]) -> Bool {
  total(after) == total(before).plus(ratio.whole(payments.sum(payment => payment.1.units)))
    and every account: Account {
      value_for(after, account)
        == value_for(before, account).plus(ratio.whole(cents_for(payments, account)))
    }
}

pub fn credit_all(edit paid: Tally, payments: [(Account, Money)]) {
  claim has_credits(paid, old paid, payments)

  prove has_credits(paid, paid, payments[..0]) by {
    ratio.identities(total(paid))
    prove every each: Account {
      value_for(paid, each).plus(ratio.zero()) == value_for(paid, each)
    } by {
      ratio.identities(value_for(paid, each))
    }
  }

  for at, (account, amount) in payments {
    invariant has_credits(paid, old paid, payments[..at])

    credit(edit paid, account, money.exact_cents(amount))
    proof ratio.wholes_regroup(
      total(old paid),
      payments[..at].sum(payment => payment.1.units),
      amount.units,
    )
    prove every each: Account {
      value_for(paid, each)
        == value_for(old paid, each).plus(ratio.whole(cents_for(payments[..at + 1], each)))
    } by {
      more = if each == account { amount.units } else { 0 }
      ratio.wholes_regroup(value_for(old paid, each), cents_for(payments[..at], each), more)
    }
  }
}
