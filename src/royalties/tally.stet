// Exact amounts, added up by account or by any other key.
import ./fraction { Fraction }
import ./ownership { Account }
import ./ratio { Ratio }

pub type Tally = Map<Account, Fraction>

pub spec fn value_for<K: Key>(amounts: Map<K, Fraction>, key: K) -> Ratio {
  if amounts.get(key) is some(amount) { amount.value() } else { ratio.zero() }
}

pub spec fn total(amounts: Tally) -> Ratio {
  opaque
  ratio.sum(amounts.entry_list().map(entry => entry.value.value()))
}

pub fn amount_for(amounts: Tally, account: Account) -> Fraction {
  claim result.value() == value_for(amounts, account)

  amounts.get(account) else Fraction.whole(0)
}

// Whether `after` is `before` with `more` added under `key`, entry for entry.
pub spec fn is_added<K: Key>(
  before: Map<K, Fraction>,
  after: Map<K, Fraction>,
  key: K,
  more: Ratio,
) -> Bool {
  opaque
  amount = after.get(key) else return false
  entry = MapEntry { key, value: amount }
  entries = before.entry_list()
  amount.value() == value_for(before, key).plus(more)
    and identical(
      after.entry_list(),
      if before.position(key) is some(at) {
        entries.with_item_at(at, entry)
      } else {
        entries + [entry]
      },
    )
}

pub fn add_to<K: Key + Copy + Owned>(edit amounts: Map<K, Fraction>, key: K, amount: Fraction) {
  claim is_added(old amounts, amounts, key, amount.value())
  claim value_for(amounts, key) == value_for(old amounts, key).plus(amount.value())
  claim every other: K {
    other == key or identical(amounts.get(other), (old amounts).get(other))
  }

  edit so_far = amounts.get_or_insert(key, Fraction.whole(0))
  so_far = so_far.plus(amount)
}

pub fn credit(edit amounts: Tally, account: Account, amount: Fraction) {
  claim total(amounts) == total(old amounts).plus(amount.value())
  claim every other: Account {
    more = if other == account { amount.value() } else { ratio.zero() }
    value_for(amounts, other) == value_for(old amounts, other).plus(more)
  } by {
    ratio.identities(value_for(old amounts, other))
  }

  add_to(edit amounts, account, amount)
  proof total_grows(old amounts, amounts, account, amount.value())
}

proof fn total_grows(before: Tally, after: Tally, account: Account, more: Ratio) {
  require is_added(before, after, account, more)
  claim total(after) == total(before).plus(more)

  unfold is_added(before, after, account, more)
  unfold total(before)
  unfold total(after)
  was = before.entry_list().map(entry => entry.value.value())
  now = after.entry_list().map(entry => entry.value.value())
  if before.position(account) is some(at) {
    ratio.sum_grows_at(was, now, at, more)
  } else {
    ratio.identities(more)
    prove now == was + [more]
  }
}

// Listing every account once, in any order, loses nothing.
pub proof fn total_by_account(amounts: Tally, accounts: [Account]) {
  require accounts.all_distinct(account => account),
    every account, _ in amounts { accounts.has(account) }
  claim ratio.sum(accounts.map(account => value_for(amounts, account))) == total(amounts)

  first_entries_by_account(amounts, accounts, amounts.size)
  prove spread(amounts, accounts, amounts.size)
    == accounts.map(account => value_for(amounts, account))
  unfold total(amounts)
}

// What the first `count` entries have for each account.
spec fn spread(amounts: Tally, accounts: [Account], count: Int) -> [Ratio] {
  accounts.map(account => {
    if amounts.position(account) is some(at) and at < count {
      value_for(amounts, account)
    } else {
      ratio.zero()
    }
  })
}

proof fn first_entries_by_account(amounts: Tally, accounts: [Account], count: Int) {
  require accounts.all_distinct(account => account),
    every account, _ in amounts { accounts.has(account) }
  require 0 <= count <= amounts.size
  claim ratio.sum(spread(amounts, accounts, count))
    == ratio.sum(amounts.entry_list()[..count].map(entry => entry.value.value()))

  if count == 0 {
    ratio.zeros_add_nothing(spread(amounts, accounts, 0))
  } else {
    last = amounts.entry_list()[count - 1]
    first_entries_by_account(amounts, accounts, count - 1)
    ratio.identities(last.value.value())
    if accounts.find(last.key) is some(at) {
      ratio.sum_grows_at(
        spread(amounts, accounts, count - 1),
        spread(amounts, accounts, count),
        at,
        last.value.value(),
      )
    }
  }
}
