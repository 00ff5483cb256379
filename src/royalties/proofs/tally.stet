// Why a tally's total is the same however it's added up.
part of tally

proof fn total_grows(before: Tally, after: Tally, account: Account, more: Ratio) {
  require is_added(before, after, account, more)
  claim total(after) == total(before).plus(more)

  was = before.entry_list().map(entry => entry.value.value())
  now = after.entry_list().map(entry => entry.value.value())
  if before.position(account) is some(at) {
    ratio.sum_grows_at(was, now, at, more)
  } else {
    ratio.identities(more)
    prove now == was + [more]
  }
}

// Listing every account once, in any order, loses nothing.
pub proof fn total_by_account(amounts: Tally, accounts: [Account]) {
  require lists_each_once(accounts, amounts)
  claim subtotal(amounts, accounts) == total(amounts)

  first_entries_by_account(amounts, accounts, amounts.size)
  prove spread(amounts, accounts, amounts.size)
    == accounts.map(account => value_for(amounts, account))
}

// What the first `count` entries have for each account.
spec fn spread(amounts: Tally, accounts: [Account], count: Int) -> [Ratio] {
  accounts.map(account => {
    if amounts.position(account) is some(at) and at < count {
      value_for(amounts, account)
    } else {
      ratio.zero()
    }
  })
}

proof fn first_entries_by_account(amounts: Tally, accounts: [Account], count: Int) {
  require lists_each_once(accounts, amounts)
  require 0 <= count <= amounts.size
  claim ratio.sum(spread(amounts, accounts, count))
    == ratio.sum(amounts.entry_list()[..count].map(entry => entry.value.value()))

  if count == 0 {
    ratio.zeros_add_nothing(spread(amounts, accounts, 0))
  } else {
    last = amounts.entry_list()[count - 1]
    first_entries_by_account(amounts, accounts, count - 1)
    ratio.identities(last.value.value())
    if accounts.find(last.key) is some(at) {
      ratio.sum_grows_at(
        spread(amounts, accounts, count - 1),
        spread(amounts, accounts, count),
        at,
        last.value.value(),
      )
    }
  }
}

pub proof fn subtotal_grows(amounts: Tally, accounts: [Account], at: Int) {
  require 0 <= at < accounts.size
  claim subtotal(amounts, accounts[..at + 1])
    == subtotal(amounts, accounts[..at]).plus(value_for(amounts, accounts[at]))
}
