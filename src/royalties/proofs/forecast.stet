// Why a plan that's made from the paydays leaves out none of their earnings.
part of forecast

pub proof fn rounds_pay_it(
  rounds: [Round],
  accounts: [Balance],
  days: [Payday],
  forecast: [Income],
  terms: Terms,
) {
  require accounts.all_distinct(each => each.account), rounds.size == days.size
  require are_dates_of(days.map(day => day.date), forecast)
  require every at, day in days {
    plan.has_accounts(rounds[at], accounts)
      and plan.uses_earnings(rounds[at], day.date, day.earned)
      and plan.lists_all(accounts, day.earned)
      and come_from(day.earned, incomes_on(day.date, forecast), terms)
  }

  claim is_paid_by(rounds, forecast, terms)

  prove rounds.filter_map(round => round.date) == days.map(day => day.date)
  prove every at, day in days { pays(rounds[at], incomes_on(day.date, forecast), terms) } by {
    round_pays(rounds[at], day, incomes_on(day.date, forecast), terms)
  }
}

proof fn round_pays(round: Round, day: Payday, incomes: [Income], terms: Terms) {
  spec accounts = round.payouts.map(payout => payout.account)

  require accounts.all_distinct(account => account)
  require every account, _ in day.earned { accounts.has(account) }
  require plan.uses_earnings(round, day.date, day.earned), come_from(day.earned, incomes, terms)

  claim pays(round, incomes, terms)

  entries = day.earned.entry_list()

  // Each entry belongs to just one of the accounts.
  prove every entry in entries {
    accounts.sum(account => cell(account, entry)) == entry.value.units
  } by {
    if accounts.find(entry.key) is some(at) {
      // Every other account's cell is zero.
      sum_differs_at(accounts, at, account => cell(account, entry), _ => 0)
    }
  }

  sum_by_rows_or_columns(
    accounts,
    entries,
    (account, entry) => cell(account, entry),
    account => day.earned.get(account)?.units else 0,
    entry => entry.value.units,
  )
}

spec fn cell(account: Account, entry: MapEntry<Account, Earnings>) -> Int {
  if entry.key == account { entry.value.units } else { 0 }
}
