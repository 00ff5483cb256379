// Turns expected income into what each account will earn on each payday.
part proofs/forecast

import time { Date }
import ./amount { Amount }
import ./flow { Revenue }
import ./money { Money }
import ./money_limit
import ./ownership { Account, Ownership }
import ./payout { Earnings }
import ./period { Period }
import ./plan { Balance, Payday, Round }
import ./refusal { Refusal }
import ./tally
import ./terms { Name, Terms, Territory }

pub data Income { song: Name, territory: Territory, date: Date, amount: Money }

fn Income.revenue(self) -> Revenue {
  claim result.song == @song and result.territory == @territory
  claim result.period.first == @date.day_number() and result.period.last == @date.day_number()
  claim result.amount.units() == amount.units_in(@amount.units)

  Revenue {
    song: @song,
    territory: @territory,
    period: Period.on(@date),
    amount: Amount.of(@amount),
  }
}

spec fn as_revenues(incomes: [Income]) -> [Revenue] { incomes.map(income => income.revenue()) }

pub spec fn incomes_on(date: Date, forecast: [Income]) -> [Income] {
  forecast.filter(income => income.date == date)
}

// Whether the earnings total the incomes, and each is within a cent of what the terms give.
pub spec fn come_from(earned: Map<Account, Earnings>, incomes: [Income], terms: Terms) -> Bool {
  flow.all_routes_end(as_revenues(incomes), terms)
    and earned.values().sum(each => each.units) == incomes.sum(income => income.amount.units)
    and every account: Account {
      flow.part_for(as_revenues(incomes), terms, :only(account))
        .is_near(earned.get(account)?.units else 0)
    }
}

// Whether these are the forecast's dates, once each and earliest first.
pub spec fn are_dates_of(dates: [Date], forecast: [Income]) -> Bool {
  opaque
  (every at in 1..dates.size { dates[at - 1] < dates[at] }) and every date: Date {
    dates.has(date) == any income in forecast { income.date == date }
  }
}

// Whether the rounds are the forecast's paydays. On each, the earnings total that day's incomes,
// and every account's are within a cent of what the terms give it.
pub spec fn is_paid_by(rounds: [Round], forecast: [Income], terms: Terms) -> Bool {
  opaque
  are_dates_of(rounds.filter_map(round => round.date), forecast) and every round in rounds {
    round.date is some(date) and pays(round, incomes_on(date, forecast), terms)
  }
}

spec fn pays(round: Round, incomes: [Income], terms: Terms) -> Bool {
  flow.all_routes_end(as_revenues(incomes), terms)
    and round.payouts.sum(payout => payout.earned.units)
      == incomes.sum(income => income.amount.units)
    and every account: Account {
      earned = round.payouts.first_where(payout => payout.account == account)?.earned.units else 0
      flow.part_for(as_revenues(incomes), terms, :only(account)).is_near(earned)
    }
}

// Returns a payday for each date in the forecast, earliest first.
pub fn paydays(forecast: [Income], ownership: Ownership) -> List<Payday> {
  claim if succeeds { are_dates_of(result.map(each => each.date), forecast) }
  claim if succeeds {
    every each in result {
      come_from(each.earned, incomes_on(each.date, forecast), ownership.terms)
    }
  }

  if forecast.find_where(income => income.amount < 0) is some(at) {
    fail Refusal.negative_forecast(at + 1)
  }

  money_limit.check_forecast(forecast.map(income => income.amount))

  by_date = forecast.group_by(income => income.date)
  prove every date, own in by_date { own == incomes_on(date, forecast) }
  dates = by_date.keys().sorted()
  prove are_dates_of(dates, forecast)
  days = dates.map(date => payday(date, by_date[date], ownership))
  prove days.map(each => each.date) == dates
  days
}

fn payday(date: Date, incomes: [Income], ownership: Ownership) -> Payday {
  claim if succeeds {
    result.date == date and come_from(result.earned, incomes, ownership.terms)
  }

  revenues = incomes.map(income => income.revenue())
  exact = flow.distribute(ownership, revenues) catch gap { fail Refusal.unowned(:after, gap) }
  proof {
    cents = incomes.sum(income => income.amount.units)
    prove revenues == as_revenues(incomes)
    prove revenues.sum(each => each.amount.units()) == amount.units_in(cents)
    amount.whole_cents(cents)
  }

  accounts = exact.keys().sorted_by(account => account.order())
  amounts = tally.in_cents(exact, accounts, incomes.sum(income => income.amount))
  var earned = Map<Account, Earnings>()
  for at, account in accounts {
    invariant earned.keys() == accounts[..at]
      and earned.values().map(each => each.units) == amounts[..at].map(each => each.units)

    earned[account] = amounts[at]
  }

  // Without these steps, the claim takes a long search.
  prove earned.values().sum(each => each.units) == amounts.sum().units
  prove every account: Account {
    tally.value_for(exact, account).is_near(earned.get(account)?.units else 0)
  }

  Payday { date, earned }
}
