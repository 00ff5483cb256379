// Turns expected income into what each account will earn on each payday.
import time { Date }
import ./correction
import ./flow { Income }
import ./money
import ./ownership { Account, Ownership }
import ./payout { Earnings }
import ./plan { Payday }
import ./refusal { Refusal }
import ./tally

// Returns a payday for each date in the forecast, earliest first.
pub fn paydays(forecast: [Income], ownership: Ownership) -> List<Payday> {
  if forecast.find_where(income => income.amount < 0) is some(at) {
    fail Refusal.negative_forecast(at + 1)
  }

  if not money.is_within_limit(forecast.map(income => income.amount)) {
    fail Refusal.too_much_money
  }

  by_date = forecast.group_by(income => income.date)
  by_date.keys().sorted().map(date => payday(date, by_date[date], ownership))
}

fn payday(date: Date, incomes: [Income], ownership: Ownership) -> Payday {
  exact = correction.distribute(:after, ownership, incomes)
  accounts = exact.keys().sorted_by(account => account.order())
  amounts = tally.in_cents(exact, accounts, incomes.sum(income => income.amount))
  var earned = Map<Account, Earnings>()
  for at, account in accounts { earned[account] = amounts[at] }
  Payday { date, earned }
}
