// Follows a song's income along the ownership chain to the accounts where it ends up.
import graph
import time { Date }
import ./cycles
import ./fraction { Fraction }
import ./money { Money, exact_cents }
import ./ownership { Account, Ownership, Payee }
import ./schedule { Occasion }
import ./tally { Tally, add_to }
import ./terms { Name, Territory }

pub data Income { song: Name, territory: Territory, date: Date, amount: Money }

// Income reached a song that has no split in force, so its ownership totals nothing.
pub data Unowned { song: Name, territory: Territory, date: Date }

data NoSplit { song: Name }

// A payee, and the song whose share it's receiving. That decides which of an earner's deals apply,
// even when the income came from another song that samples it.
data Stop { payee: Payee, song: Name }

fn Stop.next(self, payee: Payee) -> Stop {
  Stop { payee, song: if payee is :song(sampled) { sampled } else { @song } }
}

// Divides income among its final recipients, in exact cents.
pub fn distribute(ownership: Ownership, incomes: [Income]) -> Tally {
  // Incomes that have the same terms are added up first, since a statement has many lines.
  var batches = Map<(Name, Occasion), Income>()
  for income in incomes {
    key = (income.song, ownership.standing_for(income.territory, income.date))
    batches.get_or_insert_by(key, () => Income { ..income, amount: 0 }).amount += income.amount
  }

  var kept = Tally()
  for (song, occasion), batch in batches {
    follow(ownership, song, occasion, exact_cents(batch.amount), edit kept) catch e {
      fail Unowned { song: e.song, territory: batch.territory, date: batch.date }
    }
  }

  kept
}

fn follow(
  ownership: Ownership,
  song: Name,
  occasion: Occasion,
  income: Fraction,
  edit kept: Tally,
) {
  start = Stop { payee: :song(song), song }
  var arrived = Map<Stop, Fraction>()
  arrived[start] = income
  for stop in payers_first(ownership, start, occasion) {
    amount = arrived.swap_remove(stop) else panic("a stop comes after those that pay it")
    if ownership.portions(stop.payee, stop.song, occasion) is some(portions) {
      for portion in portions {
        add_to(edit arrived, stop.next(portion.payee), amount.times(portion.share))
      }
    } else {
      tally.credit(edit kept, final_account(stop.payee), amount)
    }
  }
}

// Who keeps the income of a payee that has no terms for passing it on.
fn final_account(payee: Payee) -> Account {
  match payee {
    :account(account) => account
    :earner(name) => :person(name)
    :song(song) => fail NoSplit { song }
  }
}

// Every stop that `start` leads to, each after all that pay it. That way each is visited once,
// however many routes meet there.
fn payers_first(ownership: Ownership, start: Stop, occasion: Occasion) -> List<Stop> {
  var paid_by = List<(Stop, Stop)>()
  reached = graph.reachable([start], payer => {
    portions = ownership.portions(payer.payee, payer.song, occasion) else []
    stops = portions.map(portion => payer.next(portion.payee))
    for stop in stops { paid_by.push((stop, payer)) }
    stops
  })

  :sorted(order) =
    cycles.dependency_order(reached.keys(), paid_by) else panic("an Ownership has no loops")

  order
}
