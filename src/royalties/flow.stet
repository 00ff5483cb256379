// Follows a song's income along the ownership chain to the accounts where it ends up.
part proofs/flow

import time { Date }
import ./chain { Link }
import ./cycles
import ./fraction { Fraction }
import ./money { Money, exact_cents }
import ./ownership { Account, Ownership, Payee, as_links }
import ./ratio { Ratio }
import ./reach { Point, Recipients }
import ./schedule { Occasion }
import ./tally { Tally, add_to }
import ./terms { Name, Terms, Territory }

pub data Income { song: Name, territory: Territory, date: Date, amount: Money }

// Income reached a song that has no split in force, so its ownership totals nothing.
pub data Unowned { song: Name, territory: Territory, date: Date }

data NoSplit { song: Name }

// A payee, and the song whose share it's receiving. That decides which of an earner's deals apply,
// even when the income came from another song that samples it.
data Stop { payee: Payee, song: Name }

fn Stop.next(self, payee: Payee) -> Stop {
  Stop { payee, song: if payee is :song(sampled) { sampled } else { @song } }
}

// The money that's waiting at each stop.
type Arrivals = Map<Stop, Fraction>

// Divides income among its final recipients, in exact cents.
pub fn distribute(ownership: Ownership, incomes: [Income]) -> Tally {
  // Incomes that have the same terms are added up first, since a statement has many lines.
  var batches = Map<(Name, Occasion), Income>()
  for income in incomes {
    key = (income.song, ownership.standing_for(income.territory, income.date))
    batches.get_or_insert_by(key, () => Income { ..income, amount: 0 }).amount += income.amount
  }

  var kept = Tally()
  for (song, occasion), batch in batches {
    follow(ownership, song, occasion, exact_cents(batch.amount), edit kept) catch e {
      fail Unowned { song: e.song, territory: batch.territory, date: batch.date }
    }
  }

  kept
}

fn follow(
  ownership: Ownership,
  song: Name,
  occasion: Occasion,
  income: Fraction,
  edit kept: Tally,
) {
  spec terms = ownership.terms
  spec origin = reach.start(song, occasion)
  claim if succeeds { reach.ends(terms, origin) }
  claim if succeeds {
    every whom: Recipients {
      kept_by(kept, whom)
        == kept_by(old kept, whom).plus(income.value().times(reach.share(terms, origin, whom)))
    }
  }

  start = Stop { payee: :song(song), song }
  order = payees_first(ownership, start, occasion)
  proof all_end(terms, order, occasion)

  var arrived = Arrivals()
  add_to(edit arrived, start, income)
  proof first_arrival(terms, occasion, kept, arrived, start, income.value())

  for at, stop in reverse order {
    invariant every waiting, _ in arrived { order[..at].has(waiting) }
    invariant every whom: Recipients {
      in_the_end(terms, occasion, kept, arrived, whom)
        == kept_by(old kept, whom).plus(income.value().times(reach.share(terms, origin, whom)))
    }

    pass_on(ownership, stop, occasion, edit arrived, edit kept)
  }

  prove arrived.is_empty() by {
    if arrived.size > 0 { prove arrived.has(arrived.key_at(0)) }
  }

  proof nothing_on_its_way(terms, occasion, kept, arrived)
}

// Moves what has arrived at a stop one step on, which doesn't change where it will end up.
fn pass_on(
  ownership: Ownership,
  stop: Stop,
  occasion: Occasion,
  edit arrived: Arrivals,
  edit kept: Tally,
) {
  spec terms = ownership.terms
  proved require reach.ends(terms, stop.on(occasion))
  claim if succeeds {
    every whom: Recipients {
      in_the_end(terms, occasion, kept, arrived, whom)
        == in_the_end(terms, occasion, old kept, old arrived, whom)
    }
  }

  claim every waiting, _ in arrived {
    (waiting != stop and (old arrived).has(waiting)) or stop.pays(terms, occasion).has(waiting)
  }

  amount = arrived.swap_remove(stop) else panic("a stop comes after those that pay it")
  proof departure(terms, occasion, kept, old arrived, arrived, stop)

  if ownership.portions(stop.payee, stop.song, occasion) is some(portions) {
    spec others = arrived
    spec links = as_links(portions)
    proof division_ends(terms, occasion, kept, others, stop, amount.value(), links)
    for at, portion in portions {
      invariant every waiting, _ in arrived {
        others.has(waiting) or stop.pays(terms, occasion).has(waiting)
      }

      invariant every whom: Recipients {
        in_the_end(terms, occasion, kept, arrived, whom)
          == in_the_end(terms, occasion, kept, others, whom)
            .plus(sent(terms, stop.on(occasion), amount.value(), links[..at], whom))
      }

      spec before = arrived
      add_to(edit arrived, stop.next(portion.payee), amount.times(portion.share))
      proof portion_arrives(
        terms,
        occasion,
        kept,
        others,
        before,
        arrived,
        stop,
        amount.value(),
        links,
        at,
      )
    }
  } else {
    account = final_account(stop.payee)
    tally.credit(edit kept, account, amount)
    proof route_ends(terms, occasion, old kept, kept, arrived, stop, amount.value())
  }
}

// Who keeps the income of a payee that has no terms for passing it on.
fn final_account(payee: Payee) -> Account {
  match payee {
    :account(account) => account
    :earner(name) => :person(name)
    :song(song) => fail NoSplit { song }
  }
}

// Every stop that `start` leads to, each after all that it pays. Going backward through them visits
// each once, however many routes meet there.
fn payees_first(ownership: Ownership, start: Stop, occasion: Occasion) -> List<Stop> {
  claim result.has(start) and has_payees_first(ownership.terms, result, occasion)

  var reached = Set.of([start]), payments = List<(Stop, Stop)>(), done: Size = 0
  while done < reached.size {
    invariant done <= reached.size and reached.has(start)
    invariant every payment in payments { reached.has(payment.0) and reached.has(payment.1) }
    invariant every each in reached.keys()[..done] {
      every stop in each.pays(ownership.terms, occasion) { payments.has((each, stop)) }
    }

    payer = reached.key_at(done)
    portions = ownership.portions(payer.payee, payer.song, occasion) else []
    stops = portions.map(portion => payer.next(portion.payee))
    prove stops == payer.pays(ownership.terms, occasion)
    payments.append(stops.map(stop => (payer, stop)))
    reached.extend(stops)
    done += 1
  }

  :sorted(order) =
    cycles.dependency_order(reached.keys(), payments) else panic("an Ownership has no loops")

  prove every stop in order { reached.has(stop) }
  order
}
