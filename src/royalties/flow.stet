// Follows a song's income along the ownership chain to the accounts where it ends up.
import graph
import ./fraction { Fraction }
import ./ownership { Account, Ownership, Payee }
import ./schedule { Occasion }
import ./terms { Name }

// Income reached a song that has no split in force, so its ownership totals nothing.
pub data Unowned { song: Name }

// An exact amount for each account.
pub type Tally = Map<Account, Fraction>

pub fn add_to<K: Key + Copy + Owned>(edit amounts: Map<K, Fraction>, key: K, amount: Fraction) {
  edit total = amounts.get_or_insert(key, Fraction.whole(0))
  total = total.plus(amount)
}

// A payee, and the song whose share it's receiving. That decides which of an earner's deals apply,
// even when the income came from another song that samples it.
data Stop { payee: Payee, song: Name }

fn Stop.next(self, payee: Payee) -> Stop {
  Stop { payee, song: if payee is :song(sampled) { sampled } else { @song } }
}

// Divides income from a song among its final recipients, with no rounding.
pub fn distribute(ownership: Ownership, song: Name, occasion: Occasion, income: Fraction) -> Tally {
  start = Stop { payee: :song(song), song }
  var arrived = Map<Stop, Fraction>(), tally = Tally()
  arrived[start] = income
  for stop in payers_first(ownership, start, occasion) {
    amount = arrived.swap_remove(stop) else panic("a stop comes after those that pay it")
    if ownership.portions(stop.payee, stop.song, occasion) is some(portions) {
      for portion in portions {
        add_to(edit arrived, stop.next(portion.payee), amount.times(portion.share))
      }
    } else {
      add_to(edit tally, final_account(stop.payee), amount)
    }
  }

  tally
}

// Who keeps the income of a payee that has no terms for passing it on.
fn final_account(payee: Payee) -> Account {
  match payee {
    :account(account) => account
    :earner(name) => :person(name)
    :song(song) => fail Unowned { song }
  }
}

// Every stop that `start` leads to, each after all that pay it. That way each is visited once,
// however many routes meet there.
fn payers_first(ownership: Ownership, start: Stop, occasion: Occasion) -> List<Stop> {
  var paid_by = List<(Stop, Stop)>()
  reached = graph.reachable([start], payer => {
    portions = ownership.portions(payer.payee, payer.song, occasion) else []
    stops = portions.map(portion => payer.next(portion.payee))
    for stop in stops { paid_by.push((stop, payer)) }
    stops
  })

  :sorted(order) =
    graph.dependency_order(reached.keys(), paid_by) else panic("an Ownership has no loops")

  order
}
