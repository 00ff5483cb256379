// Follows a song's income along the ownership chain to the accounts where it ends up.
import graph
import ./fraction { Fraction }
import ./ownership { Account, Ownership, Payee }
import ./schedule { Occasion }
import ./terms { Name }

// Income reached a song that has no split in force, so its ownership totals nothing.
pub data Unowned { song: Name }

// An exact amount for each account.
pub type Tally = Map<Account, Fraction>

pub fn add_to<K: Key + Copy + Owned>(edit amounts: Map<K, Fraction>, key: K, amount: Fraction) {
  edit total = amounts.get_or_insert(key, Fraction.whole(0))
  total = total.plus(amount)
}

// Divides income from a song among its final recipients, with no rounding.
pub fn distribute(ownership: Ownership, song: Name, occasion: Occasion, income: Fraction) -> Tally {
  var arrived = Map<Payee, Fraction>(), tally = Tally()
  arrived[:song(song)] = income
  for payee in payers_first(ownership, :song(song), occasion) {
    amount = arrived.swap_remove(payee) else panic("a payee comes after those that pay it")
    match payee {
      :account(account) => add_to(edit tally, account, amount)
      :song(name) => {
        portions = ownership.portions(payee, occasion) else fail Unowned { song: name }
        for portion in portions {
          add_to(edit arrived, portion.payee, amount.times(portion.share))
        }
      }
    }
  }

  tally
}

// Everyone that `start` leads to, each after all who pay it. That way each is visited once, however
// many routes meet there.
fn payers_first(ownership: Ownership, start: Payee, occasion: Occasion) -> List<Payee> {
  var paid_by = List<(Payee, Payee)>()
  reached = graph.reachable([start], payer => {
    payees = (ownership.portions(payer, occasion) else []).map(portion => portion.payee)
    for payee in payees { paid_by.push((payee, payer)) }
    payees
  })

  :sorted(order) =
    graph.dependency_order(reached.keys(), paid_by) else panic("an Ownership has no loops")
  order
}
