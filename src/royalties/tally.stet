// Exact amounts, added up by account or by any other key.
import ./fraction { Fraction }
import ./ownership { Account }

pub type Tally = Map<Account, Fraction>

pub fn amount_for(amounts: Tally, account: Account) -> Fraction {
  amounts.get(account) else Fraction.whole(0)
}

pub fn add_to<K: Key + Copy + Owned>(edit amounts: Map<K, Fraction>, key: K, amount: Fraction) {
  edit so_far = amounts.get_or_insert(key, Fraction.whole(0))
  so_far = so_far.plus(amount)
}
