// Past income, and how it's written in a case's JSON.
import json { Json }
import time { Date }
import ./amount { Amount, units_in }
import ./money { Money }
import ./money_limit
import ./ownership { Account }
import ./period { Period }
import ./refusal { Refusal }
import ./tally { cents_for }
import ./terms { Name, Territory }

// One line of a past royalty statement. A negative amount is income that was taken back.
pub data Statement {
  song: Name,
  territory: Territory,
  period: Period,  // The amount is spread evenly over these days.
  amount: Amount,
  paid: Payments? = none,      // If this is none, the amount was paid as the old ownership says.
  is_skippable: Bool = false,  // If so, it's skipped, and not refused, if its song has no splits.
  similar_titles: SimilarTitles? = none,
}

// The entries of a file's `titles` that are other spellings of a row's title, which has no entry of
// its own. The row can't be skipped if one of them stands for a song with splits.
pub type SimilarTitles = Frozen<Map<Text, Text>>

pub data WrittenStatement is Json {
  song: Name,
  territory: Territory,
  date: Date? = none,
  from: Date? = none,
  through: Date? = none,
  amount: Amount,
  paid: Payments? = none,
}

pub Statement is StandIn {
  rejection = "must have either a date, or both from and through, in that order"

  fn stand_in(self) -> WrittenStatement {
    WrittenStatement {
      song: @song,
      territory: @territory,
      from: Date.from_day_number(@period.first),
      through: Date.from_day_number(@period.last),
      amount: @amount,
      paid: @paid,
    }
  }

  fn from_stand_in(take written: WrittenStatement) -> Statement? {
    WrittenStatement { song, territory, date, from, through, amount, paid } = take written
    period = match (date, from, through) {
      (some(day), none, none) => Period.on(day)
      (none, some(first), some(last)) => try Period.of(first, last)
      else => return none
    }

    Statement { song, territory, period, amount, paid }
  }
}

// Where a statement's money really went.
pub data Payments is Json { people: Map<Name, Money> = Map(), held: Map<Name, Money> = Map() }

internal spec fn Statement.listed_cents(self) -> Int {
  paid = @paid else return 0
  paid.people.values().sum(amount => amount.units) + paid.held.values().sum(amount => amount.units)
}

internal spec fn Statement.listed_for(self, account: Account) -> Int {
  paid = @paid else return 0
  match account {
    :person(name) => paid.people.get(name)?.units else 0
    :held(dispute) => paid.held.get(dispute)?.units else 0
  }
}

internal spec fn Statement.adds_up(self) -> Bool {
  @paid is none or units_in(@listed_cents()) == @amount.units()
}

internal fn Statement.listed_payments(self) -> List<(Account, Money)> {
  claim result.sum(payment => payment.1.units) == @listed_cents()
  claim every account: Account { cents_for(result, account) == @listed_for(account) }

  paid = @paid else return []
  paid.people.map((name, amount) => (Account.person(name), amount))
    + paid.held.map((dispute, amount) => (Account.held(dispute), amount))
}

pub fn total_of(statements: [Statement]) -> Amount {
  claim result.units() == statements.sum(statement => statement.amount.units())

  var total = Amount.of(0)
  for statement in statements { total = total.plus(statement.amount) }
  total
}

// Money that's missing from a list of payments was paid by or to nobody that we could correct.
pub fn refuse_unbalanced(statements: [Statement]) {
  proved require money_limit.allows(statements)
  claim if succeeds {
    every statement in statements { statement.adds_up() }
  }

  for at, statement in statements {
    listed = statement.listed_payments().sum(payment => payment.1)
    if statement.paid is not none and Amount.of(listed) != statement.amount {
      fail Refusal.unbalanced_statement(at + 1, statement.amount, listed)
    }
  }
}
