// Sends past income through the corrected ownership, and compares that with what was paid.
import json { Json }
import time { Date }
import ./flow { Income }
import ./fraction { Fraction }
import ./money { Money }
import ./ownership { Account, Ownership }
import ./ratio { Ratio }
import ./refusal { Refusal, Side }
import ./tally { Tally, amount_for }
import ./terms { Name, Terms, Territory }

// One line of a past royalty statement. A negative amount is income that was taken back.
pub data Statement is Json {
  song: Name,
  territory: Territory,
  date: Date,
  amount: Money,
  paid: Payments? = none,  // If this is none, the amount was paid as the old ownership says.
}

// Where a statement's money really went.
pub data Payments is Json { people: Map<Name, Money> = Map(), held: Map<Name, Money> = Map() }

spec fn Statement.listed_cents(self) -> Int {
  paid = @paid else return 0
  paid.people.values().sum(amount => amount.units) + paid.held.values().sum(amount => amount.units)
}

spec fn Statement.adds_up(self) -> Bool { @paid is none or @listed_cents() == @amount.units }

fn Statement.listed_payments(self) -> List<(Account, Money)> {
  claim result.sum(payment => payment.1.units) == @listed_cents()

  paid = @paid else return []
  paid.people.map((name, amount) => (Account.person(name), amount))
    + paid.held.map((dispute, amount) => (Account.held(dispute), amount))
}

fn Statement.listed_amounts(self) -> List<Money> { @listed_payments().map(((_, amount)) => amount) }

fn Statement.income(self) -> Income {
  Income { song: @song, territory: @territory, date: @date, amount: @amount }
}

pub data Line { account: Account, paid: Money, due: Money }

// This is positive if the account was underpaid, and negative if it was overpaid.
pub fn Line.balance(self) -> Money { @due - @paid }

// The sum of the lines' balances, in cents.
pub spec fn net(lines: [Line]) -> Int { lines.sum(line => line.due.units - line.paid.units) }

// What became of the income on one song's statements, and what should have.
pub type SongCorrection {
  pub readonly song: Name,
  pub readonly income: Money,
  pub readonly lines: List<Line>,
}
  claim @lines.sum(line => line.paid) == @income
  claim @lines.sum(line => line.due) == @income
  claim net(@lines) == 0

pub spec fn statements_of(song: Name, statements: [Statement]) -> [Statement] {
  statements.filter(statement => statement.song == song)
}

// Returns a correction for each song that has statements, in order of name.
pub fn correct(
  statements: [Statement],
  before: Ownership,
  after: Ownership,
) -> List<SongCorrection> {
  check_amounts(statements)
  by_song = statements.group_by(statement => statement.song)
  prove every song, own in by_song { identical(own, statements_of(song, statements)) }
  prove every _, own in by_song {
    every statement in own { statement.adds_up() }
  }

  by_song.keys().sorted().map(song => correct_song(song, by_song[song], before, after))
}

fn check_amounts(statements: [Statement]) {
  claim if succeeds {
    every statement in statements { statement.adds_up() }
  }

  amounts = statements.flat_map(statement => statement.listed_amounts() + [statement.amount])
  if not money.is_within_limit(amounts) { fail Refusal.too_much_money }

  // Money that's missing from a list of payments was paid by or to nobody that we could correct.
  for at, statement in statements {
    listed = statement.listed_amounts().sum()
    if statement.paid is not none and listed != statement.amount {
      fail Refusal.unbalanced_statement(at + 1, statement.amount, listed)
    }
  }
}

fn what_was_paid(statements: [Statement], before: Ownership) -> Tally {
  proved require every statement in statements { statement.adds_up() }
  claim if succeeds {
    tally.total(result) == ratio.whole(statements.sum(each => each.amount.units))
  }

  unlisted = statements.filter_map(each => if each.paid is none { each.income() } else { none })
  var paid = distribute(:before, before, unlisted)
  spec by_terms = unlisted.sum(each => each.amount.units)
  prove by_terms == statements.sum(each => if each.paid is none { each.amount.units } else { 0 })
  for at, statement in statements {
    invariant tally.total(paid)
      == ratio.whole(by_terms + statements[..at].sum(each => each.listed_cents()))

    proof ratio.wholes_add(
      by_terms + statements[..at].sum(each => each.listed_cents()),
      statement.listed_cents(),
    )
    credit_all(edit paid, statement.listed_payments())
  }

  paid
}

fn credit_all(edit paid: Tally, payments: [(Account, Money)]) {
  claim tally.total(paid)
    == tally.total(old paid).plus(ratio.whole(payments.sum(payment => payment.1.units)))

  proof ratio.identities(tally.total(paid))
  for at, (account, amount) in payments {
    spec so_far = payments[..at].sum(payment => payment.1.units)

    invariant tally.total(paid) == tally.total(old paid).plus(ratio.whole(so_far))

    proof ratio.wholes_regroup(tally.total(old paid), so_far, amount.units)
    tally.credit(edit paid, account, money.exact_cents(amount))
  }
}

pub fn distribute(side: Side, ownership: Ownership, incomes: [Income]) -> Tally {
  flow.distribute(ownership, incomes) catch gap { fail Refusal.unowned(side, gap) }
}

fn correct_song(
  song: Name,
  statements: [Statement],
  before: Ownership,
  after: Ownership,
) -> SongCorrection {
  proved require every statement in statements { statement.adds_up() }

  income = statements.sum(statement => statement.amount)
  paid = what_was_paid(statements, before)
  due = distribute(:after, after, statements.map(statement => statement.income()))
  SongCorrection { song, income, lines: round_lines(income, paid, due) }
}

fn round_lines(income: Money, paid: Tally, due: Tally) -> List<Line> {
  proved require tally.total(paid) == ratio.whole(income.units)
    and tally.total(due) == ratio.whole(income.units)
  claim result.sum(line => line.paid) == income and result.sum(line => line.due) == income

  // Bystanders, whose exact income didn't change, are rounded first. They're then rounded the same
  // way in both columns, so that none of them is billed for a cent of rounding.
  var accounts = Set.of(paid.keys() + due.keys()).keys()
  accounts.sort_by(
    account => (amount_for(paid, account) != amount_for(due, account), account.order())
  )

  paid_cents = tally.in_cents(paid, accounts, income)
  due_cents = tally.in_cents(due, accounts, income)
  var lines = List<Line>()
  for at, account in accounts {
    lines.push(Line { account, paid: paid_cents[at], due: due_cents[at] })
  }

  lines.sort_by(line => line.account.order())
  lines
}

// Adds up each account's lines over all of the songs.
pub fn balances(songs: [SongCorrection]) -> List<Line> {
  claim net(result) == 0

  var totals = Map<Account, Line>()
  for song in songs {
    invariant net(totals.values()) == 0

    for at, line in song.lines {
      invariant net(totals.values()) == net(song.lines[..at])

      total = totals.get(line.account) else Line { ..line, paid: 0, due: 0 }
      totals[line.account] = Line {
        ..line,
        paid: total.paid + line.paid,
        due: total.due + line.due,
      }
    }
  }

  totals.values().sorted_by(line => line.account.order())
}
