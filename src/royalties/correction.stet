// Sends past income through the corrected ownership, and compares that with what was paid.
import json { Json }
import time { Date }
import ./amount { Amount, cents_in, units_in }
import ./columns { Columns }
import ./flow { Revenue }
import ./fraction { Fraction }
import ./money { Money }
import ./ownership { Account, Ownership }
import ./period { Period }
import ./ratio { Ratio }
import ./refusal { Refusal, Side }
import ./statement { Statement, total_of }
import ./tally { Tally, amount_for, cents_for, value_for }
import ./terms { Name, Terms, Territory }

fn revenue_on(statement: Statement) -> Revenue {
  Statement { song, territory, period, amount, .. } = statement
  Revenue { song, territory, period, amount }
}

spec fn revenues_on(statements: [Statement]) -> [Revenue] {
  statements.map(each => Revenue {
    song: each.song,
    territory: each.territory,
    period: each.period,
    amount: each.amount,
  })
}

spec fn without_payments(statements: [Statement]) -> [Statement] {
  statements.filter(each => each.paid is none)
}

// The exact cents that the terms give to an account.
pub spec fn exactly_due(statements: [Statement], terms: Terms, account: Account) -> Ratio {
  flow.part_for(revenues_on(statements), terms, :only(account))
}

// What's listed, plus what the old terms give the account from the statements that list nothing.
pub spec fn exactly_paid(statements: [Statement], before: Terms, account: Account) -> Ratio {
  exactly_due(without_payments(statements), before, account)
    .plus(ratio.whole(statements.sum(statement => statement.listed_for(account))))
}

pub data Line { account: Account, paid: Money, due: Money }

// This is positive if the account was underpaid, and negative if it was overpaid.
pub fn Line.balance(self) -> Money { @due - @paid }

// The sum of the lines' balances, in cents.
pub spec fn net(lines: [Line]) -> Int { lines.sum(line => line.due.units - line.paid.units) }

// Whether both amounts and the balance are less than a cent from exact. So rounding can't turn a
// gain into a debt, or give a balance to someone whose income didn't change.
pub spec fn Line.rounds(self, paid: Ratio, due: Ratio) -> Bool {
  paid.is_near(@paid.units)
    and due.is_near(@due.units)
    and due.minus(paid).is_near(@due.units - @paid.units)
    and (paid != due or @paid == @due)
}

// An account can only be left out if both of its exact amounts are zero.
pub spec fn shows(lines: [Line], account: Account, paid: Ratio, due: Ratio) -> Bool {
  line = lines.first_where(each => each.account == account)
    else return paid == ratio.zero() and due == ratio.zero()

  line.rounds(paid, due)
}

// What became of the income on one song's statements, and what should have.
pub type SongCorrection {
  pub readonly song: Name,
  pub readonly income: Money,
  pub readonly lines: List<Line>,
}
  claim @lines.sum(line => line.paid) == @income
  claim @lines.sum(line => line.due) == @income
  claim net(@lines) == 0

pub spec fn statements_of(song: Name, statements: [Statement]) -> [Statement] {
  statements.filter(statement => statement.song == song)
}

// Whether this is the right correction for a song's own statements.
pub spec fn SongCorrection.corrects(self, own: [Statement], before: Terms, after: Terms) -> Bool {
  opaque
  amount.is_nearest(@income.units, own.sum(statement => statement.amount.units()))
    and flow.all_routes_end(revenues_on(without_payments(own)), before)
    and flow.all_routes_end(revenues_on(own), after)
    and @lines.all_distinct(line => line.account)
    and every account: Account {
      shows(@lines, account, exactly_paid(own, before, account), exactly_due(own, after, account))
    }
}

// Whether the songs are those on the statements, once each, and each is corrected rightly.
pub spec fn correct_all(
  songs: [SongCorrection],
  statements: [Statement],
  before: Terms,
  after: Terms,
) -> Bool {
  opaque
  songs.all_distinct(each => each.song)
    and (every statement in statements {
      any each in songs { each.song == statement.song }
    })
    and every each in songs {
      own = statements_of(each.song, statements)
      not own.is_empty() and each.corrects(own, before, after)
    }
}

pub spec fn counted(statements: [Statement], with_splits: Set<Name>) -> [Statement] {
  statements.filter(statement => not statement.is_skipped(with_splits))
}

// Returns a correction for each song that has statements which aren't skipped, in order of name.
pub fn correct(
  statements: [Statement],
  before: Ownership,
  after: Ownership,
  with_splits: Set<Name>,  // A skippable statement only counts if it's for one of these songs.
) -> List<SongCorrection> {
  claim if succeeds {
    correct_all(result, counted(statements, with_splits), before.terms, after.terms)
  }

  check_amounts(statements)
  by_song = counted_by_song(statements, with_splits)
  prove every _, own in by_song {
    every statement in own { statement.adds_up() }
  }

  names = by_song.keys().sorted()
  prove names.all_distinct(name => name)
  songs = names.map(song => correct_song(song, by_song[song], before, after))
  prove every at, each in songs {
    each.song == names[at] and each.corrects(by_song[names[at]], before.terms, after.terms)
  }

  prove songs.all_distinct(each => each.song)
  prove every statement in counted(statements, with_splits) { names.has(statement.song) }
  songs
}

spec fn are_by_song(groups: Map<Name, List<Statement>>, statements: [Statement]) -> Bool {
  (every statement in statements { groups.has(statement.song) }) and every song, own in groups {
    not own.is_empty() and identical(own, statements_of(song, statements))
  }
}

// A `filter` and a `group_by` would copy each of what may be millions of statements twice.
fn counted_by_song(statements: [Statement], with_splits: Set<Name>) -> Map<Name, List<Statement>> {
  claim are_by_song(result, counted(statements, with_splits))

  var by_song = Map<Name, List<Statement>>()
  for at, statement in statements {
    invariant are_by_song(by_song, counted(statements[..at], with_splits))

    if not statement.is_skipped(with_splits) {
      by_song.get_or_insert(statement.song, []).push(statement)
    }
  }

  by_song
}

fn check_amounts(statements: [Statement]) {
  claim if succeeds {
    every statement in statements { statement.adds_up() }
  }

  if gross_of(statements) > Amount.of(money.max_gross) { fail Refusal.too_much_money }

  // Money that's missing from a list of payments was paid by or to nobody that we could correct.
  for at, statement in statements {
    listed = statement.listed_amounts().sum()
    if statement.paid is not none and Amount.of(listed) != statement.amount {
      fail Refusal.unbalanced_statement(at + 1, statement.amount, listed)
    }
  }
}

// The statements and their listed payments in all, ignoring signs.
fn gross_of(statements: [Statement]) -> Amount {
  var gross = Amount.of(0)
  for statement in statements {
    gross = gross.plus(statement.amount.abs())
    for payment in statement.listed_amounts() { gross = gross.plus(Amount.of(payment).abs()) }
  }

  gross
}

fn what_was_paid(statements: [Statement], before: Ownership) -> Tally {
  proved require every statement in statements { statement.adds_up() }
  claim if succeeds {
    tally.total(result) == cents_in(statements.sum(each => each.amount.units()))
  }

  claim if succeeds {
    every account: Account {
      tally.value_for(result, account) == exactly_paid(statements, before.terms, account)
    }
  }

  claim if succeeds {
    flow.all_routes_end(revenues_on(without_payments(statements)), before.terms)
  }

  unlisted = statements.filter_map(each => if each.paid is none { revenue_on(each) } else { none })
  prove unlisted == revenues_on(without_payments(statements))
  var paid = distribute(:before, before, unlisted)
  listed = statements.flat_map(statement => statement.listed_payments())
  prove listed.sum(payment => payment.1.units) == statements.sum(each => each.listed_cents())
  prove every account: Account {
    cents_for(listed, account) == statements.sum(each => each.listed_for(account))
  }

  spec listed_cents = listed.sum(payment => payment.1.units)
  prove unlisted.sum(each => each.amount.units())
    == statements.sum(each => each.amount.units() - units_in(each.listed_cents()))
  proof {
    sum_scaled(
      statements,
      units_in(1),
      each => each.listed_cents(),
      each => units_in(each.listed_cents()),
    )
    prove unlisted.sum(each => each.amount.units()) + units_in(listed_cents)
      == statements.sum(each => each.amount.units())
    amount.whole_cents(listed_cents)
    amount.cents_add(unlisted.sum(each => each.amount.units()), units_in(listed_cents))
  }

  tally.credit_all(edit paid, listed)
  paid
}

pub fn distribute(side: Side, ownership: Ownership, revenues: [Revenue]) -> Tally {
  flow.distribute(ownership, revenues) catch gap { fail Refusal.unowned(side, gap) }
}

fn correct_song(
  song: Name,
  statements: [Statement],
  before: Ownership,
  after: Ownership,
) -> SongCorrection {
  proved require every statement in statements { statement.adds_up() }
  claim if succeeds {
    result.song == song and result.corrects(statements, before.terms, after.terms)
  }

  exact = total_of(statements)
  income = exact.rounded() else panic("a case's money fits in an Int")
  proof amount.nearest_is_near(income.units, exact.units())
  paid = what_was_paid(statements, before)
  due = distribute(:after, after, statements.map(statement => revenue_on(statement)))
  SongCorrection { song, income, lines: round_lines(exact.cents(), income, paid, due) }
}

fn round_lines(exact: Fraction, income: Money, paid: Tally, due: Tally) -> List<Line> {
  proved require tally.total(paid) == exact.value() and tally.total(due) == exact.value()
  proved require exact.value().is_near(income.units)
  claim result.sum(line => line.paid) == income and result.sum(line => line.due) == income
  claim result.all_distinct(line => line.account)
  claim every account: Account {
    shows(result, account, value_for(paid, account), value_for(due, account))
  }

  accounts = bystanders_first(paid, due)
  rounding = money.exact_cents(income).minus(exact)
  var totals = Columns.new(rounding), lines = List<Line>()
  for at, account in accounts {
    invariant lines.map(line => line.account) == accounts[..at]
    invariant totals.paid.exact.value()
      == rounding.value().plus(tally.subtotal(paid, accounts[..at]))
    invariant totals.due.exact.value() == rounding.value().plus(tally.subtotal(due, accounts[..at]))
    invariant totals.paid.cents == lines.sum(line => line.paid.units)
    invariant totals.due.cents == lines.sum(line => line.due.units)
    invariant every line in lines {
      line.rounds(value_for(paid, line.account), value_for(due, line.account))
    }

    (paid_cents, due_cents) = totals.add_row(amount_for(paid, account), amount_for(due, account))
    lines.push(Line { account, paid: paid_cents, due: due_cents })
    proof {
      tally.subtotal_grows(paid, accounts, at)
      tally.subtotal_grows(due, accounts, at)
      ratio.plus_regroups(
        rounding.value(),
        tally.subtotal(paid, accounts[..at]),
        value_for(paid, account),
      )
      ratio.plus_regroups(
        rounding.value(),
        tally.subtotal(due, accounts[..at]),
        value_for(due, account),
      )
    }
  }

  proof {
    tally.total_by_account(paid, accounts)
    tally.total_by_account(due, accounts)
    ratio.minus_undoes(exact.value(), ratio.whole(income.units))
  }

  prove totals.paid.cents == income.units and totals.due.cents == income.units
  in_order(lines)
}

// Bystanders, whose exact income didn't change, are rounded first, so that their cents don't depend
// on how the others' shares changed.
fn bystanders_first(paid: Tally, due: Tally) -> List<Account> {
  claim tally.lists_each_once(result, paid) and tally.lists_each_once(result, due)

  accounts = Set.of(paid.keys() + due.keys()).keys()
  var changed = Set<Account>()
  for account in accounts {
    if not amount_for(paid, account).is_worth(amount_for(due, account)) { changed.add(account) }
  }

  accounts.sorted_by(account => (changed.has(account), account.order()))
}

fn in_order(lines: [Line]) -> List<Line> {
  claim is_permutation(result, lines)
  claim if lines.all_distinct(line => line.account) { result.all_distinct(line => line.account) }

  lines.sorted_by(line => line.account.order())
}

spec fn paid_to(account: Account, lines: [Line]) -> Int {
  lines.sum(line => if line.account == account { line.paid.units } else { 0 })
}

spec fn due_to(account: Account, lines: [Line]) -> Int {
  lines.sum(line => if line.account == account { line.due.units } else { 0 })
}

// Whether each account in the songs has one total, which is the sum of its lines.
pub spec fn are_totals_of(totals: [Line], songs: [SongCorrection]) -> Bool {
  totals.all_distinct(total => total.account)
    and (every song in songs {
      every line in song.lines {
        any total in totals { total.account == line.account }
      }
    })
    and every total in totals {
      total.paid.units == songs.sum(song => paid_to(total.account, song.lines))
        and total.due.units == songs.sum(song => due_to(total.account, song.lines))
    }
}

type Totals = Map<Account, Line>

spec fn is_by_account(totals: Totals) -> Bool {
  every account, total in totals { total.account == account }
}

// Adds up each account's lines over all of the songs.
pub fn balances(songs: [SongCorrection]) -> List<Line> {
  claim net(result) == 0
  claim are_totals_of(result, songs)

  var totals = Totals()
  for at, song in songs {
    invariant net(totals.values()) == 0 and is_by_account(totals)
    invariant every done in songs[..at] {
      every line in done.lines { totals.has(line.account) }
    }

    invariant every account: Account {
      (totals.get(account)?.paid.units else 0)
          == songs[..at].sum(done => paid_to(account, done.lines))
        and (totals.get(account)?.due.units else 0)
          == songs[..at].sum(done => due_to(account, done.lines))
    }

    add_lines(edit totals, song.lines)
  }

  in_order(totals.values())
}

spec fn has_added(after: Totals, before: Totals, lines: [Line]) -> Bool {
  is_by_account(after)
    and net(after.values()) == net(before.values()) + net(lines)
    and every account: Account {
      (now, was) = (after.get(account), before.get(account))
      (now is not none) == (was is not none or any line in lines { line.account == account })
        and (now?.paid.units else 0) == (was?.paid.units else 0) + paid_to(account, lines)
        and (now?.due.units else 0) == (was?.due.units else 0) + due_to(account, lines)
    }
}

fn add_lines(edit totals: Totals, lines: [Line]) {
  proved require is_by_account(totals)
  claim has_added(totals, old totals, lines)

  for at, line in lines {
    invariant has_added(totals, old totals, lines[..at])

    total = totals.get(line.account) else Line { ..line, paid: 0, due: 0 }
    totals[line.account] = Line { ..line, paid: total.paid + line.paid, due: total.due + line.due }
  }
}
