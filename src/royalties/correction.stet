// Sends past income through the corrected ownership, and compares that with what was paid.
import ./amount { cents_in, units_in }
import ./flow { Revenue }
import ./line { Line, net, round_lines, shows }
import ./money { Money }
import ./money_limit
import ./ownership { Account, Ownership }
import ./ratio { Ratio }
import ./refusal { Refusal }
import ./statement { Statement, total_of }
import ./tally { Tally, cents_for }
import ./terms { Name, Terms }

fn revenue_on(statement: Statement) -> Revenue {
  Statement { song, territory, period, amount, .. } = statement
  Revenue { song, territory, period, amount }
}

spec fn revenues_on(statements: [Statement]) -> [Revenue] {
  statements.map(each => Revenue {
    song: each.song,
    territory: each.territory,
    period: each.period,
    amount: each.amount,
  })
}

spec fn without_payments(statements: [Statement]) -> [Statement] {
  statements.filter(each => each.paid is none)
}

// The exact cents that the terms give to an account.
pub spec fn exactly_due(statements: [Statement], terms: Terms, account: Account) -> Ratio {
  flow.part_for(revenues_on(statements), terms, :only(account))
}

// What's listed, plus what the old terms give the account from the statements that list nothing.
pub spec fn exactly_paid(statements: [Statement], before: Terms, account: Account) -> Ratio {
  exactly_due(without_payments(statements), before, account)
    .plus(ratio.whole(statements.sum(statement => statement.listed_for(account))))
}

// What became of the income on one song's statements, and what should have.
pub type SongCorrection {
  pub readonly song: Name,
  pub readonly income: Money,
  pub readonly lines: List<Line>,
}
  claim @lines.sum(line => line.paid) == @income
  claim @lines.sum(line => line.due) == @income
  claim net(@lines) == 0

pub spec fn statements_of(song: Name, statements: [Statement]) -> [Statement] {
  statements.filter(statement => statement.song == song)
}

// Whether this is the right correction for a song's own statements.
pub spec fn SongCorrection.corrects(self, own: [Statement], before: Terms, after: Terms) -> Bool {
  opaque
  amount.is_nearest(@income.units, own.sum(statement => statement.amount.units()))
    and flow.all_routes_end(revenues_on(without_payments(own)), before)
    and flow.all_routes_end(revenues_on(own), after)
    and @lines.all_distinct(line => line.account)
    and every account: Account {
      shows(@lines, account, exactly_paid(own, before, account), exactly_due(own, after, account))
    }
}

// Whether the songs are those on the statements, once each, and each is corrected rightly.
pub spec fn correct_all(
  songs: [SongCorrection],
  statements: [Statement],
  before: Terms,
  after: Terms,
) -> Bool {
  opaque
  songs.all_distinct(each => each.song)
    and (every statement in statements {
      any each in songs { each.song == statement.song }
    })
    and every each in songs {
      own = statements_of(each.song, statements)
      not own.is_empty() and each.corrects(own, before, after)
    }
}

// Returns a correction for each song on the statements, in order of name.
pub fn correct(
  statements: [read Statement],
  before: Ownership,
  after: Ownership,
) -> List<SongCorrection> {
  proved require money_limit.allows(statements)
  proved require every statement in statements { statement.adds_up() }
  claim if succeeds { correct_all(result, statements, before.terms, after.terms) }

  by_song = grouped_by_song(statements)
  prove every _, own in by_song {
    every statement in own { statement.adds_up() }
  }

  names = by_song.keys().sorted()
  prove names.all_distinct(name => name)
  songs = names.map(song => correct_song(song, by_song[song], before, after))
  prove every at, each in songs {
    each.song == names[at] and each.corrects(by_song[names[at]], before.terms, after.terms)
  }

  prove songs.all_distinct(each => each.song)
  prove every statement in statements { names.has(statement.song) }
  songs
}

spec fn are_by_song(groups: Map<Name, List<Statement>>, statements: [Statement]) -> Bool {
  (every statement in statements { groups.has(statement.song) }) and every song, own in groups {
    not own.is_empty() and identical(own, statements_of(song, statements))
  }
}

fn grouped_by_song(statements: [read Statement]) -> Map<Name, List<Statement>> {
  claim are_by_song(result, statements)

  var by_song = Map<Name, List<Statement>>()
  for at, statement in statements {
    invariant are_by_song(by_song, statements[..at])

    by_song.get_or_insert(statement.song, []).push(statement)
  }

  by_song
}

fn what_was_paid(statements: [Statement], before: Ownership) -> Tally {
  proved require every statement in statements { statement.adds_up() }
  claim if succeeds {
    tally.total(result) == cents_in(statements.sum(each => each.amount.units()))
  }

  claim if succeeds {
    every account: Account {
      tally.value_for(result, account) == exactly_paid(statements, before.terms, account)
    }
  }

  claim if succeeds {
    flow.all_routes_end(revenues_on(without_payments(statements)), before.terms)
  }

  unlisted = statements.filter_map(each => if each.paid is none { revenue_on(each) } else { none })
  prove unlisted == revenues_on(without_payments(statements))
  var paid = flow.distribute(before, unlisted) catch gap { fail Refusal.unowned(:before, gap) }
  listed = statements.flat_map(statement => statement.listed_payments())
  prove listed.sum(payment => payment.1.units) == statements.sum(each => each.listed_cents())
  prove every account: Account {
    cents_for(listed, account) == statements.sum(each => each.listed_for(account))
  }

  spec listed_cents = listed.sum(payment => payment.1.units)
  prove unlisted.sum(each => each.amount.units())
    == statements.sum(each => each.amount.units() - units_in(each.listed_cents()))
  proof {
    sum_scaled(
      statements,
      units_in(1),
      each => each.listed_cents(),
      each => units_in(each.listed_cents()),
    )
    prove unlisted.sum(each => each.amount.units()) + units_in(listed_cents)
      == statements.sum(each => each.amount.units())
    amount.whole_cents(listed_cents)
    amount.cents_add(unlisted.sum(each => each.amount.units()), units_in(listed_cents))
  }

  tally.credit_all(edit paid, listed)
  paid
}

fn correct_song(
  song: Name,
  statements: [Statement],
  before: Ownership,
  after: Ownership,
) -> SongCorrection {
  proved require every statement in statements { statement.adds_up() }
  claim if succeeds {
    result.song == song and result.corrects(statements, before.terms, after.terms)
  }

  exact = total_of(statements)
  income = exact.rounded() else panic("a case's money fits in an Int")
  proof amount.nearest_is_near(income.units, exact.units())
  paid = what_was_paid(statements, before)
  revenues = statements.map(statement => revenue_on(statement))
  due = flow.distribute(after, revenues) catch gap { fail Refusal.unowned(:after, gap) }
  SongCorrection { song, income, lines: round_lines(exact.cents(), income, paid, due) }
}
