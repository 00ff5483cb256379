// Takes a whole case from its terms and statements to a report.
import json { Json }
import ./chain
import ./correction { SongCorrection }
import ./disputes
import ./forecast { Income }
import ./fraction { Fraction, Share }
import ./line { Line, net }
import ./money_limit
import ./names { Names }
import ./ownership { Account, Ownership }
import ./payout { Earnings, is_part_of }
import ./plan { Balance, Payday, Plan, Round }
import ./refusal { Refusal, Side }
import ./selection { Selection }
import ./skipped { SkippedSong }
import ./spelling
import ./statement { Statement }
import ./terms { Terms }
import ./totals
import ./unmatched { Unmatched }

const half: Share = Fraction.of(1, 2)

pub data Case {
  before: Terms = Terms {},   // the ownership that past statements were paid by
  changes: Terms = Terms {},  // Each song or person here replaces all that `before` has for it.
  statements: List<Statement>,
  forecast: List<Income> = [],    // the future royalties to settle from
  recoupment_rate: Share = half,  // the most to withhold from an overpaid person's royalties
}

pub Case is Json {
  before as "old"
  changes as "new"
}

pub spec fn Case.skips(self, statement: Statement) -> Bool {
  statement.is_skippable
    and not (@before.splits.has(statement.song) or @changes.splits.has(statement.song))
}

pub spec fn Case.counted(self) -> [Statement] {
  @statements.filter(statement => not @skips(statement))
}

internal spec fn Case.skipped(self) -> [Statement] {
  @statements.filter(statement => @skips(statement))
}

pub data Report {
  skipped: List<SkippedSong>,
  songs: List<SongCorrection>,
  balances: List<Line>,  // each account's total over all of the songs
  plan: Plan,
  unmatched: Unmatched,
}

// Whether the plan moves the account at this position toward 0 from its balance, and never past it.
pub spec fn settles(planned: Plan, at: Int, balance: Int) -> Bool {
  left = planned.unsettled.get(at) else return false
  plan.adjusted(planned.rounds, at) + left.balance.units == balance
    and is_part_of(left.balance.units, balance)
    and every number, round in planned.rounds {
      round.payouts.get(at) is some(payout)
        and is_part_of(payout.adjustment.units, balance)
        and payout.balance.units == balance - plan.adjusted(planned.rounds[..=number], at)
    }
}

// Whether a round's earnings are just what each fund was really paid beyond its due.
pub spec fn frees_spare_funds(round: Round, balances: [Line]) -> Bool {
  round.date is none and every at, payout in round.payouts {
    if payout.account is :held(_) and balances.get(at) is some(line) {
      payout.earned.units == max(min(line.paid.units, line.paid.units - line.due.units), 0)
    } else {
      payout.earned == 0
    }
  }
}

// Whether no person gets a cent in a round that leaves a held fund short.
pub spec fn keeps_disputed_money_held(round: Round) -> Bool {
  is_fund_short = any payout in round.payouts { payout.account is :held(_) and payout.balance > 0 }
  every payout in round.payouts {
    if is_fund_short and payout.account is :person(_) {
      payout.earned == 0 and payout.adjustment == 0
    }
  }
}

pub fn reconcile(case: Case) -> Report fails Refusal {
  spec corrected = case.before.with_changes(case.changes)

  // The songs follow from the statements and the terms, and the balances from the songs.
  claim if succeeds {
    correction.correct_all(result.songs, case.counted(), case.before, corrected)
  }

  claim if succeeds { totals.are_totals_of(result.balances, result.songs) }
  claim if succeeds { net(result.balances) == 0 }

  // The statements that those leave out are listed, and no song with splits loses any income.
  claim if succeeds { skipped.are_listed(result.skipped, case.skipped()) }
  claim if succeeds {
    every each in result.skipped { not corrected.splits.has(each.song) }
  }

  // No statement is lost, and none is skipped unless the case asks.
  claim if succeeds {
    every statement in case.statements {
      (any each in result.songs { each.song == statement.song })
        or (statement.is_skippable and any each in result.skipped { each.song == statement.song })
    }
  }

  // Flawed ownership never gets a report.
  claim if succeeds {
    case.before.has_whole_splits() and case.changes.has_whole_splits()
  }

  claim if succeeds {
    case.before.has_cuts_within_whole() and case.changes.has_cuts_within_whole()
  }

  claim if succeeds {
    chain.never_loops(case.before) and chain.never_loops(corrected)
  }

  claim if succeeds {
    chain.is_unambiguous(case.before) and chain.is_unambiguous(corrected)
  }

  claim if succeeds {
    disputes.are_held(case.before) and disputes.are_held(corrected)
  }

  // The plan lists each account once, and its only money is the funds' and the forecast's.
  claim if succeeds { result.plan.unsettled.all_distinct(each => each.account) }
  claim if succeeds {
    result.plan.rounds.first() is some(first)
      and frees_spare_funds(first, result.balances)
      and forecast.is_paid_by(result.plan.rounds[1..], case.forecast, corrected)
  }

  claim if succeeds { keeps_disputed_money_held(result.plan.rounds[0]) }
  claim if succeeds {
    every round in result.plan.rounds {
      plan.is_fair(round, result.plan.unsettled, case.recoupment_rate)
    }
  }

  claim if succeeds {
    every at, line in result.balances {
      settles(result.plan, at, line.due.units - line.paid.units)
        and result.plan.unsettled[at].account == line.account
    }
  }

  // Someone who only earns in the future is left alone.
  claim if succeeds {
    every at in result.balances.size..result.plan.unsettled.size { settles(result.plan, at, 0) }
  }

  // No deal or scope misses without a word.
  claim if succeeds { unmatched.are_listed(result.unmatched, case) }

  // A case with several faults is refused for the first that these steps come to.
  before = checked(:before, case.before)
  after = checked(:after, case.before.with_changes(case.changes))
  selection = Selection.of(case)
  names = Names.of(case, selection.counted)
  spelling.refuse_lookalikes(names, selection)
  spelling.refuse_misspelled_changes(case, names)
  money_limit.check_statements(case.statements)
  proof money_limit.allows_each_part(case)
  statement.refuse_unbalanced(case.statements)

  songs = correction.correct(selection.counted, before, after)
  balances = totals.balances(songs)
  paydays = forecast.paydays(case.forecast, after)
  accounts = opening(balances, paydays)
  planned = plan.settle(accounts, released(balances), paydays, case.recoupment_rate)
  prove every round in planned.rounds { plan.has_accounts(round, accounts) }
  prove frees_spare_funds(planned.rounds[0], balances)

  // Without this step, the claim that disputed money stays held takes a long search.
  proof release_keeps_it_held(planned.rounds[0], accounts, case.recoupment_rate)
  proof forecast.rounds_pay_it(planned.rounds[1..], accounts, paydays, case.forecast, after.terms)
  Report {
    skipped: skipped.by_song(selection.skipped),
    songs,
    balances,
    plan: planned,
    unmatched: unmatched.find(case, selection.counted, names),
  }
}

// A fund is only left short if the funds took the whole release, which leaves people none to share.
proof fn release_keeps_it_held(round: Round, accounts: [Balance], rate: Share) {
  require round.date is none and plan.is_fair(round, accounts, rate)
  require every payout in round.payouts {
    is_part_of(payout.adjustment.units, payout.balance.units + payout.adjustment.units)
      and (payout.account is :held(_) or payout.earned == 0)
  }

  claim keeps_disputed_money_held(round)
}

fn checked(side: Side, terms: Terms) -> Ownership {
  claim if succeeds { identical(result.terms, terms) and chain.never_loops(terms) }
  claim if succeeds { disputes.are_held(terms) } by { disputes.whole_terms_hold_them(terms) }

  Ownership.of(terms) catch flaw { fail Refusal.flawed(side, flaw) }
}

spec fn are_spare(amounts: Map<Account, Earnings>, balances: [Line]) -> Bool {
  (every account, _ in amounts {
    account is :held(_) and any line in balances { line.account == account }
  })
    and every line in balances {
      spare = max(line.paid.units - max(line.due.units, 0), 0)
      if line.account is :held(_) { (amounts.get(line.account)?.units else 0) == spare }
    }
}

// What each held fund has beyond its due. If its share was of income that was taken back, a fund
// can owe more than it was ever paid, and the rest has to come from its future income.
fn released(balances: [Line]) -> Map<Account, Earnings> {
  proved require balances.all_distinct(line => line.account)
  claim are_spare(result, balances)

  var amounts = Map<Account, Earnings>()
  for line in balances {
    spare = line.paid - max(line.due, 0)
    if line.account is :held(_) and spare > 0 { amounts[line.account] = spare }
  }

  amounts
}

// The balances to settle, followed by a zero for each account that only earns in the future.
fn opening(balances: [Line], paydays: [Payday]) -> List<Balance> {
  proved require balances.all_distinct(line => line.account)
  claim result.all_distinct(each => each.account)
  claim every payday in paydays { plan.lists_all(result, payday.earned) }
  claim result.size >= balances.size
  claim every at in balances.size..result.size { result[at].balance == 0 }
  claim every at, line in balances {
    result[at].account == line.account and result[at].balance == line.due - line.paid
  }

  var listed = balances.map(line => Balance { account: line.account, balance: line.balance() })
  var seen = Set.of(balances.map(line => line.account))
  for done, payday in paydays {
    invariant seen.keys() == listed.map(each => each.account)
    invariant every day in paydays[..done] {
      every each, _ in day.earned { seen.has(each) }
    }

    for account, _ in payday.earned {
      invariant seen.keys() == listed.map(each => each.account)
      invariant every day in paydays[..done] {
        every each, _ in day.earned { seen.has(each) }
      }

      invariant every each, _ in payday.earned { _rest.has(each) or seen.has(each) }

      if seen.add(account) { listed.push(Balance { account, balance: 0 }) }
    }
  }

  listed
}
