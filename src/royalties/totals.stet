// Adds up each account's lines over all of the songs.
import ./correction { SongCorrection }
import ./line { Line, in_order, net }
import ./ownership { Account }

spec fn paid_to(account: Account, lines: [Line]) -> Int {
  lines.sum(line => if line.account == account { line.paid.units } else { 0 })
}

spec fn due_to(account: Account, lines: [Line]) -> Int {
  lines.sum(line => if line.account == account { line.due.units } else { 0 })
}

// Whether each account in the songs has one total, which is the sum of its lines.
pub spec fn are_totals_of(totals: [Line], songs: [SongCorrection]) -> Bool {
  totals.all_distinct(total => total.account)
    and (every song in songs {
      every line in song.lines {
        any total in totals { total.account == line.account }
      }
    })
    and every total in totals {
      total.paid.units == songs.sum(song => paid_to(total.account, song.lines))
        and total.due.units == songs.sum(song => due_to(total.account, song.lines))
    }
}

type Totals = Map<Account, Line>

spec fn is_by_account(totals: Totals) -> Bool {
  every account, total in totals { total.account == account }
}

pub fn balances(songs: [SongCorrection]) -> List<Line> {
  claim net(result) == 0
  claim are_totals_of(result, songs)

  var totals = Totals()
  for at, song in songs {
    invariant net(totals.values()) == 0 and is_by_account(totals)
    invariant every done in songs[..at] {
      every line in done.lines { totals.has(line.account) }
    }

    invariant every account: Account {
      (totals.get(account)?.paid.units else 0)
          == songs[..at].sum(done => paid_to(account, done.lines))
        and (totals.get(account)?.due.units else 0)
          == songs[..at].sum(done => due_to(account, done.lines))
    }

    add_lines(edit totals, song.lines)
  }

  in_order(totals.values())
}

spec fn has_added(after: Totals, before: Totals, lines: [Line]) -> Bool {
  is_by_account(after)
    and net(after.values()) == net(before.values()) + net(lines)
    and every account: Account {
      (now, was) = (after.get(account), before.get(account))
      (now is not none) == (was is not none or any line in lines { line.account == account })
        and (now?.paid.units else 0) == (was?.paid.units else 0) + paid_to(account, lines)
        and (now?.due.units else 0) == (was?.due.units else 0) + due_to(account, lines)
    }
}

fn add_lines(edit totals: Totals, lines: [Line]) {
  proved require is_by_account(totals)
  claim has_added(totals, old totals, lines)

  for at, line in lines {
    invariant has_added(totals, old totals, lines[..at])

    total = totals.get(line.account) else Line { ..line, paid: 0, due: 0 }
    totals[line.account] = Line { ..line, paid: total.paid + line.paid, due: total.due + line.due }
  }
}
