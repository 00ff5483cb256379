// Writes a report as JSON, for another program to read.
import json { Json }
import time { Date }
import /song_splits { Account, Balance, Line, Money, Payout, Report, SkippedSong, Unmatched }
import ./input { FileTotal }

data ReportView is Json {
  files: List<FileView>?,
  skipped: List<SkippedSong>?,
  songs: List<SongView>,
  balances: List<LineView>,
  plan: List<RoundView>,
  unsettled: List<Balance>,
  unmatched: Unmatched?,
}

data FileView { file: Text, rows: Int, amount: Money }
data SongView { song: Text, income: Money, lines: List<LineView> }
data LineView { account: Account, paid: Money, due: Money, balance: Money }
data RoundView { date: Date?, payouts: List<Payout> }

pub fn render(files: [FileTotal], report: Report) -> Text {
  rounds =
    report.plan.rounds.map(round => RoundView { date: round.date, payouts: round.active_payouts() })
  file_views =
    files.map(each => FileView { file: each.file, rows: each.rows, amount: each.amount() })
  view = ReportView {
    files: if files.is_empty() { none } else { file_views },
    skipped: if report.skipped.is_empty() { none } else { report.skipped },
    songs: report.songs.map(song => SongView {
      song: song.song,
      income: song.income,
      lines: line_views(song.lines),
    }),
    balances: line_views(report.balances),
    plan: rounds.filter(round => not round.payouts.is_empty()),
    unsettled: report.plan.open_balances(),
    unmatched: if report.unmatched.is_empty() { none } else { report.unmatched },
  }

  "{json.encode(view)}\n"
}

fn line_views(lines: [Line]) -> List<LineView> {
  lines.map(line => LineView {
    account: line.account,
    paid: line.paid,
    due: line.due,
    balance: line.balance(),
  })
}
