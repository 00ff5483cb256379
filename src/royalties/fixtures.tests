// Helpers that several modules' tests share.
import json
import time { Date }
import ./amount { Amount, Rate }
import ./line { Line }
import ./money { Money }
import ./period { Period }
import ./reconcile { Case, Report, reconcile }
import ./statement { Payments, Statement }
import ./statement_file { Headers, StatementFile }
import ./terms { Name, Terms }

// A plain `replace` says nothing if it misses, and the test would then pass for the wrong reason.
pub fn edited(text: Str, original: Str, replacement: Str) -> Text {
  if text.count(original) != 1 { panic("{original} isn't in the text just once") }
  text.replace(original, replacement)
}

// The statements in a file whose rows each have a song, a territory, a period and an amount.
pub fn read_rows(
  rows: [Text],
  rate: Str = "1",
  titles: Map<Text, Text> = Map(),
  skip_other_songs: Bool = false,
) -> List<Statement> {
  file = StatementFile {
    file: "rows.csv",
    columns: Headers { song: "song", territory: "territory", period: "period", amount: "amount" },
    rate: Rate.read(rate) else panic("that's a rate"),
    titles,
    skip_other_songs,
  }

  file.statements("song,territory,period,amount\n{rows.join("\n")}")
}

pub fn earned(song: Name, amount: Money) -> Statement {
  Statement {
    song,
    territory: "US",
    period: Period.on(Date { year: 2025, month: 6, day: 30 }),
    amount: Amount.of(amount),
  }
}

pub fn earned_exactly(text: Str) -> Statement {
  Statement { ..earned("A", 0), amount: Amount.read(text) else panic("that's an amount") }
}

pub fn paid_out(amount: Money, payments: Str) -> Statement {
  Statement { ..earned("A", amount), paid: json.decode_strict<Payments>(payments) }
}

pub fn summary(lines: [Line]) -> Text {
  lines.map(line => "{line.account} {line.paid} > {line.due}").join(", ")
}

fn report_after_change(statements: [Statement], before: Str, after: Str) -> Report {
  reconcile(Case { before: owned_by(before), changes: owned_by(after), statements })
}

fn owned_by(owners: Str) -> Terms {
  json.decode_strict<Terms>(`{"splits": {"A": [{"owners": ` + owners + "}]}}")
}

// The balances after the owners of song A change.
pub fn after_change(statements: [Statement], before: Str, after: Str) -> Text {
  summary(report_after_change(statements, before, after).balances)
}

// What song A earned, once Theo turns out to own half of it.
pub fn after_halving(amounts: [Str]) -> Text {
  statements = amounts.map(text => earned_exactly(text))
  report = report_after_change(statements, `{"Mara": "100%"}`, `{"Mara": "50%", "Theo": "50%"}`)
  "{report.songs[0].income}: {summary(report.songs[0].lines)}"
}
