import json
import ./fixtures { read_rows }
import ./period { Period }
import ./reconcile { Case, Report, reconcile }
import ./refusal { Refusal }
import ./statement { Payments, Statement }
import ./terms { Terms, Territory }
import ./unmatched { Unmatched }

fn row(song: Name, written: Str, territory: Territory = "US") -> Statement {
  Statement {
    song,
    territory,
    period: Period.read("2025-06") else panic("that's a period"),
    amount: Amount.read(written) else panic("that's an amount"),
    is_skippable: true,
  }
}

fn line(song: Name, written: Str) -> Statement {
  Statement { ..row(song, written), is_skippable: false }
}

const alone = `{"splits": {"Tide": [{"owners": {"Mara": "100%"}}]}}`

fn report_for(statements: List<Statement>, before: Str = alone, changes: Str = `{}`) -> Report {
  reconcile(Case {
    before: json.decode_strict<Terms>(before),
    changes: json.decode_strict<Terms>(changes),
    statements,
  })
}

fn skipped_in(statements: List<Statement>, before: Str = alone) -> List<Text> {
  report_for(statements, before).skipped.map(each => "{each.song} {each.rows} {each.amount}")
}

test "songs with no splits are listed once each, in order, and earn nothing" {
  rows = [row("ash", "1"), row("Moss", "40"), row("Tide", "7"), row("Moss", "-40"), row("Elm", "2")]
  expect skipped_in(rows) == ["Elm 1 2.00", "Moss 2 0.00", "ash 1 1.00"]
  expect report_for(rows).songs.map(song => "{song.song} {song.income}") == ["Tide 7.00"]
}

test "a skipped song's total is rounded once, with a half going away from zero" {
  (first, second, total) =
    each(("0.0025", "0.0025", "0.01"), ("-0.0025", "-0.0025", "-0.01"), ("0.005", "-1e-20", "0.00"))
  expect skipped_in([row("Moss", first), row("Moss", second)]) == ["Moss 2 {total}"]
}

test "a song is only skipped if it's under neither side's splits" {
  expect report_for([row("Tide", "1")], `{}`, alone) fails Refusal.unowned(:before, _)
  expect report_for([row("Tide", "1")], alone, `{"splits": {"Tide": []}}`) fails Refusal.unowned(
    :after, _,
  )

  sampled = `{"splits": {"Tide": [{"samples": {"Moss": "100%"}}]}}`
  expect skipped_in([row("Moss", "1")], sampled) == ["Moss 1 1.00"]
  expect skipped_in([row("Moss", "1"), row("Tide", "1")], sampled) fails Refusal.unowned(:before, _)
}

test "a statement that isn't skippable is refused beside one that's skipped" {
  expect report_for([row("Moss", "1"), line("Moss", each("1", "0"))]) fails Refusal.unowned(
    :before, _,
  )
}

test "skipped rows share the limit on a case's money, ignoring signs" {
  expect skipped_in([row("Moss", "-1e16")]) == ["Moss 1 -10000000000000000.00"]
  expect report_for([
    row("Moss", "-1e16"),
    row(each("Moss", "Elm", "Tide"), "1e-20"),
  ]) fails Refusal.too_much_money
  expect report_for([row("Moss", "9e16"), row("Moss", "9e16")]) fails Refusal.too_much_money
}

test "a statement keeps its number in a refusal, after a row that's skipped" {
  unpaid = Statement { ..line("Tide", "1"), paid: Payments {} }
  expect report_for([row("Moss", "1"), unpaid]) fails Refusal.unbalanced_statement(2, _, _)
}

test "a skipped row is no match for a deal's song or a scope's territory" {
  terms = `
    {"splits": {"Tide": [{"owners": {"Mara": "100%"}}]},
      "deals": {"Mara": [{"songs": ["Moss"], "scope": {"territories": ["DE", "FR"]}}]}}
    `
  expect report_for([row("Moss", "1", "FR"), row("Tide", "1", "DE")], terms).unmatched
    == Unmatched { songs: ["Moss"], territories: ["FR"] }
}

test "a writer isn't billed because a row that took her income back has other capitals" {
  halved = `{"splits": {"Tide": [{"owners": {"Mara": "50%", "Theo": "50%"}}]}}`
  title = each("TIDE", "Tide\u{200b}")
  expect report_for(
    [row("Tide", "100"), row(title, "-100")],
    each(alone, `{}`),
    halved,
  ) fails Refusal.two_spellings("Tide", _)
}

test "a skipped song may look like another that has no splits" {
  expect skipped_in([row("Moss", "1"), row("MOSS", "2"), row("Tıde", "3")])
    == ["MOSS 1 2.00", "Moss 1 1.00", "Tıde 1 3.00"]

  with_deal = `{"deals": {"Mara": [{"songs": ["Moss"]}]}}`
  expect report_for([row("MOSS", "1")], with_deal).unmatched.songs == ["Moss"]
}

// The rows of a file that skips, with 1.00 for each title.
fn skippable_rows(rows: [Str], titles: Map<Text, Text>) -> List<Statement> {
  read_rows(rows.map(title => "{title},US,2025-06,1"), titles: titles, skip_other_songs: true)
}

// Titles that mean the same are spellings of one name.
table Title | text: Str               | meaning: Int {
  tide      | "Tide"                  | 0
  loud_tide | "TIDE"                  | 0
  live      | "Tide Live"             | 1
  loud_live | "TIDE LIVE"             | 1
  wide_live | "Tide \u{a0}Li\u{ad}ve" | 1
  accented  | "Tíde Live"             | 2
}

// Only Tide has splits.
type Target = tide | moss

test "a row is refused just when it would be skipped beside a spelling that would count" (
  files: [(List<Title>, List<(Title, Target)>); 2],
) {
  var statements = List<Statement>(), is_at_risk = false
  for (rows, renamings) in files {
    titles = Map.of_pairs(renamings)
    counting = [Title.tide] + titles.keys().filter(title => titles[title] == :tide)
    for title in rows {
      if titles.has(title) or title == :tide { continue }
      if counting.any(other => other.meaning == title.meaning) { is_at_risk = true }
    }

    written = Map.of_pairs(
      titles.map(
        (title, song) => (Text(title.text), Text(if song == :tide { "Tide" } else { "Moss" }))
      )
    )
    statements.append(skippable_rows(rows.map(title => title.text), written))
  }

  if is_at_risk {
    expect report_for(statements) fails Refusal.two_spellings(_, _)
  } else {
    expect report_for(statements) succeeds
  }
}

test "a row beside a similar title is only refused if it would be skipped" {
  rows = skippable_rows(["Tide"], Map.of_pairs([("TIDE", "Tide")]))
  expect report_for(rows).songs.map(song => "{song.song} {song.income}") == ["Tide 1.00"]
}

test "the title that a row is spelled like needn't be a name, and its song may be in `new` alone" {
  title = each("Ebb ", "Ebb\n", "EBB")
  rows = skippable_rows(["Ebb"], Map.of_pairs([("ebb", "Moss "), (Text(title), "Tide")]))
  expect report_for(rows, each(alone, `{}`), alone) fails Refusal.two_spellings(title, "Ebb")
}
