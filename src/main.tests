// These tests run the real main on a simulated machine.
import server/scenarios { CommandResult, run_command }

const example: Str = embed "../examples/night-bus.json"
const example_report: Str = embed "../examples/night-bus.txt"

// Runs the command once, on a new machine that has these files.
pub fn run_main(arguments: Str, input: Str = "", files: [(Str, [u8])] = []) -> CommandResult {
  var printed = CommandResult {}
  scenarios.run(main, autostart: false, files: files, () => {
    printed = run_command(arguments, input: input)
  })

  printed
}

fn with_tool(scene: fn()) {
  scenarios.run(main, autostart: false, files: [("case.json", example)], scene)
}

// Runs the example with one edit.
fn run_edited(original: Str, replacement: Str) -> CommandResult {
  run_command("-", input: example.replace(original, replacement))
}

fn refused(message: Str) -> CommandResult {
  CommandResult { exit_code: 1, stderr: "song-splits: refused: {message}\n" }
}

fn malformed(message: Str) -> CommandResult {
  CommandResult { exit_code: 2, stderr: "song-splits: {message}\n" }
}

test "the example, from a file and from standard input" with scenarios {
  with_tool(() => {
    expect run_command("case.json") == CommandResult { stdout: example_report }
    expect run_command("-", input: example) == CommandResult { stdout: example_report }
  })
}

test "released funds are shown first, and a finished plan says so" with scenarios {
  case = `
    {"new": {"splits": {"A": [{"owners": {"Bo": "100%"}}]}},
      "statements": [{"song": "A", "territory": "US", "date": "2025-06-30", "amount": 5,
        "paid": {"held": {"hook": 5}}}]}
    `
  ending = """
    Release from held funds now
                   frees  adjustment  gets  balance
      Bo            0.00       +5.00  5.00     0.00
      (held) hook   5.00       -5.00  0.00     0.00

    Nothing is left to settle.

    """
  with_tool(() => {
    expect run_command("-", input: case).stdout.ends_with(ending)
  })
}

test "a refused case says why, and prints no balances" with scenarios {
  with_tool(() => {
    expect run_edited(`"Theo": "1/3"`, `"Theo": "33%"`)
      == refused(`new ownership: split 1 of "Night Bus" totals 299/300, not 100%`)
    expect run_edited(`"Theo": "1/3"}`, `"Theo": "1/6"}, "samples": {"Last Stop": "1/6"}`)
      == refused(`new ownership: "Night Bus" pays "Last Stop" pays "Night Bus", which is a loop`)
    expect run_edited(`"Nordlicht"`, `"Mara"`)
      == refused(`old ownership: "Mara" pays "Northlight" pays "Mara", which is a loop in DE`)
    expect run_edited(`"song": "Last Stop"`, `"song": "Lost Stop"`)
      == refused(`old ownership: "Lost Stop" has income but no split in US on 2026-06-30`)
    expect run_edited(`1500.00`, `1500.00, "paid": {"people": {"Mara": 15}}`)
      == refused("statement 3 is for 1500.00, but its payments total 15.00")
    expect run_edited(`"Mara": "2/3"`, `"Mara\u200b": "2/3"`)
      == refused(`"Mara" is spelled both "Mara" and "Mara<U+200B>"`)
  })
}

// Tide earned 100.00, and was all its writer's. She's now named again, with 60%, and Theo has 40%.
fn run_renamed(old_name: Str, new_name: Str) -> CommandResult {
  case = `
    {"old": {"splits": {"Tide": [{"owners": {"OLD": "100%"}}]}},
      "new": {"splits": {"Tide": [{"owners": {"NEW": "60%", "Theo": "40%"}}]}},
      "statements": [{"song": "Tide", "territory": "US", "date": "2025-06-30", "amount": 100}]}
    `
  run_command("-", input: case.replace("OLD", old_name).replace("NEW", new_name))
}

test "a writer isn't billed for how her name's capitals were typed" with scenarios {
  with_tool(() => {
    expect run_renamed("Mara", "mara") == refused(`"Mara" is spelled both "Mara" and "mara"`)
    expect run_renamed("Élise", "élise")
      == refused(`"Élise" is spelled both "<U+00C9>lise" and "<U+00E9>lise" ("élise")`)
    expect run_renamed("DJ Okoro", "dj  okoro")
      == refused(`"DJ Okoro" is spelled both "DJ Okoro" and "dj  okoro"`)
  })
}

test "a writer isn't billed because Greek drops its accents in capitals" with scenarios {
  (first, second) = each(("Νίκος", "ΝΙΚΟΣ"), ("Νίκος", "Νικος"), ("Μάιος", "ΜΑΪΟΣ"))
  case = each(
    halved.replace(`"Mara": "100%"`, `"OLD": "100%"`).replace("Mara", "NEW"),
    `"old": {"splits": {"Tide": [{"owners": {"Mara": "100%"}}], "OLD": [], "NEW": []}}`,
    `"old": {"splits": {"Tide": [{"disputed": {"OLD": "50%", "NEW": "50%"}}]}}`,
  )
  with_tool(() => {
    printed = run_statements([june_100], case.replace("OLD", first).replace("NEW", second))
    expect printed.exit_code == 1 and printed.stdout == ""
    expect printed.stderr.contains("\"{first}\" is spelled both")
    expect printed.stderr.contains("\"{second}\"")
  })
}

const june_100 = `"date": "2025-06-30", "amount": 100`

test "other Greek letters, and accents on other letters, still make two people" with scenarios {
  (first, second) = each(("Νίκος", "Νίκη"), ("Élise", "Elise"), ("Élise", "ELISE"))
  with_tool(() => {
    terms = halved.replace(`"Mara": "100%"`, "\"{first}\": \"100%\"").replace("Mara", second)
    expect Set.of(rows_under("All songs", run_statements([june_100], terms))) == Set.of([
      "{first} 100.00 0.00 -100.00",
      "{second} 0.00 50.00 +50.00",
      "Theo 0.00 50.00 +50.00",
    ])
  })
}

test "a new song that only a deal names is refused for a reason that's true" with scenarios {
  case = `
    {"statements": [], "new": {
      "splits": {"B": [{"owners": {"Bo": "100%"}}]},
      "deals": {"Bo": [{"songs": ["B"], "cuts": {"Pub": "10%"}}]}}}
    `
  with_tool(() => {
    expect run_command("-", input: case)
      == refused(`new ownership: "B" has no old splits and no income, and no song samples it`)
  })
}

test "input that can't be read exits with 2" with scenarios {
  with_tool(() => {
    expect run_command("x")
      == CommandResult { exit_code: 2, stderr: "song-splits: \"x\": no such file or folder\n" }
    expect run_command("").exit_code == 2

    misspelled = run_edited(`"disputed"`, `"dispute"`)
    expect misspelled.exit_code == 2 and misspelled.stderr.contains("dispute")
  })
}

test "--json has the balances, the plan and what's left" with scenarios {
  case = `
    {"new": {"splits": {"A": [{"owners": {"Bo": "100%"}}]}},
      "statements": [{"song": "A", "territory": "US", "date": "2025-06-30", "amount": 5,
        "paid": {"people": {"Ann": 3}, "held": {"hook": 2}}}],
      "forecast": [{"song": "A", "territory": "US", "date": "2027-06-30", "amount": 1}]}
    `
  lines = `[{"account":{"person":"Ann"},"paid":3.00,"due":0.00,"balance":-3.00},`
    + `{"account":{"person":"Bo"},"paid":0.00,"due":5.00,"balance":5.00},`
    + `{"account":{"held":"hook"},"paid":2.00,"due":0.00,"balance":-2.00}]`
  expected = `{"songs":[{"song":"A","income":5.00,"lines":`
    + lines
    + `}],"balances":`
    + lines
    + `,"plan":[{"payouts":[`
    + `{"account":{"person":"Bo"},"earned":0.00,"adjustment":2.00,"balance":3.00},`
    + `{"account":{"held":"hook"},"earned":2.00,"adjustment":-2.00,"balance":0.00}]},`
    + `{"date":"2027-06-30","payouts":[`
    + `{"account":{"person":"Bo"},"earned":1.00,"adjustment":0.00,"balance":3.00}]}],`
    + `"unsettled":[{"account":{"person":"Ann"},"balance":-3.00},`
    + `{"account":{"person":"Bo"},"balance":3.00}]}`
  with_tool(() => {
    expect run_command("- --json", input: case) == CommandResult { stdout: expected + "\n" }
  })
}

// Runs the example with a new deal for Mara, which is limited to one song.
fn run_with_deal_for(song: Str, arguments: Str) -> CommandResult {
  deal = `"deals": {"Mara": [{"songs": ["SONG"], "cuts": {"Northlight": "25%"}}]},`
  case = example.replace(`"new": {`, `"new": {` + deal.replace("SONG", song))
  run_command(arguments, input: case)
}

const unmatched_title = "Names that match nothing (check their spelling)"

test "a deal for a misspelled song is pointed out, and the amounts stand" with scenarios {
  with_tool(() => {
    printed = run_with_deal_for("Nite Bus", "-")
    expect printed.exit_code == 0
    expect printed.stdout.contains("  Northlight            1,025.00      0.00  -1,025.00\n")
    expect printed.stdout.ends_with("\n\n{unmatched_title}\n  song: Nite Bus\n")

    as_json = run_with_deal_for("Nite Bus", "- --json")
    expect as_json.exit_code == 0
    expect as_json.stdout.ends_with(`],"unmatched":{"songs":["Nite Bus"],"territories":[]}}` + "\n")
  })
}

test "a deal's song is refused in other capitals, and adds nothing if it's right" with scenarios {
  with_tool(() => {
    expect run_with_deal_for("Night bus", "-")
      == refused(`"Night Bus" is spelled both "Night Bus" and "Night bus"`)
    expect run_with_deal_for("Night Bus", "-") == CommandResult { stdout: example_report }
    expect run_with_deal_for("Night Bus", "- --json") == run_command("case.json --json")
  })
}

test "songs and then territories that match nothing are listed once, in order" with scenarios {
  case = `
    {"old": {
        "splits": {"Tide": [{"owners": {"Mara": "100%"}}]},
        "deals": {"Mara": [{"scope": {"territories": ["UK", "GB"]}, "songs": ["Wake", "Ebb"],
          "cuts": {"Northlight": "25%"}}]}},
      "new": {"splits": {"Tide": [
        {"owners": {"Mara": "100%"}},
        {"scope": {"territories": ["UK", "IE"]}, "owners": {"Mara": "50%", "Theo": "50%"}}]}},
      "statements": [{"song": "Tide", "territory": "GB", "date": "2025-06-30", "amount": 100}],
      "forecast": []}
    `
  in_ireland = `[{"song": "Tide", "territory": "IE", "date": "2027-06-30", "amount": 10}]`
  songs = "Nothing is left to settle.\n\n{unmatched_title}\n  song: Ebb\n  song: Wake\n"
  with_tool(() => {
    expect run_command("-", input: case).stdout
      .ends_with("{songs}  territory: IE\n  territory: UK\n")

    with_forecast = run_command("-", input: case.replace("[]", in_ireland))
    expect with_forecast.stdout.ends_with("{songs}  territory: UK\n")
  })
}

test "a territory can be the only name that matches nothing" with scenarios {
  case = example.replace(`["DE"]`, `["DE", "EU"]`)
  with_tool(() => {
    expect run_command("-", input: case)
      == CommandResult { stdout: "{example_report}\n{unmatched_title}\n  territory: EU\n" }
    expect run_command("- --json", input: case).stdout
      .ends_with(`],"unmatched":{"songs":[],"territories":["EU"]}}` + "\n")
  })
}

test "a song that matches nothing can't send control characters to the terminal" with scenarios {
  with_tool(() => {
    expect run_with_deal_for(`Nite\u009bBus`, "-").stdout.ends_with("  song: Nite\u{fffd}Bus\n")
  })
}

// Tide was all Mara's, and half of it is Theo's from June on.
const shared_from_june = `
  "old": {"splits": {"Tide": [{"owners": {"Mara": "100%"}}]}},
  "new": {"splits": {"Tide": [
    {"scope": {"through": "2025-05-31"}, "owners": {"Mara": "100%"}},
    {"scope": {"from": "2025-06-01"}, "owners": {"Mara": "50%", "Theo": "50%"}}]}}
  `

// Runs a statement for Tide in US with each of these sets of fields.
fn run_statements(fields: [Text], terms: Str = shared_from_june) -> CommandResult {
  statements = fields.map(each => `{"song": "Tide", "territory": "US", ` + each + "}")
  run_command("-", input: "\{{terms}, \"statements\": [{statements.join(", ")}]}")
}

// The rows of one of the report's tables, with one space between their cells.
fn rows_under(title: Str, printed: CommandResult) -> List<Text> {
  rows =
    printed.stdout.split_text("\n\n").first_where(each => each.starts_with(title)) else return []
  rows.lines()[2..].map(row => row.words().list().join(" "))
}

const q2 = """
  Store,Title,Country,Month,Net
  "Hum, Inc.",Tide,US,2025-Q2,910
  Hum,TIDE (Live),DE,2025-06,99.9962
  Hum, Tide ,DE,2025-06-30,3.8E-3

  """

const columns =
  `"columns": {"song": "Title", "territory": "Country", "period": "Month", "amount": "Net"}`

const q2_titles = `"titles": {"TIDE (Live)": "Tide"}, `

// A case with q2.csv, and then each of these other files.
fn case_with_files(others: [Str] = []) -> Text {
  files = ["\{\"file\": \"q2.csv\", \"rate\": \"1.08\", {q2_titles}{columns}}"]
  rest = others.map(name => "\{\"file\": \"{name}\", {columns}}")
  "\{{shared_from_june}, \"statement_files\": [{(files + rest).join(", ")}]}"
}

// Runs a case in the folder books, beside q2.csv and a q3.csv with the same header.
fn run_files(
  case: Str = case_with_files(),
  rows: [u8] = q2,
  flags: Str = "",
  q3_rows: Str = "",
) -> CommandResult {
  var printed = CommandResult {}
  q3 = "Store,Title,Country,Month,Net\n{q3_rows}"
  files: List<(Str, [u8])> = [
    ("books/case.json", case),
    ("books/q2.csv", rows),
    ("books/q3.csv", q3),
    ("q2.csv", "Title,Country,Month,Net\nTide,US,2025-06,5\n"),
  ]

  scenarios.run(main, autostart: false, files: files, () => {
    printed = run_command("books/case.json {flags}")
  })

  printed
}

test "a territory matches if a row has it" with scenarios {
  split = `{"scope": {"territories": ["DE", "FR"]}, "owners": {"Mara": "100%"}}`
  printed = run_files(case_with_files().replace(`"50%"}}]`, `"50%"}}, ` + split + "]"))
  expect rows_under("All songs", printed)
    == ["Mara 1,090.80 928.80 -162.00", "Theo 0.00 162.00 +162.00"]
  expect printed.stdout.ends_with("\n\n{unmatched_title}\n  territory: FR\n")
}

// Tide was all Mara's, and half of it was always Theo's.
const halved = `
  "old": {"splits": {"Tide": [{"owners": {"Mara": "100%"}}]}},
  "new": {"splits": {"Tide": [{"owners": {"Mara": "50%", "Theo": "50%"}}]}}
  `
