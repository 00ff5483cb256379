// These tests run the real main on a simulated machine.
import server/scenarios { CommandResult, run_command }

const example: Str = embed "../examples/night-bus.json"
const example_report: Str = embed "../examples/night-bus.txt"

// Runs the command once, on a new machine that has these files.
pub fn run_main(arguments: Str, input: Str = "", files: [(Str, [u8])] = []) -> CommandResult {
  var printed = CommandResult {}
  scenarios.run(main, autostart: false, files: files, () => {
    printed = run_command(arguments, input: input)
  })

  printed
}

fn with_tool(scene: fn()) {
  scenarios.run(main, autostart: false, files: [("case.json", example)], scene)
}

// Runs the example with one edit.
fn run_edited(original: Str, replacement: Str) -> CommandResult {
  run_command("-", input: example.replace(original, replacement))
}

fn refused(message: Str) -> CommandResult {
  CommandResult { exit_code: 1, stderr: "song-splits: refused: {message}\n" }
}

fn malformed(message: Str) -> CommandResult {
  CommandResult { exit_code: 2, stderr: "song-splits: {message}\n" }
}

test "the example, from a file and from standard input" with scenarios {
  with_tool(() => {
    expect run_command("case.json") == CommandResult { stdout: example_report }
    expect run_command("-", input: example) == CommandResult { stdout: example_report }
  })
}

test "released funds are shown first, and a finished plan says so" with scenarios {
  case = `
    {"new": {"splits": {"A": [{"owners": {"Bo": "100%"}}]}},
      "statements": [{"song": "A", "territory": "US", "date": "2025-06-30", "amount": 5,
        "paid": {"held": {"hook": 5}}}]}
    `
  ending = """
    Release from held funds now
                   frees  adjustment  gets  balance
      Bo            0.00       +5.00  5.00     0.00
      (held) hook   5.00       -5.00  0.00     0.00

    Nothing is left to settle.

    """
  with_tool(() => {
    expect run_command("-", input: case).stdout.ends_with(ending)
  })
}

test "a refused case says why, and prints no balances" with scenarios {
  with_tool(() => {
    expect run_edited(`"Theo": "1/3"`, `"Theo": "33%"`)
      == refused(`new ownership: split 1 of "Night Bus" totals 299/300, not 100%`)
    expect run_edited(`"Theo": "1/3"}`, `"Theo": "1/6"}, "samples": {"Last Stop": "1/6"}`)
      == refused(`new ownership: "Night Bus" pays "Last Stop" pays "Night Bus", which is a loop`)
    expect run_edited(`"Nordlicht"`, `"Mara"`)
      == refused(`old ownership: "Mara" pays "Northlight" pays "Mara", which is a loop in DE`)
    expect run_edited(`"song": "Last Stop"`, `"song": "Lost Stop"`)
      == refused(`old ownership: "Lost Stop" has income but no split in US on 2026-06-30`)
    expect run_edited(`1500.00`, `1500.00, "paid": {"people": {"Mara": 15}}`)
      == refused("statement 3 is for 1500.00, but its payments total 15.00")
    expect run_edited(`"Mara": "2/3"`, `"Mara\u200b": "2/3"`)
      == refused(`"Mara" is spelled both "Mara" and "Mara<U+200B>"`)
  })
}

// Tide earned 100.00, and was all its writer's. She's now named again, with 60%, and Theo has 40%.
fn run_renamed(old_name: Str, new_name: Str) -> CommandResult {
  case = `
    {"old": {"splits": {"Tide": [{"owners": {"OLD": "100%"}}]}},
      "new": {"splits": {"Tide": [{"owners": {"NEW": "60%", "Theo": "40%"}}]}},
      "statements": [{"song": "Tide", "territory": "US", "date": "2025-06-30", "amount": 100}]}
    `
  run_command("-", input: case.replace("OLD", old_name).replace("NEW", new_name))
}

test "a writer isn't billed for how her name's capitals were typed" with scenarios {
  with_tool(() => {
    expect run_renamed("Mara", "mara") == refused(`"Mara" is spelled both "Mara" and "mara"`)
    expect run_renamed("Élise", "élise")
      == refused(`"Élise" is spelled both "<U+00C9>lise" and "<U+00E9>lise" ("élise")`)
    expect run_renamed("DJ Okoro", "dj  okoro")
      == refused(`"DJ Okoro" is spelled both "DJ Okoro" and "dj  okoro"`)
  })
}

test "a writer isn't billed because Greek drops its accents in capitals" with scenarios {
  (first, second) = each(("Νίκος", "ΝΙΚΟΣ"), ("Νίκος", "Νικος"), ("Μάιος", "ΜΑΪΟΣ"))
  case = each(
    halved.replace(`"Mara": "100%"`, `"OLD": "100%"`).replace("Mara", "NEW"),
    `"old": {"splits": {"Tide": [{"owners": {"Mara": "100%"}}], "OLD": [], "NEW": []}}`,
    `"old": {"splits": {"Tide": [{"disputed": {"OLD": "50%", "NEW": "50%"}}]}}`,
  )
  with_tool(() => {
    printed = run_statements([june_100], case.replace("OLD", first).replace("NEW", second))
    expect printed.exit_code == 1 and printed.stdout == ""
    expect printed.stderr.contains("\"{first}\" is spelled both")
    expect printed.stderr.contains("\"{second}\"")
  })
}

const june_100 = `"date": "2025-06-30", "amount": 100`

test "other Greek letters, and accents on other letters, still make two people" with scenarios {
  (first, second) = each(("Νίκος", "Νίκη"), ("Élise", "Elise"), ("Élise", "ELISE"))
  with_tool(() => {
    terms = halved.replace(`"Mara": "100%"`, "\"{first}\": \"100%\"").replace("Mara", second)
    expect Set.of(rows_under("All songs", run_statements([june_100], terms))) == Set.of([
      "{first} 100.00 0.00 -100.00",
      "{second} 0.00 50.00 +50.00",
      "Theo 0.00 50.00 +50.00",
    ])
  })
}

test "a new song that only a deal names is refused for a reason that's true" with scenarios {
  case = `
    {"statements": [], "new": {
      "splits": {"B": [{"owners": {"Bo": "100%"}}]},
      "deals": {"Bo": [{"songs": ["B"], "cuts": {"Pub": "10%"}}]}}}
    `
  with_tool(() => {
    expect run_command("-", input: case)
      == refused(`new ownership: "B" has no old splits and no income, and no song samples it`)
  })
}

test "input that can't be read exits with 2" with scenarios {
  with_tool(() => {
    expect run_command("x")
      == CommandResult { exit_code: 2, stderr: "song-splits: \"x\": no such file or folder\n" }
    expect run_command("").exit_code == 2

    misspelled = run_edited(`"disputed"`, `"dispute"`)
    expect misspelled.exit_code == 2 and misspelled.stderr.contains("dispute")
  })
}

test "--json has the balances, the plan and what's left" with scenarios {
  case = `
    {"new": {"splits": {"A": [{"owners": {"Bo": "100%"}}]}},
      "statements": [{"song": "A", "territory": "US", "date": "2025-06-30", "amount": 5,
        "paid": {"people": {"Ann": 3}, "held": {"hook": 2}}}],
      "forecast": [{"song": "A", "territory": "US", "date": "2027-06-30", "amount": 1}]}
    `
  lines = `[{"account":{"person":"Ann"},"paid":3.00,"due":0.00,"balance":-3.00},`
    + `{"account":{"person":"Bo"},"paid":0.00,"due":5.00,"balance":5.00},`
    + `{"account":{"held":"hook"},"paid":2.00,"due":0.00,"balance":-2.00}]`
  expected = `{"songs":[{"song":"A","income":5.00,"lines":`
    + lines
    + `}],"balances":`
    + lines
    + `,"plan":[{"payouts":[`
    + `{"account":{"person":"Bo"},"earned":0.00,"adjustment":2.00,"balance":3.00},`
    + `{"account":{"held":"hook"},"earned":2.00,"adjustment":-2.00,"balance":0.00}]},`
    + `{"date":"2027-06-30","payouts":[`
    + `{"account":{"person":"Bo"},"earned":1.00,"adjustment":0.00,"balance":3.00}]}],`
    + `"unsettled":[{"account":{"person":"Ann"},"balance":-3.00},`
    + `{"account":{"person":"Bo"},"balance":3.00}]}`
  with_tool(() => {
    expect run_command("- --json", input: case) == CommandResult { stdout: expected + "\n" }
  })
}

// Runs the example with a new deal for Mara, which is limited to one song.
fn run_with_deal_for(song: Str, arguments: Str) -> CommandResult {
  deal = `"deals": {"Mara": [{"songs": ["SONG"], "cuts": {"Northlight": "25%"}}]},`
  case = example.replace(`"new": {`, `"new": {` + deal.replace("SONG", song))
  run_command(arguments, input: case)
}

const unmatched_title = "Names that match nothing (check their spelling)"

test "a deal for a misspelled song is pointed out, and the amounts stand" with scenarios {
  with_tool(() => {
    printed = run_with_deal_for("Nite Bus", "-")
    expect printed.exit_code == 0
    expect printed.stdout.contains("  Northlight            1,025.00      0.00  -1,025.00\n")
    expect printed.stdout.ends_with("\n\n{unmatched_title}\n  song: Nite Bus\n")

    as_json = run_with_deal_for("Nite Bus", "- --json")
    expect as_json.exit_code == 0
    expect as_json.stdout.ends_with(`],"unmatched":{"songs":["Nite Bus"],"territories":[]}}` + "\n")
  })
}

test "a deal's song is refused in other capitals, and adds nothing if it's right" with scenarios {
  with_tool(() => {
    expect run_with_deal_for("Night bus", "-")
      == refused(`"Night Bus" is spelled both "Night Bus" and "Night bus"`)
    expect run_with_deal_for("Night Bus", "-") == CommandResult { stdout: example_report }
    expect run_with_deal_for("Night Bus", "- --json") == run_command("case.json --json")
  })
}

test "songs and then territories that match nothing are listed once, in order" with scenarios {
  case = `
    {"old": {
        "splits": {"Tide": [{"owners": {"Mara": "100%"}}]},
        "deals": {"Mara": [{"scope": {"territories": ["UK", "GB"]}, "songs": ["Wake", "Ebb"],
          "cuts": {"Northlight": "25%"}}]}},
      "new": {"splits": {"Tide": [
        {"owners": {"Mara": "100%"}},
        {"scope": {"territories": ["UK", "IE"]}, "owners": {"Mara": "50%", "Theo": "50%"}}]}},
      "statements": [{"song": "Tide", "territory": "GB", "date": "2025-06-30", "amount": 100}],
      "forecast": []}
    `
  in_ireland = `[{"song": "Tide", "territory": "IE", "date": "2027-06-30", "amount": 10}]`
  songs = "Nothing is left to settle.\n\n{unmatched_title}\n  song: Ebb\n  song: Wake\n"
  with_tool(() => {
    expect run_command("-", input: case).stdout
      .ends_with("{songs}  territory: IE\n  territory: UK\n")

    with_forecast = run_command("-", input: case.replace("[]", in_ireland))
    expect with_forecast.stdout.ends_with("{songs}  territory: UK\n")
  })
}

test "a territory can be the only name that matches nothing" with scenarios {
  case = example.replace(`["DE"]`, `["DE", "EU"]`)
  with_tool(() => {
    expect run_command("-", input: case)
      == CommandResult { stdout: "{example_report}\n{unmatched_title}\n  territory: EU\n" }
    expect run_command("- --json", input: case).stdout
      .ends_with(`],"unmatched":{"songs":[],"territories":["EU"]}}` + "\n")
  })
}

test "a song that matches nothing can't send control characters to the terminal" with scenarios {
  with_tool(() => {
    expect run_with_deal_for(`Nite\u009bBus`, "-").stdout.ends_with("  song: Nite\u{fffd}Bus\n")
  })
}

// Tide was all Mara's, and half of it is Theo's from June on.
const shared_from_june = `
  "old": {"splits": {"Tide": [{"owners": {"Mara": "100%"}}]}},
  "new": {"splits": {"Tide": [
    {"scope": {"through": "2025-05-31"}, "owners": {"Mara": "100%"}},
    {"scope": {"from": "2025-06-01"}, "owners": {"Mara": "50%", "Theo": "50%"}}]}}
  `

// Runs a statement for Tide in US with each of these sets of fields.
fn run_statements(fields: [Text], terms: Str = shared_from_june) -> CommandResult {
  statements = fields.map(each => `{"song": "Tide", "territory": "US", ` + each + "}")
  run_command("-", input: "\{{terms}, \"statements\": [{statements.join(", ")}]}")
}

// The rows of one of the report's tables, with one space between their cells.
fn rows_under(title: Str, printed: CommandResult) -> List<Text> {
  rows =
    printed.stdout.split_text("\n\n").first_where(each => each.starts_with(title)) else return []
  rows.lines()[2..].map(row => row.words().list().join(" "))
}

const q2 = """
  Store,Title,Country,Month,Net
  "Hum, Inc.",Tide,US,2025-Q2,910
  Hum,TIDE (Live),DE,2025-06,99.9962
  Hum, Tide ,DE,2025-06-30,3.8E-3

  """

const columns =
  `"columns": {"song": "Title", "territory": "Country", "period": "Month", "amount": "Net"}`

const q2_titles = `"titles": {"TIDE (Live)": "Tide"}, `

// A case with q2.csv, and then each of these other files.
fn case_with_files(others: [Str] = []) -> Text {
  files = ["\{\"file\": \"q2.csv\", \"rate\": \"1.08\", {q2_titles}{columns}}"]
  rest = others.map(name => "\{\"file\": \"{name}\", {columns}}")
  "\{{shared_from_june}, \"statement_files\": [{(files + rest).join(", ")}]}"
}

// Runs a case in the folder books, beside q2.csv and a q3.csv with the same header.
fn run_files(
  case: Str = case_with_files(),
  rows: [u8] = q2,
  flags: Str = "",
  q3_rows: Str = "",
) -> CommandResult {
  var printed = CommandResult {}
  q3 = "Store,Title,Country,Month,Net\n{q3_rows}"
  files: List<(Str, [u8])> = [
    ("books/case.json", case),
    ("books/q2.csv", rows),
    ("books/q3.csv", q3),
    ("q2.csv", "Title,Country,Month,Net\nTide,US,2025-06,5\n"),
  ]

  scenarios.run(main, autostart: false, files: files, () => {
    printed = run_command("books/case.json {flags}")
  })

  printed
}

test "a territory matches if a row has it" with scenarios {
  split = `{"scope": {"territories": ["DE", "FR"]}, "owners": {"Mara": "100%"}}`
  printed = run_files(case_with_files().replace(`"50%"}}]`, `"50%"}}, ` + split + "]"))
  expect rows_under("All songs", printed)
    == ["Mara 1,090.80 928.80 -162.00", "Theo 0.00 162.00 +162.00"]
  expect printed.stdout.ends_with("\n\n{unmatched_title}\n  territory: FR\n")
}

const other_songs = """
  Hum,Moss,FR,2025-05,40
  Hum,Ember,US,2025-Q2,1820
  Hum,Moss,US,2025-06,-15

  """

// Gives one of a case's files a value for skip_other_songs.
fn skipping(case: Str = case_with_files(), file: Str = "q2.csv", value: Str = "true") -> Text {
  case.replace("\"{file}\",", "\"{file}\", \"skip_other_songs\": {value},")
}

// Runs a case whose q2.csv has Moss and Ember as well as Tide.
fn run_catalog(case: Str = skipping(), flags: Str = "") -> CommandResult {
  run_files(case, q2 + other_songs, flags, "Hum,Moss,US,2025-07,0.0025\n".repeat(2))
}

fn no_old_split(song: Str, where_and_when: Str) -> CommandResult {
  refused("old ownership: \"{song}\" has income but no split in {where_and_when}")
}

// What was printed, from `start` on.
fn printed_from(start: Str, printed: CommandResult) -> Str {
  printed.stdout[printed.stdout.find_bytes(start) else panic("that's in the report")..]
}

test "skipped songs come right after the files, and the rest is as without them" with scenarios {
  tables = """
    Statement files
              rows    amount
      q2.csv     6  3,083.40

    Skipped songs (no splits in this case)
             rows    amount
      Ember     1  1,965.60
      Moss      2     27.00
    """
  expect run_catalog()
    == CommandResult { stdout: "{tables}\n\n{printed_from("Tide", run_files())}" }

  fields = `{"files":[{"file":"q2.csv","rows":6,"amount":3083.40}],"skipped":[`
    + `{"song":"Ember","rows":1,"amount":1965.60},{"song":"Moss","rows":2,"amount":27.00}],`
  expect run_catalog(flags: "--json")
    == CommandResult { stdout: fields + printed_from(`"songs"`, run_files(flags: "--json")) }
}

test "nothing is skipped unless the setting is true" with scenarios {
  for case in [case_with_files(), skipping(value: "false")] {
    expect run_catalog(case) == no_old_split("Ember", "US on 2025-04-01")
  }

  for value in [`"yes"`, `"true"`, "1"] {
    expect run_catalog(skipping(value: value))
      == malformed(`"statement_files[0].skip_other_songs": must be true or false`)
  }

  expect run_catalog(skipping(value: "null"))
    == malformed(`"statement_files[0].skip_other_songs": is null`)
}

test "the setting changes nothing if there's nothing to skip" with scenarios {
  flags = each("", "--json")
  expect run_files(skipping(), flags: flags) == run_files(flags: flags)
}

test "a row is skipped by its song after `titles`" with scenarios {
  as_tide = run_catalog(skipping().replace(`"titles": {`, `"titles": {"Moss": "Tide", `))
  expect rows_under("Skipped songs", as_tide) == ["Ember 1 1,965.60"]
  expect rows_under("Tide, which earned 1,117.80", as_tide)
    == ["Mara 1,117.80 909.90 -207.90", "Theo 0.00 207.90 +207.90"]

  as_ember = run_catalog(skipping().replace(`"titles": {`, `"titles": {"Moss": "Ember", `))
  expect rows_under("Skipped songs", as_ember) == ["Ember 3 1,992.60"]
  expect rows_under("All songs", as_ember)
    == ["Mara 1,090.80 874.80 -216.00", "Theo 0.00 216.00 +216.00"]
}

test "each file has its own setting, and a song is listed once for all of them" with scenarios {
  only_first = skipping(case_with_files(["q3.csv"]))
  expect run_catalog(only_first) == no_old_split("Moss", "US on 2025-07-01")

  both = run_catalog(skipping(only_first, "q3.csv"))
  expect rows_under("Statement files", both) == ["q2.csv 6 3,083.40", "q3.csv 2 0.01"]
  expect rows_under("Skipped songs", both) == ["Ember 1 1,965.60", "Moss 4 27.01"]
}

test "there's a report even if every row is skipped" with scenarios {
  case = skipping().replace("q2.csv", "q3.csv").replace(`"rate": "1.08",`, "")
  expect run_catalog(case, "--json").stdout
    == `{"files":[{"file":"q3.csv","rows":2,"amount":0.01}],`
      + `"skipped":[{"song":"Moss","rows":2,"amount":0.01}],`
      + `"songs":[],"balances":[],"plan":[],"unsettled":[]}`
      + "\n"
  expect rows_under("Skipped songs", run_catalog(case)) == ["Moss 2 0.01"]
}

// Gives Ember a split that samples Tide, in "old" or in "new".
fn run_with_ember(side: Str, scope: Str = `{}`) -> CommandResult {
  splits = "\"{side}\": \{\"splits\": \{"
  ember = `"Ember": [{"scope": SCOPE, "owners": {"Ivy": "80%"}, "samples": {"Tide": "20%"}}], `
  run_catalog(skipping().replace(splits, splits + ember.replace("SCOPE", scope)))
}

test "a song under `splits` is never skipped, even where they leave a gap" with scenarios {
  printed = run_with_ember("old")
  expect rows_under("Skipped songs", printed) == ["Moss 2 27.00"]
  expect printed.stdout.contains("\nEmber, which earned 1,965.60\n")
  expect rows_under("All songs", printed)
    == ["Ivy 1,572.48 1,572.48 0.00", "Mara 1,483.92 1,203.12 -280.80", "Theo 0.00 280.80 +280.80"]

  gap = no_old_split("Ember", "US on 2025-04-01")
  expect run_with_ember("old", `{"from": "2025-05-01"}`) == gap
  expect run_with_ember("new") == gap
}

test "a skipped row has to be well formed, and within the limit on money" with scenarios {
  expect run_files(skipping(), q2 + other_songs.replace("FR", "FRA"))
    == malformed(`q2.csv, line 5, column "Country": must be two capital letters, such as "DE"`)
  expect run_files(skipping(), q2 + other_songs.replace("1820", "9300000000000000"))
    == refused("the amounts come to more than 10,000,000,000,000,000.00")
}

test "a case's own lines are never skipped, and can't ask to be" with scenarios {
  (field, side) = each(("statements", "old"), ("forecast", "new"))
  line = `[{"song": "Moss", "territory": "US", "date": "2025-06-30", "amount": 10.00}]`
  case = skipping().replace(`"old"`, "\"{field}\": {line}, \"old\"")
  expect run_catalog(case)
    == refused("{side} ownership: \"Moss\" has income but no split in US on 2025-06-30")
  expect run_catalog(case.replace("10.00", `10.00, "is_skippable": true`)).exit_code == 2
}

test "names that only skipped rows have match nothing" with scenarios {
  split = `{"scope": {"territories": ["DE", "FR"]}, "owners": {"Mara": "100%"}}`
  deal = `"deals": {"Mara": [{"songs": ["Moss"], "cuts": {"Northlight": "25%"}}]}, `
  case = skipping().replace(`"50%"}}]`, `"50%"}}, ` + split + "]")
  printed = run_catalog(case.replace(`"old": {`, `"old": {` + deal))
  expect rows_under("Skipped songs", printed) == ["Ember 1 1,965.60", "Moss 2 27.00"]
  expect rows_under("All songs", printed)
    == ["Mara 1,090.80 928.80 -162.00", "Theo 0.00 162.00 +162.00"]
  expect printed.stdout.ends_with("\n\n{unmatched_title}\n  song: Moss\n  territory: FR\n")
}

test "a skipped song can't send control characters to the terminal" with scenarios {
  printed = run_files(skipping(), "{q2}Hum,Mo\u{9b}ss,US,2025-06,1\n")
  expect rows_under("Skipped songs", printed) == ["Mo\u{fffd}ss 1 1.08"]
}

// Tide was all Mara's, and half of it was always Theo's.
const halved = `
  "old": {"splits": {"Tide": [{"owners": {"Mara": "100%"}}]}},
  "new": {"splits": {"Tide": [{"owners": {"Mara": "50%", "Theo": "50%"}}]}}
  `

// Runs that correction on a q2.csv, whose entry has these settings too.
fn run_halved(rows: Str, settings: Str = "") -> CommandResult {
  run_files(
    "\{{halved}, \"statement_files\": [\{\"file\": \"q2.csv\", {settings}{columns}}]}",
    rows,
  )
}

// Runs a file that skips, in which 100 for a live version is taken back in other capitals.
fn run_reversal(titles: Str) -> CommandResult {
  rows = "Title,Country,Month,Net\nTIDE (Live),US,2025-06,100\nTide (Live),US,2025-06,-100\n"
  run_halved(rows, "\"skip_other_songs\": true, \"titles\": \{{titles}}, ")
}

test "a writer isn't billed because a renamed title came back in other capitals" with scenarios {
  expect run_reversal(`"TIDE (Live)": "Tide"`)
    == refused(`"TIDE (Live)" is spelled both "TIDE (Live)" and "Tide (Live)"`)
}

test "a title's second spelling is fine if `titles` says what it stands for" with scenarios {
  as_tide = run_reversal(`"TIDE (Live)": "Tide", "Tide (Live)": "Tide"`)
  expect rows_under("Tide, which earned 0.00", as_tide)
    == ["Mara 0.00 0.00 0.00", "Theo 0.00 0.00 0.00"]
  expect rows_under("Skipped songs", as_tide) == []

  as_moss = run_reversal(`"TIDE (Live)": "Tide", "Tide (Live)": "Moss"`)
  expect rows_under("Skipped songs", as_moss) == ["Moss 1 -100.00"]
  expect rows_under("All songs", as_moss) == ["Mara 100.00 50.00 -50.00", "Theo 0.00 50.00 +50.00"]
}

test "a title's second spelling is skipped if the first one is" with scenarios {
  printed = run_reversal(`"TIDE (Live)": "Moss"`)
  expect rows_under("Skipped songs", printed) == ["Moss 1 100.00", "Tide (Live) 1 -100.00"]
  expect printed.exit_code == 0 and not printed.stdout.contains("which earned")
}

const readme: Str = embed "../README.md"
const tide: Str = embed "../examples/tide.json"
const tide_rows: Str = embed "../examples/q2.csv"

fn is_in_readme(lines: [Str]) -> Bool {
  readme.contains(lines.map(line => if line == "" { "" } else { "    {line}" }).join("\n"))
}

test "the example with a file runs as README.md shows it" with scenarios {
  expect is_in_readme(tide.lines()) and is_in_readme(tide_rows.lines())
  files: List<(Str, [u8])> = [("examples/tide.json", tide), ("examples/q2.csv", tide_rows)]
  scenarios.run(main, autostart: false, files: files, () => {
    expect is_in_readme(run_command("examples/tide.json").stdout.lines()[..8])
  })
}

test "the example of skipping runs as README.md shows it" with scenarios {
  expect is_in_readme(other_songs.lines())
  expect is_in_readme(run_files(skipping(tide), tide_rows + other_songs).stdout.lines()[..10])
}
