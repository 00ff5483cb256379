// The command's arguments, output and exit codes. The tests of what a case can hold are in tests/.
import server/scenarios { CommandResult, run_command }
import ./royalties/fixtures { edited }
import ./tests/helpers {
  Draft, Listing, balances_in, earned, example, example_report, header, refused, run,
}

// Runs the real main once, on a new simulated machine that has these files.
pub fn run_main(arguments: Str, input: Str = "", files: [(Str, [u8])] = []) -> CommandResult {
  var printed = CommandResult {}
  scenarios.run(main, autostart: false, files: files, () => {
    printed = run_command(arguments, input: input)
  })

  printed
}

// Runs the example with one edit.
fn run_edited(original: Str, replacement: Str) -> CommandResult {
  run_main("-", edited(example, original, replacement))
}

// A case with seven faults, of which so many of the first are mended.
fn with_faults(mended: Int) -> Draft {
  share = if mended < 1 { "40%" } else { "50%" }
  mara = if mended < 2 { "mara" } else { "Mara" }
  owners = "\"{mara}\": \"50%\", \"Theo\": \"{share}\""
  var case = Draft { new_splits: [`"Tide": [{"owners": {` + owners + "}}]"] }
  if mended < 3 {
    case.new_splits.push(`"Tyde": [{"owners": {"Theo": "100%"}}]`)
  }

  if mended < 4 {
    case.files.push(Listing {
      contents: "{header}Moss,US,2025-06,1E16\n",
      skip_other_songs: "true",
    })
  }

  paid = if mended < 5 { "90.00" } else { "100.00" }
  case.statements.push(earned("100.00", more: [`"paid": {"people": {"Mara": ` + paid + "}}"]))
  if mended < 6 { case.statements.push(earned("1.00", song: "Ember")) }
  if mended < 7 { case.forecast.push(earned("-1.00", "2027-06-30")) }
  case
}

test "the example, from a file and from standard input" with scenarios {
  expect run_main("case.json", files: [("case.json", example)])
    == CommandResult { stdout: example_report }
  expect run_main("-", example) == CommandResult { stdout: example_report }
}

test "released funds are shown first, and a finished plan says so" with scenarios {
  case = `
    {"new": {"splits": {"A": [{"owners": {"Bo": "100%"}}]}},
      "statements": [{"song": "A", "territory": "US", "date": "2025-06-30", "amount": 5,
        "paid": {"held": {"hook": 5}}}]}
    `
  ending = """
    Release from held funds now
                   frees  adjustment  gets  balance
      Bo            0.00       +5.00  5.00     0.00
      (held) hook   5.00       -5.00  0.00     0.00

    Nothing is left to settle.

    """
  expect run_main("-", case).stdout.ends_with(ending)
}

test "a refused case says why, and prints no balances" with scenarios {
  expect run_edited(`"Theo": "1/3"`, `"Theo": "33%"`)
    == refused(`new ownership: split 1 of "Night Bus" totals 299/300, not 100%`)
  expect run_edited(`"Theo": "1/3"}`, `"Theo": "1/6"}, "samples": {"Last Stop": "1/6"}`)
    == refused(`new ownership: "Night Bus" pays "Last Stop" pays "Night Bus", which is a loop`)
  expect run_edited(`"Nordlicht"`, `"Mara"`)
    == refused(`old ownership: "Mara" pays "Northlight" pays "Mara", which is a loop in DE`)
  expect run_edited(`"song": "Last Stop"`, `"song": "Lost Stop"`)
    == refused(`old ownership: "Lost Stop" has income but no split in US on 2026-06-30`)
  expect run_edited(`1500.00`, `1500.00, "paid": {"people": {"Mara": 15}}`)
    == refused("statement 3 is for 1500.00, but its payments total 15.00")
  expect run_edited(`"Mara": "2/3"`, `"Mara\u200b": "2/3"`)
    == refused(`"Mara" is spelled both "Mara" and "Mara<U+200B>"`)
}

test "a case with several faults is refused for the first, in a fixed order" with scenarios {
  reasons = [
    `new ownership: split 1 of "Tide" totals 90%, not 100%`,
    `"Mara" is spelled both "Mara" and "mara"`,
    `new ownership: "Tyde" has no old splits and no income, and no song samples it`,
    "the amounts come to more than 10,000,000,000,000,000.00",
    "statement 1 is for 100.00, but its payments total 90.00",
    `old ownership: "Ember" has income but no split in US on 2025-06-30`,
    "forecast 1 is negative",
  ]

  for mended, reason in reasons { expect run(with_faults(mended)) == refused(reason) }
  expect balances_in(run(with_faults(reasons.size))) == ["Mara -50.00", "Theo +50.00"]
}

test "input that can't be read exits with 2" with scenarios {
  expect run_main("x")
    == CommandResult { exit_code: 2, stderr: "song-splits: \"x\": no such file or folder\n" }
  expect run_main("").exit_code == 2

  misspelled = run_edited(`"disputed"`, `"dispute"`)
  expect misspelled.exit_code == 2 and misspelled.stderr.contains("dispute")
}

test "--json has the balances, the plan and what's left" with scenarios {
  case = `
    {"new": {"splits": {"A": [{"owners": {"Bo": "100%"}}]}},
      "statements": [{"song": "A", "territory": "US", "date": "2025-06-30", "amount": 5,
        "paid": {"people": {"Ann": 3}, "held": {"hook": 2}}}],
      "forecast": [{"song": "A", "territory": "US", "date": "2027-06-30", "amount": 1}]}
    `
  lines = `[{"account":{"person":"Ann"},"paid":3.00,"due":0.00,"balance":-3.00},`
    + `{"account":{"person":"Bo"},"paid":0.00,"due":5.00,"balance":5.00},`
    + `{"account":{"held":"hook"},"paid":2.00,"due":0.00,"balance":-2.00}]`
  expected = `{"songs":[{"song":"A","income":5.00,"lines":`
    + lines
    + `}],"balances":`
    + lines
    + `,"plan":[{"payouts":[`
    + `{"account":{"person":"Bo"},"earned":0.00,"adjustment":2.00,"balance":3.00},`
    + `{"account":{"held":"hook"},"earned":2.00,"adjustment":-2.00,"balance":0.00}]},`
    + `{"date":"2027-06-30","payouts":[`
    + `{"account":{"person":"Bo"},"earned":1.00,"adjustment":0.00,"balance":3.00}]}],`
    + `"unsettled":[{"account":{"person":"Ann"},"balance":-3.00},`
    + `{"account":{"person":"Bo"},"balance":3.00}]}`
  expect run_main("- --json", case) == CommandResult { stdout: expected + "\n" }
}
