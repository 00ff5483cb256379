// Names that are spelled in two ways, and names that match nothing.
import server/scenarios { CommandResult }
import /src/main { run_main }
import /src/royalties/fixtures { edited }
import ./helpers {
  Draft, all_maras, earned, example, example_report, halved_outside_de_and_fr, q2, refused, renamed,
  rows_under, run, unmatched_title,
}

// The example with a new deal for Mara, which is limited to one song.
fn with_deal_for(song: Str) -> Text {
  deals = `"deals": {"Mara": [{"songs": ["` + song + `"], "cuts": {"Northlight": "25%"}}]},`
  edited(example, `"new": {`, `"new": {` + deals)
}

test "a writer isn't billed for how her name's capitals were typed" with scenarios {
  expect run(renamed("Mara", "mara")) == refused(`"Mara" is spelled both "Mara" and "mara"`)
  expect run(renamed("Élise", "élise"))
    == refused(`"Élise" is spelled both "<U+00C9>lise" and "<U+00E9>lise" ("élise")`)
  expect run(renamed("DJ Okoro", "dj  okoro"))
    == refused(`"DJ Okoro" is spelled both "DJ Okoro" and "dj  okoro"`)
}

test "a writer isn't billed because Greek drops its accents in capitals" with scenarios {
  (first, second) = each(("Νίκος", "ΝΙΚΟΣ"), ("Νίκος", "Νικος"), ("Μάιος", "ΜΑΪΟΣ"))
  uncorrected = Draft { new_splits: [], statements: [earned("100")] }
  disputes = "\"{first}\": \"50%\", \"{second}\": \"50%\""
  printed = run(
    each(
      renamed(first, second),
      Draft { ..uncorrected, old_splits: [all_maras, "\"{first}\": []", "\"{second}\": []"] },
      Draft { ..uncorrected, old_splits: [`"Tide": [{"disputed": {` + disputes + "}}]"] },
    )
  )
  expect printed.exit_code == 1 and printed.stdout == ""
  expect printed.stderr.contains("\"{first}\" is spelled both")
  expect printed.stderr.contains("\"{second}\"")
}

test "other Greek letters, and accents on other letters, still make two people" with scenarios {
  (first, second) = each(("Νίκος", "Νίκη"), ("Élise", "Elise"), ("Élise", "ELISE"))
  expect Set.of(rows_under("All songs", run(renamed(first, second)))) == Set.of([
    "{first} 100.00 0.00 -100.00",
    "{second} 0.00 50.00 +50.00",
    "Theo 0.00 50.00 +50.00",
  ])
}

test "a deal's song is refused in other capitals, and adds nothing if it's right" with scenarios {
  expect run_main("-", with_deal_for("Night bus"))
    == refused(`"Night Bus" is spelled both "Night Bus" and "Night bus"`)
  expect run_main("-", with_deal_for("Night Bus")) == CommandResult { stdout: example_report }
  expect run_main("- --json", with_deal_for("Night Bus"))
    == run_main("case.json --json", files: [("case.json", example)])
}

test "a new song that only a deal names is refused for a reason that's true" with scenarios {
  case = `
    {"statements": [], "new": {
      "splits": {"B": [{"owners": {"Bo": "100%"}}]},
      "deals": {"Bo": [{"songs": ["B"], "cuts": {"Pub": "10%"}}]}}}
    `
  expect run_main("-", case)
    == refused(`new ownership: "B" has no old splits and no income, and no song samples it`)
}

test "a deal for a misspelled song is pointed out, and the amounts stand" with scenarios {
  printed = run_main("-", with_deal_for("Nite Bus"))
  expect printed.exit_code == 0
  expect printed.stdout.contains("  Northlight            1,025.00      0.00  -1,025.00\n")
  expect printed.stdout.ends_with("\n\n{unmatched_title}\n  song: Nite Bus\n")

  as_json = run_main("- --json", with_deal_for("Nite Bus"))
  expect as_json.exit_code == 0
  expect as_json.stdout.ends_with(`],"unmatched":{"songs":["Nite Bus"],"territories":[]}}` + "\n")
}

test "songs and then territories that match nothing are listed once, in order" with scenarios {
  deals = `
    "Mara": [{"scope": {"territories": ["UK", "GB"]}, "songs": ["Wake", "Ebb"],
      "cuts": {"Northlight": "25%"}}]
    `
  splits = `
    "Tide": [
      {"owners": {"Mara": "100%"}},
      {"scope": {"territories": ["UK", "IE"]}, "owners": {"Mara": "50%", "Theo": "50%"}}]
    `
  case = Draft {
    old_deals: [deals],
    new_splits: [splits],
    statements: [earned("100", territory: "GB")],
  }

  songs = "Nothing is left to settle.\n\n{unmatched_title}\n  song: Ebb\n  song: Wake\n"
  expect run(case).stdout.ends_with("{songs}  territory: IE\n  territory: UK\n")

  with_forecast = Draft { ..case, forecast: [earned("10", "2027-06-30", territory: "IE")] }
  expect run(with_forecast).stdout.ends_with("{songs}  territory: UK\n")
}

test "a territory can be the only name that matches nothing" with scenarios {
  in_deal = edited(example, `["DE"]}`, `["DE", "EU"]}`)
  case = edited(in_deal, `["DE"],`, `["DE", "EU"],`)
  expect run_main("-", case)
    == CommandResult { stdout: "{example_report}\n{unmatched_title}\n  territory: EU\n" }
  expect run_main("- --json", case).stdout
    .ends_with(`],"unmatched":{"songs":[],"territories":["EU"]}}` + "\n")
}

test "a territory matches if a row has it" with scenarios {
  printed = run(Draft { new_splits: [halved_outside_de_and_fr], files: [q2] })
  expect rows_under("All songs", printed)
    == ["Mara 1,090.80 928.80 -162.00", "Theo 0.00 162.00 +162.00"]
  expect printed.stdout.ends_with("\n\n{unmatched_title}\n  territory: FR\n")
}

test "a song that matches nothing can't send control characters to the terminal" with scenarios {
  expect run_main("-", with_deal_for(`Nite\u009bBus`)).stdout.ends_with("  song: Nite\u{fffd}Bus\n")
}
