// Files with `skip_other_songs`, and the songs that they skip.
import server/scenarios { CommandResult }
import /src/royalties/fixtures { edited }
import ./helpers {
  Draft, Listing, all_maras, earned, halved_from_june, halved_outside_de_and_fr, header, malformed,
  other_songs, q2, q2_rows, refused, rows_under, run, unmatched_title, with_files,
}

// This has Moss and Ember as well as Tide.
const catalog = Listing { ..q2, contents: q2_rows + other_songs, skip_other_songs: "true" }

const only_moss = Listing {
  name: "q3.csv",
  contents: header + "Moss,US,2025-07,0.0025\n".repeat(2),
  skip_other_songs: "true",
}

// A case in which 100 for a live version is taken back in other capitals.
fn reversal(titles: List<Text>) -> Draft {
  contents = "{header}TIDE (Live),US,2025-06,100\nTide (Live),US,2025-06,-100\n"
  Draft { files: [Listing { contents, titles, skip_other_songs: "true" }] }
}

fn no_old_split(song: Str, where_and_when: Str) -> CommandResult {
  refused("old ownership: \"{song}\" has income but no split in {where_and_when}")
}

// What was printed, from `start` on.
fn printed_from(start: Str, printed: CommandResult) -> Str {
  printed.stdout[printed.stdout.find_bytes(start) else panic("that's in the report")..]
}

test "skipped songs come right after the files, and the rest is as without them" with scenarios {
  (case, without) = (with_files([catalog]), with_files([q2]))
  tables = """
    Statement files
              rows    amount
      q2.csv     6  3,083.40

    Skipped songs (no splits in this case)
             rows    amount
      Ember     1  1,965.60
      Moss      2     27.00
    """
  expect run(case) == CommandResult { stdout: "{tables}\n\n{printed_from("Tide", run(without))}" }

  fields = `{"files":[{"file":"q2.csv","rows":6,"amount":3083.40}],"skipped":[`
    + `{"song":"Ember","rows":1,"amount":1965.60},{"song":"Moss","rows":2,"amount":27.00}],`
  expect run(case, "--json")
    == CommandResult { stdout: fields + printed_from(`"songs"`, run(without, "--json")) }
}

test "there's a report even if every row is skipped" with scenarios {
  case = with_files([Listing { ..only_moss, titles: q2.titles }])
  expect run(case, "--json").stdout
    == `{"files":[{"file":"q3.csv","rows":2,"amount":0.01}],`
      + `"skipped":[{"song":"Moss","rows":2,"amount":0.01}],`
      + `"songs":[],"balances":[],"plan":[],"unsettled":[]}`
      + "\n"
  expect rows_under("Skipped songs", run(case)) == ["Moss 2 0.01"]
}

test "a skipped song can't send control characters to the terminal" with scenarios {
  contents = "{q2_rows}Hum,Mo\u{9b}ss,US,2025-06,1\n"
  printed = run(with_files([Listing { ..catalog, contents }]))
  expect rows_under("Skipped songs", printed) == ["Mo\u{fffd}ss 1 1.08"]
}

test "nothing is skipped unless the setting is true" with scenarios {
  off: Text? = each(none, some("false"))
  expect run(with_files([Listing { ..catalog, skip_other_songs: off }]))
    == no_old_split("Ember", "US on 2025-04-01")

  for value in [`"yes"`, `"true"`, "1"] {
    expect run(with_files([Listing { ..catalog, skip_other_songs: value }]))
      == malformed(`"statement_files[0].skip_other_songs": must be true or false`)
  }

  expect run(with_files([Listing { ..catalog, skip_other_songs: "null" }]))
    == malformed(`"statement_files[0].skip_other_songs": is null`)
}

test "the setting changes nothing if there's nothing to skip" with scenarios {
  flags = each("", "--json")
  expect run(with_files([Listing { ..q2, skip_other_songs: "true" }]), flags)
    == run(with_files([q2]), flags)
}

test "each file has its own setting, and a song is listed once for all of them" with scenarios {
  only_first = with_files([catalog, Listing { ..only_moss, skip_other_songs: none }])
  expect run(only_first) == no_old_split("Moss", "US on 2025-07-01")

  both = run(with_files([catalog, only_moss]))
  expect rows_under("Statement files", both) == ["q2.csv 6 3,083.40", "q3.csv 2 0.01"]
  expect rows_under("Skipped songs", both) == ["Ember 1 1,965.60", "Moss 4 27.01"]
}

test "a case's own lines are never skipped, and can't ask to be" with scenarios {
  case = with_files([catalog])
  moss = earned("10.00", song: "Moss")
  expect run(Draft { ..case, statements: [moss] }) == no_old_split("Moss", "US on 2025-06-30")
  expect run(Draft { ..case, forecast: [moss] })
    == refused(`new ownership: "Moss" has income but no split in US on 2025-06-30`)

  asking = earned("10.00", song: "Moss", more: [`"is_skippable": true`])
  expect run(Draft { ..case, statements: [asking] }).exit_code == 2
  expect run(Draft { ..case, forecast: [asking] }).exit_code == 2
}

test "a song under `splits` is never skipped, even where they leave a gap" with scenarios {
  case = with_files([catalog])
  ember = `"Ember": [{"scope": {}, "owners": {"Ivy": "80%"}, "samples": {"Tide": "20%"}}]`
  printed = run(Draft { ..case, old_splits: [ember, all_maras] })
  expect rows_under("Skipped songs", printed) == ["Moss 2 27.00"]
  expect printed.stdout.contains("\nEmber, which earned 1,965.60\n")
  expect rows_under("All songs", printed)
    == ["Ivy 1,572.48 1,572.48 0.00", "Mara 1,483.92 1,203.12 -280.80", "Theo 0.00 280.80 +280.80"]

  from_may = edited(ember, `{}`, `{"from": "2025-05-01"}`)
  gap = no_old_split("Ember", "US on 2025-04-01")
  expect run(Draft { ..case, old_splits: [from_may, all_maras] }) == gap
  expect run(Draft { ..case, new_splits: [ember, halved_from_june] }) == gap
}

test "a skipped row has to be well formed, and within the limit on money" with scenarios {
  expect run(with_files([
    Listing { ..catalog, contents: q2_rows + edited(other_songs, "FR", "FRA") },
  ])) == malformed(`q2.csv, line 5, column "Country": must be two capital letters, such as "DE"`)

  huge = q2_rows + edited(other_songs, "1820", "9300000000000000")
  expect run(with_files([Listing { ..catalog, contents: huge }]))
    == refused("the amounts come to more than 10,000,000,000,000,000.00")
}

test "names that only skipped rows have match nothing" with scenarios {
  printed = run(Draft {
    old_deals: [`"Mara": [{"songs": ["Moss"], "cuts": {"Northlight": "25%"}}]`],
    new_splits: [halved_outside_de_and_fr],
    files: [catalog],
  })

  expect rows_under("Skipped songs", printed) == ["Ember 1 1,965.60", "Moss 2 27.00"]
  expect rows_under("All songs", printed)
    == ["Mara 1,090.80 928.80 -162.00", "Theo 0.00 162.00 +162.00"]
  expect printed.stdout.ends_with("\n\n{unmatched_title}\n  song: Moss\n  territory: FR\n")
}

test "a row is skipped by its song after `titles`" with scenarios {
  as_tide = run(with_files([Listing { ..catalog, titles: q2.titles + [Text(`"Moss": "Tide"`)] }]))
  expect rows_under("Skipped songs", as_tide) == ["Ember 1 1,965.60"]
  expect rows_under("Tide, which earned 1,117.80", as_tide)
    == ["Mara 1,117.80 909.90 -207.90", "Theo 0.00 207.90 +207.90"]

  as_ember = run(with_files([Listing { ..catalog, titles: q2.titles + [Text(`"Moss": "Ember"`)] }]))
  expect rows_under("Skipped songs", as_ember) == ["Ember 3 1,992.60"]
  expect rows_under("All songs", as_ember)
    == ["Mara 1,090.80 874.80 -216.00", "Theo 0.00 216.00 +216.00"]
}

test "a writer isn't billed because a renamed title came back in other capitals" with scenarios {
  expect run(reversal([`"TIDE (Live)": "Tide"`]))
    == refused(`"TIDE (Live)" is spelled both "TIDE (Live)" and "Tide (Live)"`)
}

test "a title's second spelling is fine if `titles` says what it stands for" with scenarios {
  as_tide = run(reversal([`"TIDE (Live)": "Tide"`, `"Tide (Live)": "Tide"`]))
  expect rows_under("Tide, which earned 0.00", as_tide)
    == ["Mara 0.00 0.00 0.00", "Theo 0.00 0.00 0.00"]
  expect rows_under("Skipped songs", as_tide) == []

  as_moss = run(reversal([`"TIDE (Live)": "Tide"`, `"Tide (Live)": "Moss"`]))
  expect rows_under("Skipped songs", as_moss) == ["Moss 1 -100.00"]
  expect rows_under("All songs", as_moss) == ["Mara 100.00 50.00 -50.00", "Theo 0.00 50.00 +50.00"]
}

test "a title's second spelling is skipped if the first one is" with scenarios {
  printed = run(reversal([`"TIDE (Live)": "Moss"`]))
  expect rows_under("Skipped songs", printed) == ["Moss 1 100.00", "Tide (Live) 1 -100.00"]
  expect printed.exit_code == 0 and not printed.stdout.contains("which earned")
}
