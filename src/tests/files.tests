// How the command finds a case's statement files, and what it does with their rows.
import json
import server/scenarios { CommandResult }
import /song_splits { Case, StatementFile }
import /src/main { run_main }
import /src/royalties/fixtures { edited }
import ./helpers {
  Draft, Listing, earned, header, malformed, q2, q2_rows, refused, rows_under, run, with_files,
}

// A case whose one file has these contents, and no rate or titles.
fn with_contents(contents: Text) -> Draft { Draft { files: [Listing { contents }] } }

// A case that lists q2.csv, and then this path, where no file is written.
fn also_listing(name: Text) -> Draft { with_files([q2, Listing { name, contents: none }]) }

// A file with a row of 100 for Tide on each of these albums.
fn with_albums(cells: [Str]) -> Text {
  rows = cells.map(cell => "Tide,{cell},US,2025-06,100\n")
  "Title,Album,Country,Month,Net\n{rows.join("")}"
}

fn unclosed_on(line: Int) -> CommandResult {
  malformed("q2.csv, line {line}: a quote isn't closed on its line")
}

test "a file's rows are statements, and the report begins with its total" with scenarios {
  printed = run(with_files([q2]))
  expect printed.stdout.starts_with("""
    Statement files
              rows    amount
      q2.csv     3  1,090.80

    Tide, which earned 1,090.80

    """)
  expect rows_under("All songs", printed)
    == ["Mara 1,090.80 874.80 -216.00", "Theo 0.00 216.00 +216.00"]
  expect run(with_files([q2]), "--json").stdout
    .starts_with(`{"files":[{"file":"q2.csv","rows":3,"amount":1090.80}],"songs":`)
}

test "files are listed in the case's order, and add to its own statements" with scenarios {
  printed = run(Draft {
    ..with_files([q2, Listing { name: "q3.csv", contents: header }]),
    statements: [earned("-90.80")],
    forecast: [earned("100.00", "2027-06-30")],
  })

  expect rows_under("Statement files", printed) == ["q2.csv 3 1,090.80", "q3.csv 0 0.00"]
  expect rows_under("Tide, which earned 1,000.00", printed)
    == ["Mara 1,000.00 829.40 -170.60", "Theo 0.00 170.60 +170.60"]
  expect rows_under("Plan for 2027-06-30", printed)
    == ["Mara 50.00 -25.00 25.00 -145.60", "Theo 50.00 +25.00 75.00 +145.60"]
  expect rows_under("Left to settle", printed) == ["Mara -145.60", "Theo +145.60"]
}

test "a case needs statements or files, and no files are no section" with scenarios {
  expect run_main("-", "\{}")
    == malformed(`"statements": is needed, unless there are "statement_files"`)
  expect run_main("-", `{"statements": null, "statement_files": []}`).exit_code == 2
  for arguments in ["-", "- --json"] {
    expect run_main(arguments, `{"statement_files": []}`)
      == run_main(arguments, `{"statements": []}`)
  }
}

test "a file is found in the current folder if the case is there, or is piped" with scenarios {
  flags = each("", "--json")
  case = with_files([q2]).json()
  files: List<(Str, [u8])> = [("case.json", case), ("q2.csv", q2_rows)]
  elsewhere = run(with_files([q2]), flags)
  expect run_main("case.json {flags}", files: files) == elsewhere
  expect run_main("- {flags}", case, files) == elsewhere
}

test "a file can't be listed twice, but its namesake in another folder is fine" with scenarios {
  again = each("q2.csv", "./q2.csv", "../books/q2.csv")
  expect run(also_listing(again))
    == malformed("{again}: is already listed as q2.csv, so its rows would count twice")
  expect rows_under("Statement files", run(also_listing("../q2.csv")))
    == ["q2.csv 3 1,090.80", "../q2.csv 1 5.00"]
}

test "a file that can't be read is named, and the others give no report" with scenarios {
  expect run(also_listing("q4.csv")) == malformed("q4.csv: no such file or folder")
  expect run(also_listing(".")) == malformed(".: it's a folder")

  latin_1 = concat([q2_rows, "Caf", [0xe9], ",Tide,US,2025-06,1\n"])
  expect run_main("books/case.json", files: [
    ("books/case.json", with_files([q2]).json()),
    ("books/q2.csv", latin_1),
  ]) == malformed("q2.csv, line 5: isn't UTF-8 text")
}

test "a file that's malformed is named, with the line and the column" with scenarios {
  (original, replacement, place) = each(
    ("3.8E-3", `"1,234.50"`, `line 4, column "Net"`),
    ("3.8E-3", "1E-21", `line 4, column "Net"`),
    ("2025-Q2", "2025-Q5", `line 2, column "Month"`),
    ("DE,2025-06,", "DEU,2025-06,", `line 3, column "Country"`),
    (",3.8E-3", "", "line 4"),
    ("Net", "Gross", `line 1, column "Net"`),
    ("Store", "Net", `line 1, column "Net"`),
  )
  printed = run(with_files([Listing { ..q2, contents: edited(q2_rows, original, replacement) }]))
  expect printed.exit_code == 2 and printed.stdout == ""
  expect printed.stderr.starts_with("song-splits: q2.csv, {place}: ")
}

test "tabs, a byte order mark, CRLF and an empty last line change nothing" with scenarios {
  with_tabs = edited(q2_rows.replace(",", "\t"), "Hum\t Inc", "Hum, Inc")
  contents = "\u{feff}{with_tabs}\n".replace("\n", "\r\n")
  flags = each("", "--json")
  expect run(with_files([Listing { ..q2, contents }]), flags) == run(with_files([q2]), flags)
}

test "two stray quotes don't hide the rows between them" with scenarios {
  rows = with_albums([`"Low Water`, "LP", `Tide 12"`][..each(3, 1)])
  contents = rows.replace(",", each(",", "\t")).replace("\n", each("\n", "\r\n"))
  expect run(with_contents(contents)) == unclosed_on(2)
}

test "a cell can have quotes and commas, but no line break" with scenarios {
  printed = run(with_contents(with_albums([`"""Low Water"`, `"LP, live"`, `"Tide 12"""`])))
  expect rows_under("Statement files", printed) == ["q2.csv 3 300.00"]
  expect rows_under("All songs", printed)
    == ["Mara 300.00 150.00 -150.00", "Theo 0.00 150.00 +150.00"]
  expect run(with_contents(with_albums(["LP", "\"Low\nWater\"", "LP"]))) == unclosed_on(3)
}

test "a row's title is under the rules for any song's, once it's renamed" with scenarios {
  plain = Listing { ..q2, titles: [] }
  expect run(with_files([plain]))
    == refused(`old ownership: "TIDE (Live)" has income but no split in DE on 2025-06-01`)

  capitals = Listing { ..plain, contents: edited(q2_rows, "TIDE (Live)", "TIDE") }
  expect run(with_files([capitals])) == refused(`"Tide" is spelled both "Tide" and "TIDE"`)
  expect run(with_files([Listing { ..capitals, titles: [`"TIDE": "Tide"`] }]))
    == run(with_files([q2]))
}

test "a rate has to be positive" with scenarios {
  expect run(with_files([Listing { ..q2, rate: each(`"0"`, `"-1"`) }])) == malformed(
    `"statement_files[0].rate": must be a positive number with at most 10 digits after the point`
  )
}

test "the limit on a case's money applies after the rate" with scenarios {
  contents = "{header}Tide,US,2025-06,1e16\n"
  expect run(with_files([Listing { contents, rate: `"1"` }])).exit_code == 0

  reason = "the amounts come to more than 10,000,000,000,000,000.00"
  expect run(with_files([Listing { contents, rate: `"1.0000000001"` }])) == refused(reason)
  expect run(with_files([Listing { contents, rate: `"100"` }]))
    == refused(`q2.csv, line 2, column "Net": ` + reason)
}

test "a case with a converted row is saved, loads again and gets its report" with scenarios {
  file = json.decode<StatementFile>(Listing { contents: none, rate: "1.0834567891" }.json())
  var case = json.decode<Case>(Draft { statements: [earned("0")] }.json())
  case.statements = file.statements("{header}Tide,US,2025-06,12.003812345678\n")

  saved = json.encode(case)
  loaded = json.decode<Case>(saved)
  expect loaded == case and "{loaded.statements[0].amount}" == "13.0056119810072251425098"
  expect run_main("-", saved).stdout.starts_with("Tide, which earned 13.01\n")
}
