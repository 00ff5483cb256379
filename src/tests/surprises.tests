// What README.md warns of, under "What can surprise you". Each of these is meant to be so.
import server/scenarios
import ./helpers {
  Draft, Listing, balances_in, earned, header, renamed, rows_under, run, unmatched_title,
}

test "a deal that disputes a cut of one song has to repeat the undisputed cut" with scenarios {
  publishing = `{"cuts": {"Northlight": "25%"}}`
  (cuts, balances) = each(
    (`{}`, "Mara +15.00, Northlight -25.00, (held) fee +10.00"),
    (`{"Northlight": "25%"}`, "Mara -10.00, Northlight 0.00, (held) fee +10.00"),
  )
  for_tide = `{"songs": ["Tide"], "disputed": {"fee": "10%"}, "cuts": ` + cuts + "}"
  case = Draft {
    old_deals: ["\"Mara\": [{publishing}]"],
    new_splits: [],
    new_deals: ["\"Mara\": [{publishing}, {for_tide}]"],
    statements: [earned("100.00")],
  }

  expect balances_in(run(case)).join(", ") == balances
}

test "an empty list of songs or territories means all of them" with scenarios {
  deal = `"Mara": [{"songs": [], "scope": {"territories": []}, "cuts": {"Northlight": "25%"}}]`
  expect balances_in(run(Draft { old_deals: [deal], statements: [earned("100.00")] }))
    == ["Mara -37.50", "Northlight -12.50", "Theo +50.00"]
}

test "a reversal follows its own date" with scenarios {
  from_july = `
    "Tide": [
      {"scope": {"through": "2025-06-30"}, "owners": {"Mara": "100%"}},
      {"scope": {"from": "2025-07-01"}, "owners": {"Mara": "50%", "Theo": "50%"}}]
    `
  case = Draft { new_splits: [from_july] }
  late = run(Draft { ..case, statements: [earned("100.00"), earned("-100.00", "2025-09-30")] })
  expect late.stdout.starts_with("Tide, which earned 0.00\n")
  expect balances_in(late) == ["Mara +50.00", "Theo -50.00"]

  backdated = run(Draft { ..case, statements: [earned("100.00"), earned("-100.00")] })
  expect balances_in(backdated) == ["Mara 0.00"]
}

test "a statement of nothing records a repayment of a file's income" with scenarios {
  case = Draft {
    statements: [earned("0.00", more: [`"paid": {"people": {"Mara": -20.00, "Theo": 20.00}}`])],
    files: [Listing { contents: "{header}Tide,US,2025-06,100.00\n" }],
  }

  expect balances_in(run(case)) == ["Mara -30.00", "Theo +30.00"]
}

test "a copy of a file counts again" with scenarios {
  original = Listing { contents: "{header}Tide,US,2025-06,100\n" }
  printed = run(Draft { files: [original, Listing { ..original, name: "copy.csv" }] })
  expect rows_under("Statement files", printed) == ["q2.csv 1 100.00", "copy.csv 1 100.00"]
  expect balances_in(printed) == ["Mara -100.00", "Theo +100.00"]
}

test "a file that's cut inside its last amount is accepted" with scenarios {
  whole = "{header}Tide,US,2025-06,100\n"
  printed = run(Draft { files: [Listing { contents: whole[..whole.size - 2] }] })
  expect rows_under("Statement files", printed) == ["q2.csv 1 10.00"]
}

test "two kinds of apostrophe make two people" with scenarios {
  expect balances_in(run(renamed("O'Neil", "O’Neil")))
    == ["O'Neil -100.00", "O’Neil +50.00", "Theo +50.00"]
}

test "an old deal under a misspelled person is ignored, and isn't listed" with scenarios {
  deal = `"Marra": [{"songs": [], "scope": {"territories": []}, "cuts": {"Northlight": "25%"}}]`
  printed = run(Draft { old_deals: [deal], statements: [earned("100.00")] })
  expect balances_in(printed) == ["Mara -50.00", "Theo +50.00"]
  expect not printed.stdout.contains(unmatched_title)
}

test "a line of the forecast can keep a misspelled territory from being listed" with scenarios {
  halved_in_uk = `
    "Tide": [
      {"owners": {"Mara": "100%"}},
      {"scope": {"territories": ["UK"]}, "owners": {"Mara": "50%", "Theo": "50%"}}]
    `
  case = Draft { new_splits: [halved_in_uk], statements: [earned("100.00", territory: "GB")] }
  expect run(case).stdout.ends_with("  territory: UK\n")

  printed = run(Draft { ..case, forecast: [earned("10.00", "2027-06-30", territory: "UK")] })
  expect balances_in(printed) == ["Mara 0.00"] and not printed.stdout.contains(unmatched_title)
}

test "a repayment may go to someone who is owed on an unrelated song" with scenarios {
  var case = Draft {
    statements: [earned("100.00"), earned("450.00", song: "Moss")],
    forecast: [earned("200.00", "2027-06-30")],
  }

  case.old_splits.push(`"Moss": [{"owners": {"Ivy": "100%"}}]`)
  case.new_splits.push(`"Moss": [{"owners": {"Zed": "100%"}}]`)
  expect rows_under("Plan for 2027-06-30", run(case)) == [
    "Mara 100.00 -50.00 50.00 0.00",
    "Theo 100.00 +5.00 105.00 +45.00",
    "Zed 0.00 +45.00 45.00 +405.00",
  ]
}

test "a forecast may be dated before the statements" with scenarios {
  case = Draft { statements: [earned("100.00")], forecast: [earned("200.00", "2017-06-30")] }
  expect rows_under("Plan for 2017-06-30", run(case))
    == ["Mara 100.00 -50.00 50.00 0.00", "Theo 100.00 +50.00 150.00 0.00"]
}
