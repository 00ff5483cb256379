// The lines under `statements`: their periods, amounts and listed payments.
import time { Date }
import server/scenarios
import ./helpers {
  Draft, all_maras, halved_from_june, earned, malformed, refused, rows_under, run, statement_with,
}

const quarter = `"from": "2025-04-01", "through": "2025-06-30"`

fn for_quarter(amount: Str) -> Text { statement_with([quarter, "\"amount\": {amount}"]) }

fn from_june(statements: List<Text>) -> Draft {
  Draft { new_splits: [halved_from_june], statements }
}

test "a quarter is spread over its days, just as if each had a statement" with scenarios {
  printed = run(from_june([for_quarter("910.00")]))
  expect rows_under("All songs", printed)
    == ["Mara 910.00 760.00 -150.00", "Theo 0.00 150.00 +150.00"]

  days = Date { year: 2025, month: 4, day: 1 }.through(Date { year: 2025, month: 6, day: 30 })
  expect printed == run(from_june(days.map(day => earned("10.00", "{day}"))))
}

test "each day of a period follows samples, deals and disputes as they were that day"
    with scenarios {
  tide = `
    "Tide": [
      {"scope": {"through": "2024-02-14"}, "owners": {"Mara": "100%"}},
      {"scope": {"from": "2024-02-15"},
        "owners": {"Mara": "50%", "Theo": "40%"}, "disputed": {"hook": "10%"}}]
    `
  february = `"from": "2024-02-01", "through": "2024-02-29"`
  case = Draft {
    old_splits: [all_maras, `"Wake": [{"owners": {"Ivy": "80%"}, "samples": {"Tide": "20%"}}]`],
    old_deals: [`"Mara": [{"scope": {"from": "2024-02-20"}, "cuts": {"Northlight": "25%"}}]`],
    new_splits: [tide],
    statements: [statement_with([february, `"amount": 2900.00`], "Wake")],
  }

  expect rows_under("Wake", run(case)) == [
    "Ivy 2,320.00 2,320.00 0.00",
    "Mara 530.00 405.00 -125.00",
    "Northlight 50.00 25.00 -25.00",
    "Theo 0.00 120.00 +120.00",
    "(held) hook 0.00 30.00 +30.00",
  ]
}

test "a period is refused if one of its days has no split" with scenarios {
  with_gap = `
    "Tide": [
      {"scope": {"through": "2025-05-31"}, "owners": {"Mara": "100%"}},
      {"scope": {"from": "2025-06-02"}, "owners": {"Mara": "50%", "Theo": "50%"}}]
    `
  expect run(Draft { new_splits: [with_gap], statements: [for_quarter("910.00")] })
    == refused(`new ownership: "Tide" has income but no split in US on 2025-06-01`)
}

test "a statement needs a date or a whole period, and not both" with scenarios {
  days = each(
    "",
    quarter + `, "date": "2025-06-30", `,
    `"from": "2025-04-01", `,
    `"through": "2025-06-30", `,
    `"date": "2025-06-30", "from": "2025-06-30", `,
    `"date": "2025-06-30", "through": "2025-06-30", `,
    `"from": "2025-06-30", "through": "2025-04-01", `,
  )
  expect run(from_june([statement_with([days + `"amount": 910.00`])])) == malformed(
    `"statements[0]": must have either a date, or both from and through, in that order`
  )
}

test "a statement keeps 30 places exactly, but can't have 31" with scenarios {
  almost_half = for_quarter("0.004999999999999999999999999999")
  expect run(from_june([almost_half])).stdout.starts_with("Tide, which earned 0.00\n")
  expect run(from_june([almost_half, for_quarter("1E-30")])).stdout
    .starts_with("Tide, which earned 0.01\n")
  expect run(from_june([for_quarter("1E-31")])) == malformed(
    `"statements[0].amount": must be a number with at most 30 digits after the point, and in range`
  )
}

test "listed payments cover the whole period" with scenarios {
  paid = `"paid": {"people": {"Mara": 900.00, "Theo": 10.00}}`
  case = from_june([statement_with([quarter, `"amount": 910.00`, paid])])
  expect rows_under("All songs", run(case))
    == ["Mara 900.00 760.00 -140.00", "Theo 10.00 150.00 +140.00"]
}
