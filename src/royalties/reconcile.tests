import json
import ./fixtures { edited }

fn report_for(case: Str) -> Report { reconcile(json.decode_strict<Case>(case)) }

fn balances_for(case: Str) -> List<Text> {
  report_for(case).balances.map(line => "{line.account} {line.balance()}")
}

// What each account is paid in each round.
fn payments_for(case: Str) -> List<Text> {
  report_for(case).plan.rounds.map(round => {
    round.payouts.map(payout => "{payout.account} {payout.payable()}").join(", ")
  })
}

const late_credit = `
  {
    "old": {
      "splits": {"A": [{"owners": {"Ann": "100%"}}], "B": [{"owners": {"Cy": "100%"}}]},
      "deals": {"Ann": [{"cuts": {"Pub": "20%"}}]}},
    "new": {"splits": {"A": [{"owners": {"Ann": "50%", "Bo": "40%"}, "disputed": {"hook": "10%"}}]}},
    "statements": [{"song": "A", "territory": "US", "date": "2025-06-30", "amount": 100}],
    "forecast": [
      {"song": "A", "territory": "US", "date": "2027-06-30", "amount": 200},
      {"song": "A", "territory": "US", "date": "2027-03-31", "amount": 100},
      {"song": "B", "territory": "US", "date": "2027-03-31", "amount": 7}]}
  `

test "what the correction doesn't name is kept, and an empty list of deals ends them" {
  expect balances_for(late_credit) == ["Ann -40.00", "Bo 40.00", "Pub -10.00", "(held) hook 10.00"]
  expect balances_for(edited(late_credit, `"new": {`, `"new": {"deals": {"Ann": []}, `))
    == ["Ann -30.00", "Bo 40.00", "Pub -20.00", "(held) hook 10.00"]
}

test "future royalties settle the past in order of date, while the disputed share is held" {
  expect payments_for(late_credit) == [
    "Ann 0.00, Bo 0.00, Pub 0.00, (held) hook 0.00, Cy 0.00",
    "Ann 20.00, Bo 60.00, Pub 5.00, (held) hook 15.00, Cy 7.00",
    "Ann 60.00, Bo 100.00, Pub 15.00, (held) hook 25.00, Cy 0.00",
  ]
}

test "the case can choose the rate" {
  case = edited(late_credit, `"forecast"`, `"recoupment_rate": "100%", "forecast"`)
  expect payments_for(case)[1] == "Ann 0.00, Bo 80.00, Pub 0.00, (held) hook 20.00, Cy 7.00"
}

test "resolving a dispute releases its fund at once, through the winner's publisher" {
  case = `
    {
      "old": {"splits": {"A": [{"owners": {"Ann": "90%"}, "disputed": {"hook": "10%"}}]}},
      "new": {
        "splits": {"A": [{"owners": {"Ann": "90%", "Bo": "10%"}}]},
        "deals": {"Bo": [{"cuts": {"Pub": "25%"}}]}},
      "statements": [{"song": "A", "territory": "US", "date": "2025-06-30", "amount": 100}]}
    `
  expect payments_for(case) == ["Ann 0.00, Bo 7.50, Pub 2.50, (held) hook 0.00"]
}

// Tide earned 100.00, of which 10.00 is held for the dispute "hook". `split` corrects that.
fn tide_corrected_to(split: Str, future: Str = "") -> Text {
  `
    {
      "old": {"splits": {"Tide": [{"owners": {"Mara": "90%"}, "disputed": {"hook": "10%"}}]}},
      "new": {"splits": {"Tide": [SPLIT]}},
      "statements": [{"song": "Tide", "territory": "US", "date": "2025-06-30", "amount": 100}],
      "forecast": [FUTURE]}
    `
    .replace("SPLIT", split)
    .replace("FUTURE", future)
}

// What each round moves, and then what's left to settle.
fn settlement_for(case: Str) -> List<Text> {
  planned = report_for(case).plan
  moves = planned.rounds.map(round => {
    round.active_payouts().map(payout => "{payout.account} {payout.adjustment}").join(", ")
  })

  moves + [planned.open_balances().map(each => "{each.account} {each.balance}").join(", ")]
}

test "money stays held when its dispute is renamed" {
  split = `{"owners": {"Mara": "50%", "Theo": "40%"}, "disputed": {"chorus": "10%"}}`
  expect settlement_for(tide_corrected_to(split))
    == ["(held) chorus 10.00, (held) hook -10.00", "Mara -40.00, Theo 40.00"]
}

test "people share what's left of a release once the funds are full" {
  split = `{"owners": {"Mara": "60%", "Theo": "27%", "Ivy": "9%"}, "disputed": {"chorus": "4%"}}`
  expect settlement_for(tide_corrected_to(split)) == [
    "Ivy 1.50, Theo 4.50, (held) chorus 4.00, (held) hook -10.00",
    "Ivy 7.50, Mara -30.00, Theo 22.50",
  ]
}

test "funds share a release that can't fill them, and then share the forecast with people" {
  split = `
    {"owners": {"Mara": "50%", "Theo": "20%"},
      "disputed": {"bridge": "10%", "chorus": "10%", "verse": "10%"}}
    `
  future = `{"song": "Tide", "territory": "US", "date": "2027-06-30", "amount": 80}`
  expect settlement_for(tide_corrected_to(split, future)) == [
    "(held) bridge 3.34, (held) chorus 3.33, (held) hook -10.00, (held) verse 3.33",
    "Mara -20.00, Theo 10.00, (held) bridge 3.33, (held) chorus 3.34, (held) verse 3.33",
    "Mara -20.00, Theo 10.00, (held) bridge 3.33, (held) chorus 3.33, (held) verse 3.34",
  ]
}

test "people get all of a release if no fund is owed" {
  split = `{"owners": {"Mara": "90%", "Theo": "10%"}}`
  expect settlement_for(tide_corrected_to(split)) == ["Theo 10.00, (held) hook -10.00", ""]
}

test "a fund can't release money that it never held" {
  case = `
    {
      "old": {"splits": {"A": [{"owners": {"Ann": "100%"}}]}},
      "new": {"splits": {"A": [{"owners": {"Ann": "75%"}, "disputed": {"hook": "25%"}}]}},
      "statements": [{"song": "A", "territory": "US", "date": "2025-06-30", "amount": -4}],
      "forecast": [{"song": "A", "territory": "US", "date": "2027-06-30", "amount": 6}]}
    `
  expect balances_for(case) == ["Ann 1.00", "(held) hook -1.00"]
  expect payments_for(case) == ["Ann 0.00, (held) hook 0.00", "Ann 5.50, (held) hook 0.50"]
}

test "flawed ownership is refused on either side, even if no income reaches it" {
  expect report_for(edited(late_credit, `"Bo": "40%"`, `"Bo": "41%"`)) fails Refusal.flawed(
    :after,
    :not_whole("A", 1, _),
  )
  expect report_for(edited(late_credit, `"Cy": "100%"`, `"Cy": "99%"`)) fails Refusal.flawed(
    :before,
    :not_whole("B", 1, _),
  )

  closes_loop =
    `"new": {"deals": {"Pub": [{"scope": {"from": "2090-01-01"}, "cuts": {"Ann": "1%"}}]}, `
  expect report_for(edited(late_credit, `"new": {`, closes_loop)) fails Refusal.flawed(
    :after,
    :loops(_, _, _),
  )
}

test "a forecast can't be negative, too large or for a song that nobody owns" {
  expect report_for(
    edited(late_credit, `"amount": 7`, `"amount": -7`)
  ) fails Refusal.negative_forecast(3)
  expect report_for(
    edited(late_credit, `"amount": 7`, `"amount": 10000000000000000`)
  ) fails Refusal.too_much_money
  expect report_for(edited(late_credit, `"song": "B"`, `"song": "C"`)) fails Refusal.unowned(
    :after, _,
  )
}

test "the largest debt is settled from the largest forecast without overflow" {
  case = `
    {
      "old": {"splits": {"A": [{"owners": {"Ann": "100%"}}], "B": [{"owners": {"Ann": "100%"}}]}},
      "new": {"splits": {"A": [{"owners": {"Bo": "75%"}, "disputed": {"hook": "25%"}}]}},
      "statements": [{"song": "A", "territory": "US", "date": "0000-01-01", "amount": MOST}],
      "forecast": [{"song": "B", "territory": "US", "date": "9999-12-31", "amount": MOST}],
      "recoupment_rate": "100%"}
    `
  expect payments_for(case.replace("MOST", "10000000000000000"))[1]
    == "Ann 0.00, Bo 7500000000000000.00, (held) hook 2500000000000000.00"
}

test "a fraction of a cent in the forecast is refused, and not rounded" {
  expect report_for(edited(late_credit, `"amount": 7`, `"amount": 0.004`)) fails json.Error { .. }
}

expect balances_for(`{"statements": []}`) == []

test "a change under a misspelled name is refused" {
  expect report_for(
    edited(late_credit, `"new": {"splits": {"A"`, `"new": {"splits": {"a"`)
  ) fails Refusal.two_spellings("A", "a")
  expect report_for(
    edited(late_credit, `"new": {"splits": {"A"`, `"new": {"splits": {"Aa"`)
  ) fails Refusal.unknown_song("Aa")
  expect report_for(
    edited(late_credit, `"new": {`, `"new": {"deals": {"Anne": []}, `)
  ) fails Refusal.unknown_earner("Anne")
}

test "a change can bring in a song that turns out to have been sampled" {
  case = `
    {
      "old": {"splits": {"A": [{"owners": {"Ann": "100%"}}]}},
      "new": {"splits": {
        "A": [{"owners": {"Ann": "85%"}, "samples": {"B": "15%"}}],
        "B": [{"owners": {"Bo": "100%"}}]}},
      "statements": [{"song": "A", "territory": "US", "date": "2025-06-30", "amount": 100}]}
    `
  expect balances_for(case) == ["Ann -15.00", "Bo 15.00"]
}

test "a writer isn't billed for how the accent in her name was typed" {
  case = `
    {
      "old": {"splits": {"A": [{"owners": {"Zo\u00eb": "100%"}}]}},
      "new": {"splits": {"A": [{"owners": {"Zoe\u0308": "90%", "Bo": "10%"}}]}},
      "statements": [{"song": "A", "territory": "US", "date": "2025-06-30", "amount": 100}]}
    `
  expect balances_for(case) fails Refusal.two_spellings("Zo\u{eb}", "Zoe\u{308}")
}

test "a second spelling, unseen or in other capitals, is refused wherever a name can go" {
  terms = `
    {
      "splits": {
        "Song #": [{"owners": {"#": "90%"}, "disputed": {"Hook #": "10%"}}],
        "Remix": [{"samples": {"Song #": "100%"}}]},
      "deals": {"#": [
        {"songs": ["Song #"], "cuts": {"Pub #": "10%"}, "disputed": {"Hook #": "10%"}}]}}
    `
  case = `
    {"old": TERMS, "new": TERMS,
      "statements": [{"song": "Song #", "territory": "US", "date": "2025-06-30", "amount": 3,
        "paid": {"people": {"#": 2}, "held": {"Hook #": 1}}}],
      "forecast": [{"song": "Song #", "territory": "US", "date": "2027-06-30", "amount": 1}]}
    `.replace("TERMS", terms)

  usual = "Zo\u{eb} B"
  expect report_for(case.replace("#", usual)) succeeds

  at = each(List.filled_by(case.size, n => n).filter(n => case[n] == '#'))
  other = each(
    "Zoe\u{308} B",
    "Zo\u{eb}\u{a0}B",
    "Zo\u{eb} B\u{200b}",
    "\u{200e}Zo\u{ad}\u{eb} B",
    "zo\u{eb} b",
    "ZOE\u{308}\u{a0} B\u{200b}",
  )
  respelled = "{case[..at]}{other}{case[at + 1..]}".replace("#", usual)
  expect balances_for(respelled) fails Refusal.two_spellings(_, _)
}

test "names that a reader can tell apart stay apart, and so do a song and a person" {
  name = each("Änn", "A nn", "a", "A\u{200b}")  // The case has Ann, and a song named A.
  expect balances_for(edited(late_credit, "Bo", name)).has("{name} 40.00")
}

test "an accent makes another person, and a song can have its writer's name in other capitals" {
  case = `
    {"old": {"splits": {"Tide": [{"owners": {"Élise": "100%"}}]}},
      "new": {"splits": {"Tide": [{"owners": {"Elise": "60%", "Theo": "40%"}}]}},
      "statements": [{"song": "Tide", "territory": "US", "date": "2025-06-30", "amount": 100}]}
    `
  expect balances_for(case) == ["Elise 60.00", "Theo 40.00", "Élise -100.00"]
  expect balances_for(
    case.replace("Élise", "Mara").replace("Elise", "Mara").replace("Tide", "mara")
  ) == ["Mara -40.00", "Theo 40.00"]
}

test "a deal's song matches a split, a sample or income, but not another deal or a person" {
  case = `
    {"old": {
        "splits": {"Old": [{"samples": {"Old sample": "100%"}}]},
        "deals": {"Ann": [{"songs": ["New", "New sample", "ebb", "Wake"]}]}},
      "new": {
        "splits": {"Old": [{"samples": {"New": "100%"}}], "New": [{"samples": {"New sample": "100%"}}]},
        "deals": {"Ann": [{"songs": ["Old", "Old sample", "Past", "Future", "Wake", "Ann"]}]}},
      "statements": [{"song": "Past", "territory": "US", "date": "2025-06-30", "amount": 1,
        "paid": {"people": {"Ann": 1}}}],
      "forecast": [{"song": "Future", "territory": "US", "date": "2027-06-30", "amount": 0}]}
    `
  decoded = json.decode_strict<Case>(case)
  counted = Selection.of(decoded).counted
  expect unmatched.find(decoded, counted, Names.of(decoded, counted))
    == Unmatched { songs: ["Ann", "Wake", "ebb"], territories: [] }
}
