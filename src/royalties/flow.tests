import json
import sim
import ./money { Money, exact_cents }
import ./terms { Deal, Scope, Split, Terms }

fn day(text: Str) -> Date { Date.read(text) else panic("that's a date") }

// Each account's part of a song's income, in order of name.
fn parts(terms: Str, song: Name, territory: Territory = "US", date: Str = "2025-06-01") -> Text {
  ownership = Ownership.of(json.decode_strict<Terms>(terms))
  income = Revenue { song, territory, period: Period.on(day(date)), amount: Amount.of(0.01) }
  lines = distribute(ownership, [income]).map((account, amount) => match account {
    :person(name) => "{name} {amount}"
    :held(name) => "held for {name} {amount}"
  })

  lines.sorted().join(", ")
}

const sampled = `
  {"splits": {
    "Original": [
      {"owners": {"Ann": "2/3", "Bo": "1/3"}},
      {"scope": {"territories": ["DE"]}, "owners": {"Ann": "75%"}, "disputed": {"hook": "25%"}}],
    "Remix": [{"owners": {"Cy": "70%"}, "samples": {"Original": "30%"}}],
    "Mashup": [{"owners": {"Ann": "40%"}, "samples": {"Remix": "50%", "Original": "10%"}}]}}
  `

test "income follows samples of samples, and routes that meet are added up" {
  expect parts(sampled, "Original") == "Ann 2/3, Bo 1/3"
  expect parts(sampled, "Remix") == "Ann 20%, Bo 10%, Cy 70%"
  expect parts(sampled, "Mashup") == "Ann 17/30, Bo 1/12, Cy 35%"
}

test "a dispute in the sampled song holds only its own share, in its own territory" {
  expect parts(sampled, "Remix", "DE") == "Ann 22.5%, Cy 70%, held for hook 7.5%"
}

test "income can't go to a song that nobody owns" {
  terms = `{"splits": {"A": [{"scope": {"from": "2025-01-01"}, "samples": {"B": "100%"}}]}}`
  expect parts(terms, "A") fails Unowned { song: "B", territory: "US", date: day("2025-06-01") }
  expect parts(terms, "A", date: "2024-12-31") fails Unowned { song: "A", .. }
}

test "a chain with 2^60 routes is followed in one pass" {
  half = Fraction.of(1, 2)
  var terms = Terms {}
  for level in 0..60 {
    next = Split { samples: Map.of_pairs([("L{level + 1}", half), ("R{level + 1}", half)]) }
    for side in ["L", "R"] { terms.splits["{side}{level}"] = [next] }
  }

  terms.splits["L60"] = [Split { owners: Map.of_pairs([("Ann", Fraction.whole(1))]) }]
  terms.splits["R60"] = [Split { owners: Map.of_pairs([("Bo", Fraction.whole(1))]) }]
  expect parts(json.encode(terms), "L0") == "Ann 50%, Bo 50%"
}

test "a publisher's cut is passed on to its sub-publisher, in the territory and term of each deal" {
  terms = `
    {"splits": {"A": [{"owners": {"Ann": "80%", "Bo": "20%"}}]},
      "deals": {
        "Ann": [{"scope": {"from": "2025-01-01"}, "cuts": {"Pub": "25%"}}],
        "Pub": [{"scope": {"territories": ["DE"]}, "cuts": {"Sub": "10%"}, "disputed": {"fee": "5%"}}]}}
    `
  expect parts(terms, "A", "DE", "2024-12-31") == "Ann 80%, Bo 20%"
  expect parts(terms, "A", "US") == "Ann 60%, Bo 20%, Pub 20%"
  expect parts(terms, "A", "DE") == "Ann 60%, Bo 20%, Pub 17%, Sub 2%, held for fee 1%"
}

test "a deal for one song comes first, and covers that song's income from samples" {
  terms = `
    {"splits": {
        "Original": [{"owners": {"Ann": "100%"}}],
        "Remix": [{"owners": {"Ann": "60%"}, "samples": {"Original": "40%"}}]},
      "deals": {"Ann": [
        {"scope": {"territories": ["US"]}, "cuts": {"New": "10%"}},
        {"songs": ["Original"], "cuts": {"Old": "50%"}}]}}
    `
  expect parts(terms, "Remix") == "Ann 74%, New 6%, Old 20%"
}

test "a song, a person and a dispute can have the same name" {
  terms = `{"splits": {"X": [{"owners": {"X": "50%"}, "disputed": {"X": "50%"}}]}}`
  expect parts(terms, "X") == "X 50%, held for X 50%"
}

test "each of many incomes follows the terms of its own territory and day" {
  terms = `
    {"splits": {"A": [
      {"scope": {"through": "2025-01-31"}, "owners": {"Ann": "100%"}},
      {"scope": {"from": "2025-02-01"}, "owners": {"Bo": "100%"}},
      {"scope": {"territories": ["DE"]}, "owners": {"Cy": "100%"}}]}}
    `
  incomes = [
    Revenue {
      song: "A",
      territory: "US",
      period: Period.on(day("2025-01-31")),
      amount: Amount.of(0.01),
    },
    Revenue {
      song: "A",
      territory: "US",
      period: Period.on(day("2025-02-01")),
      amount: Amount.of(0.20),
    },
    Revenue {
      song: "A",
      territory: "DE",
      period: Period.on(day("2025-02-01")),
      amount: Amount.of(3.00),
    },
    Revenue {
      song: "A",
      territory: "FR",
      period: Period.on(day("2019-07-04")),
      amount: Amount.of(40.00),
    },
  ]

  kept = distribute(Ownership.of(json.decode_strict<Terms>(terms)), incomes)
  expect kept[:person("Ann")] == exact_cents(40.01)
  expect kept[:person("Bo")] == exact_cents(0.20)
  expect kept[:person("Cy")] == exact_cents(3.00)
}

const changing = `
  {"splits": {"A": [
      {"scope": {"through": "2025-01-31"}, "owners": {"Ann": "100%"}},
      {"scope": {"from": "2025-02-01"}, "owners": {"Bo": "100%"}},
      {"scope": {"territories": ["DE"], "from": "2025-02-02"}, "samples": {"B": "100%"}}]}}
  `

fn earned(territory: Territory, from: Str, through: Str, amount: Money) -> Revenue {
  period = Period.of(day(from), day(through)) else panic("those are in order")
  Revenue { song: "A", territory, period, amount: Amount.of(amount) }
}

test "periods that start alike each have their own days on either side of a change" {
  kept = distribute(Ownership.of(json.decode_strict<Terms>(changing)), [
    earned("US", "2025-01-30", "2025-01-31", 100),
    earned("US", "2025-01-30", "2025-02-01", 0.01),
    earned("DE", "2025-01-30", "2025-02-01", 0.01),
    earned("US", "2025-01-30", "2025-02-02", 10),
  ])
  expect kept[:person("Ann")] == exact_cents(105).plus(Fraction.of(4, 3))
  expect kept[:person("Bo")] == exact_cents(5).plus(Fraction.of(2, 3))
}

test "a period follows a change that's only reached after another" {
  terms = `
    {"splits": {
        "A": [
          {"scope": {"through": "2025-01-02"}, "owners": {"Ann": "100%"}},
          {"scope": {"from": "2025-01-03"}, "samples": {"B": "100%"}}],
        "B": [{"owners": {"Bo": "100%"}}]},
      "deals": {"Bo": [
        {"songs": ["B"], "scope": {"from": "2025-01-02", "through": "2025-01-05"},
          "cuts": {"Cy": "100%"}},
        {"scope": {"territories": ["US"], "from": "2025-01-10"}, "cuts": {"Di": "100%"}}]}}
    `
  ownership = Ownership.of(json.decode_strict<Terms>(terms))
  kept = distribute(ownership, [earned("US", "2025-01-01", "2025-01-10", 10)])
  for (name, cents) in [("Ann", 200), ("Cy", 300), ("Bo", 400), ("Di", 100)] {
    expect kept[:person(Name(name))] == Fraction.whole(cents)
  }
}

test "a period can be the whole calendar" {
  all_time = earned("US", "0000-01-01", "9999-12-31", 36_524.25)
  kept = distribute(Ownership.of(json.decode_strict<Terms>(changing)), [all_time])
  expect kept[:person("Ann")] == Fraction.whole(739_648)
  expect kept[:person("Bo")] == Fraction.whole(2_912_777)
}

test "a period is refused for its first day with no split, even if its income nets to nothing" {
  revenues = [5, -5].map(amount => earned("DE", "2025-01-01", "2025-03-31", Money(amount)))
  expect distribute(Ownership.of(json.decode_strict<Terms>(changing)), revenues) fails Unowned {
    song: "B",
    territory: "DE",
    date: day("2025-02-02"),
  }
}

type Few = Int where 1 <= it <= 3

// The memory that it takes to follow a line for each of these territories in each of these months.
fn bytes_to_follow(terms: Terms, territories: [Territory], months: [Period]) -> Int {
  ownership = Ownership.of(terms)
  revenues = territories.flat_map(territory => {
    months.map(period => Revenue { song: "A", territory, period, amount: Amount.of(1) })
  })

  sim.bytes_allocated(() => { _ = distribute(ownership, revenues) })
}

test "lines with the same terms are followed once, whatever their territories and months" (
  regions: Few,
  eras: Few,
) {
  territories = List.filled_by(12, at => Territory("A{Char(u8(65 + at))}"))
  months = List.filled_by(12, at => {
    Period.read("2025-{(at + 1).zero_pad(2)}") else panic("that's a month")
  })

  // Ann has a deal for each region in each era.
  (places, times) = (territories.chunks(12 / regions).list(), months.chunks(12 / eras).list())
  var terms = json.decode_strict<Terms>(`{"splits": {"A": [{"owners": {"Ann": "100%"}}]}}`)
  terms.deals["Ann"] = places.flat_map(region => times.map(era => Deal {
    scope: Scope {
      territories: region,
      from: Date.from_day_number(era[0].first),
      through: Date.from_day_number(era[era.size - 1].last),
    },
    cuts: Map.of_pairs([("Pub", Fraction.of(1, 4))]),
  }))

  one_each = bytes_to_follow(terms, places.map(region => region[0]), times.map(era => era[0]))
  expect bytes_to_follow(terms, territories, months) <= 2 * one_each
}
