import json
import time { Date }
import ./terms { Split, Terms, Territory }

// Each account's part of a song's income, in order of name.
fn parts(terms: Str, song: Name, territory: Territory = "US", date: Str = "2025-06-01") -> Text {
  ownership = Ownership.of(json.decode_strict<Terms>(terms))
  day = (Date.read(date) else panic("that's a date")).day_number()
  tally = distribute(ownership, song, Occasion { territory, day }, Fraction.whole(1))
  lines = tally.map((account, amount) => match account {
    :person(name) => "{name} {amount}"
    :held(name) => "held for {name} {amount}"
  })

  lines.sorted().join(", ")
}

const sampled = `
  {"splits": {
    "Original": [
      {"owners": {"Ann": "2/3", "Bo": "1/3"}},
      {"scope": {"territories": ["DE"]}, "owners": {"Ann": "75%"}, "disputed": {"hook": "25%"}}],
    "Remix": [{"owners": {"Cy": "70%"}, "samples": {"Original": "30%"}}],
    "Mashup": [{"owners": {"Ann": "40%"}, "samples": {"Remix": "50%", "Original": "10%"}}]}}
  `

test "income follows samples of samples, and routes that meet are added up" {
  expect parts(sampled, "Original") == "Ann 2/3, Bo 1/3"
  expect parts(sampled, "Remix") == "Ann 20%, Bo 10%, Cy 70%"
  expect parts(sampled, "Mashup") == "Ann 17/30, Bo 1/12, Cy 35%"
}

test "a dispute in the sampled song holds only its own share, in its own territory" {
  expect parts(sampled, "Remix", "DE") == "Ann 22.5%, Cy 70%, held for hook 7.5%"
}

test "income can't go to a song that nobody owns" {
  terms = `{"splits": {"A": [{"scope": {"from": "2025-01-01"}, "samples": {"B": "100%"}}]}}`
  expect parts(terms, "A") fails Unowned { song: "B" }
  expect parts(terms, "A", date: "2024-12-31") fails Unowned { song: "A" }
}

test "a chain with 2^60 routes is followed in one pass" {
  half = Fraction.of(1, 2)
  var terms = Terms {}
  for level in 0..60 {
    next = Split { samples: Map.of_pairs([("L{level + 1}", half), ("R{level + 1}", half)]) }
    for side in ["L", "R"] { terms.splits["{side}{level}"] = [next] }
  }

  terms.splits["L60"] = [Split { owners: Map.of_pairs([("Ann", Fraction.whole(1))]) }]
  terms.splits["R60"] = [Split { owners: Map.of_pairs([("Bo", Fraction.whole(1))]) }]
  expect parts(json.encode(terms), "L0") == "Ann 50%, Bo 50%"
}
