import json
import sim
import time { Date }
import ./fixtures { edited }

fn ownership_of(terms: Str) -> Ownership { Ownership.of(json.decode_strict<Terms>(terms)) }

// Why the terms are refused, or none if they're accepted.
fn refusal(terms: Str) -> Text? {
  _ = ownership_of(terms) catch e { return "{e}" }
  none
}

fn on(territory: terms.Territory, date: Str) -> Occasion {
  Occasion { territory, day: (Date.read(date) else panic("that's a date")).day_number() }
}

fn first_payee(ownership: Ownership, payee: Payee, occasion: Occasion) -> Payee? {
  (try ownership.portions(payee, none, occasion))[0].payee
}

test "owners, samples and disputed shares have to total one whole together" {
  expect refusal(`
    {"splits": {"A": [
      {"owners": {"Ann": "1/3"}, "samples": {"B": "1/3"}, "disputed": {"hook": "1/3"}}]}}
    `)
    is none
  expect refusal(`{"splits": {"A": [{"owners": {"Ann": "66.66%", "Bo": "33.33%"}}]}}`)
    == `split 1 of "A" totals 99.99%, not 100%`
  expect refusal(`{"splits": {"A": [{"owners": {"Ann": "100%"}, "samples": {"B": "1/3"}}]}}`)
    == `split 1 of "A" totals 4/3, not 100%`
  expect refusal(`{"splits": {"A": [{"owners": {"Ann": "100%"}}, {}]}}`)
    == `split 2 of "A" totals 0%, not 100%`
}

test "a negative share can't make up a whole" {
  expect ownership_of(
    `{"splits": {"A": [{"owners": {"Ann": "-10%", "Bo": "110%"}}]}}`
  ) fails json.Error { .. }
}

test "a name, a territory or a scope that would quietly match nothing is refused" {
  split = each(
    `{"owners": {"Ann ": "100%"}}`,
    `{"owners": {"": "100%"}}`,
    `{"owners": {"Ann\nBo": "100%"}}`,
    `{"owners": {"Ann\u0085Bo": "100%"}}`,
    `{"owners": {"Ann\u2028Bo": "100%"}}`,
    `{"owners": {"Ann\u2029Bo": "100%"}}`,
    `{"owners": {"Ann": "100%", "Ann": "100%"}}`,
    `{"owners": {"Ann": "100%"}, "scope": {"territories": ["de"]}}`,
    `{"owners": {"Ann": "100%"}, "scope": {"territories": ["WORLD"]}}`,
    `{"owners": {"Ann": "100%"}, "scope": {"from": "2025-01-02", "through": "2025-01-01"}}`,
  )
  expect ownership_of(`{"splits": {"A": [` + split + "]}}") fails json.Error { .. }
}

test "a territory's split replaces the worldwide one, from its first day through its last" {
  ownership = ownership_of(`
    {"splits": {"A": [
      {"scope": {"territories": ["DE", "AT", "DE"], "from": "2025-03-01", "through": "2025-03-31"},
        "owners": {"Bo": "100%"}},
      {"scope": {"from": "2025-01-01"}, "owners": {"Ann": "100%"}}]}}
    `)

  expect first_payee(ownership, :song("A"), on(each("DE", "AT"), each("2025-03-01", "2025-03-31")))
    == :earner("Bo")
  expect first_payee(ownership, :song("A"), on("DE", each("2025-02-28", "2025-04-01")))
    == :earner("Ann")
  expect first_payee(ownership, :song("A"), on("US", "2025-03-15")) == :earner("Ann")
  expect first_payee(ownership, :song("A"), on("US", "2024-12-31")) is none
}

test "two splits can't share even one day in a territory" {
  expect refusal(`
    {"splits": {"A": [
      {"scope": {"territories": ["FR", "DE"], "from": "2025-03-31"}, "owners": {"Bo": "100%"}},
      {"scope": {"territories": ["DE"], "through": "2025-03-31"}, "owners": {"Ann": "100%"}}]}}
    `)
    == `two splits of "A" apply in DE on 2025-03-31`
}

test "samples can't loop" {
  expect refusal(`{"splits": {"A": [{"owners": {"Ann": "90%"}, "samples": {"A": "10%"}}]}}`)
    == `"A" pays "A", which is a loop`

  terms = `
    {"splits": {
      "A": [{"owners": {"Ann": "90%"}, "samples": {"B": "10%"}}],
      "B": [{"samples": {"C": "100%"}}],
      "C": [{"samples": {"A": "100%"}, "scope": {"territories": ["JP"], "from": "2031-05-01"}}]}}
    `
  expect refusal(terms) == `"A" pays "B" pays "C" pays "A", which is a loop in JP on 2031-05-01`
}

test "two ways to the same song aren't a loop" {
  terms = `
    {"splits": {
      "A": [{"samples": {"B": "50%", "C": "50%"}}],
      "B": [{"samples": {"C": "100%"}}],
      "C": [{"owners": {"Ann": "100%"}}]}}
    `
  expect refusal(terms) is none
}

test "links that are never in force together aren't a loop" {
  terms = `
    {"splits": {
      "A": [{"samples": {"B": "100%"}, "scope": {"through": "2024-12-31"}}],
      "B": [{"samples": {"A": "100%"}, "scope": {"from": "2025-01-01"}}]}}
    `
  expect refusal(terms) is none
  expect refusal(edited(terms, "2024-12-31", "2025-01-01"))
    == `"A" pays "B" pays "A", which is a loop on 2025-01-01`
}

test "a loop is found when the territory's split that hid it runs out" {
  terms = `
    {"splits": {
      "A": [{"samples": {"B": "100%"}, "scope": {"territories": ["DE"]}}],
      "B": [
        {"samples": {"A": "100%"}},
        {"owners": {"Bo": "100%"}, "scope": {"territories": ["DE"], "through": "2025-06-30"}}]}}
    `
  expect refusal(terms) == `"A" pays "B" pays "A", which is a loop in DE on 2025-07-01`
  expect refusal(edited(terms, "2025-06-30", "9999-12-31")) is none
}

test "a deal's cuts can take everything, but no more" {
  terms = `{"deals": {"Ann": [{"cuts": {"Pub": "60%"}, "disputed": {"fee": "40%"}}]}}`
  expect refusal(terms) is none
  expect refusal(edited(terms, "40%", "40.01%"))
    == `the cuts in deal 1 of "Ann" total 100.01%, which is over 100%`
}

test "two deals can't cover the same song at once" {
  expect refusal(`{"deals": {"Ann": [{"songs": ["A", "B"]}, {"songs": ["B"]}]}}`)
    == `two deals of "Ann" apply for "B"`
}

test "publishers can't loop, but two people can publish each other on different songs" {
  expect refusal(`{"deals": {"Ann": [{"cuts": {"Ann": "1%"}}]}}`)
    == `"Ann" pays "Ann", which is a loop`

  terms = `
    {"deals": {
      "Ann": [{"songs": ["A"], "cuts": {"Bo": "10%"}}],
      "Bo": [{"songs": ["B"], "cuts": {"Ann": "10%"}}]}}
    `
  expect refusal(terms) is none
  expect refusal(edited(terms, `["B"]`, "[]"))
    == `"Ann" pays "Bo" pays "Ann", which is a loop for "A"`
}

test "a deal for all songs can't loop, even if the known songs have deals of their own" {
  terms = `
    {"splits": {"A": [{"owners": {"Ann": "100%"}}]},
      "deals": {"Ann": [{"songs": ["A"]}, {"cuts": {"Ann": "1%"}}]}}
    `
  expect refusal(terms) == `"Ann" pays "Ann", which is a loop`
}

// The memory that it takes to check two deals for the same songs, in different territories.
fn bytes_to_check(song_count: Size, territory_count: Size, second_publisher: Name) -> Int {
  songs = List.filled_by(song_count, at => Name("S{at}"))
  var written = Terms {}
  for (earner, publisher) in [(Name("P"), Name("Q")), (Name("Q"), second_publisher)] {
    territories = List.filled_by(territory_count, at => Territory("{earner}{Char(u8(65 + at))}"))
    cuts = Map.of_pairs([(publisher, Share(Fraction.of(1, 10)))])
    written.deals[earner] = [Deal { scope: terms.Scope { territories }, songs, cuts }]
  }

  sim.bytes_allocated(() => { _ = Ownership.of(written) })
}

test "the cost of a deal's songs is added to that of its territories, and not multiplied" {
  songs = each(100, 400)
  publisher: Name = each("R", "P")  // With P, the deals have to be searched for a loop.
  apart = bytes_to_check(songs, 1, publisher) + bytes_to_check(1, 26, publisher)
  expect bytes_to_check(songs, 26, publisher) <= 2 * apart
}

// What keeps publishers who collect for each other from looping.
type Divider = territory | date

// The memory that it takes to check six such publishers. Each song is in the catalogs of its own
// few, and each catalog is padded with songs that are in no other.
fn bytes_to_check_catalogs(divider: Divider, shared_songs: Size, padding: Size) -> Int {
  var written = Terms {}
  for giver in 0..6 {
    in_common = List.filled_by(shared_songs, at => at).filter(at => (at >> giver) % 2 == 1)
    songs =
      in_common.map(at => Name("S{at}")) + List.filled_by(padding, at => Name("P{giver}.{at}"))
    others = List.filled_by(6, at => at).filter(at => at != giver)
    written.deals["P{giver}"] = others.map(other => {
      day = Date { year: 2025, month: 1, day: other + 1 }
      scope = match divider {
        :territory => terms.Scope { territories: ["A{Char(u8(65 + other))}"] }
        :date => terms.Scope { from: day, through: day }
      }

      Deal { scope, songs, cuts: Map.of_pairs([("P{other}", Share(Fraction.of(1, 10)))]) }
    })
  }

  sim.bytes_allocated(() => { _ = Ownership.of(written) })
}

test "the cost of long catalogs is added to that of the songs they share, and not multiplied" {
  (divider, padding) = (each(Divider.all), each(100, 400))
  apart = bytes_to_check_catalogs(divider, 64, 1) + bytes_to_check_catalogs(divider, 0, padding)
  expect bytes_to_check_catalogs(divider, 64, padding) <= 2 * apart
}
