import json
import ./fixtures { after_change, after_halving, earned, paid_out, summary }
import ./totals { balances }

fn ownership_of(splits: Str) -> Ownership {
  Ownership.of(json.decode_strict<Terms>("\{\"splits\": {splits}}"))
}

test "a collaborator gets her part of the song, and of the song that samples it" {
  remix = `"Remix": [{"owners": {"Cy": "80%"}, "samples": {"A": "20%"}}]}`
  before = ownership_of(`{"A": [{"owners": {"Ann": "100%"}}], ` + remix)
  after = ownership_of(
    `{"A": [{"owners": {"Ann": "60%", "Bo": "30%"}, "disputed": {"hook": "10%"}}], ` + remix
  )
  songs = correct([earned("Remix", 500), earned("A", 100)], before, after)

  expect songs.map(song => "{song.song} {song.income}: {summary(song.lines)}") == [
    "A 100.00: Ann 100.00 > 60.00, Bo 0.00 > 30.00, (held) hook 0.00 > 10.00",
    "Remix 500.00: Ann 100.00 > 60.00, Bo 0.00 > 30.00, Cy 400.00 > 400.00, (held) hook 0.00 > 10.00",
  ]
  expect balances(songs).map(line => line.balance()) == [-80, 60, 0, 20]
}

test "a small share of many one-cent lines isn't rounded away" {
  pennies = List.filled(1000, earned("A", 0.01))
  expect after_change(pennies, `{"Ann": "100%"}`, `{"Ann": "99%", "Bo": "1%"}`)
    == "Ann 10.00 > 9.90, Bo 0.00 > 0.10"
}

test "a bystander isn't billed for rounding" {
  before = `{"Ann": "1/3", "Bo": "1/3", "Cy": "1/3"}`
  after = `{"Ann": "50%", "Bo": "1/3", "Cy": "1/6"}`
  expect after_change([earned("A", 1)], before, after)
    == "Ann 0.34 > 0.50, Bo 0.33 > 0.33, Cy 0.33 > 0.17"
}

test "a writer whose share grew isn't billed for rounding" {
  before = ownership_of(`{"A": [{"owners": {"Ann": "40%", "Bo": "10%", "Cy": "50%"}}]}`)
  after = ownership_of(`{"A": [{"owners": {"Ann": "50%", "Bo": "11%", "Cy": "39%"}}]}`)
  line = balances(correct([earned("A", 0.71)], before, after))[1]
  expect line.account == :person("Bo") and line.balance() >= 0
}

test "income that was taken back is shared too" {
  statements = [earned("A", 10), earned("A", -14)]
  expect after_change(statements, `{"Ann": "100%"}`, `{"Ann": "75%", "Bo": "25%"}`)
    == "Ann -4.00 > -3.00, Bo 0.00 > -1.00"
}

test "income is refused if either ownership doesn't cover it" {
  owned = ownership_of(`{"A": [{"owners": {"Ann": "100%"}}]}`)
  expect correct([earned("A", 1)], ownership_of(`{}`), owned) fails :unowned(:before, _)
  expect correct([earned("A", 1)], owned, ownership_of(`{}`)) fails :unowned(:after, _)
}

test "listed payments count in place of the old ownership, statement by statement" {
  owners = `{"Ann": "50%", "Bo": "50%"}`
  statements = [earned("A", 10), paid_out(6, `{"people": {"Al": 5.01}, "held": {"Bo": 0.99}}`)]
  expect after_change(statements, owners, owners)
    == "Al 5.01 > 0.00, Ann 5.00 > 8.00, Bo 5.00 > 8.00, (held) Bo 0.99 > 0.00"
}

test "no old ownership is needed when every payment is listed" {
  after = ownership_of(`{"A": [{"owners": {"Bo": "100%"}}]}`)
  songs = correct([paid_out(6, `{"people": {"Ann": 6}}`)], ownership_of(`{}`), after)
  expect summary(songs[0].lines) == "Ann 6.00 > 0.00, Bo 0.00 > 6.00"
}

test "fractions of a cent are added up exactly, and rounded once" {
  expect after_halving(List.filled(1000, "0.0038")) == "3.80: Mara 3.80 > 1.90, Theo 0.00 > 1.90"
  expect after_halving(["0.005"]) == "0.01: Mara 0.01 > 0.01, Theo 0.00 > 0.00"
  expect after_halving(["-0.005"]) == "-0.01: Mara -0.01 > -0.01, Theo 0.00 > 0.00"
  expect after_halving(["0.00499999999999999999"]) == "0.00: Mara 0.00 > 0.00, Theo 0.00 > 0.00"
  expect after_halving(["0.00499999999999999999", "0.00000000000000000001"])
    == after_halving(["0.005"])
}
