# Song splits

A library that redistributes past streaming royalties after a song's ownership is corrected. It
follows samples, publishers' cuts and territories to each final recipient, compares that with what
was paid, and returns each person's balance and a plan for settling from future royalties. A small
command drives it. [NOTES.md](NOTES.md) has the rules, and the choices that the brief left open.

## The command
Build it with `stet build`, and run it on a case:

    tmp/main examples/night-bus.json
    tmp/main --json - < examples/night-bus.json

In [that case](examples/night-bus.json), Theo turns out to have written a third of Mara's song, which
another song samples. [The report](examples/night-bus.txt) has each song, these balances and the plan:

    All songs (+ is owed money, - was overpaid)
                                paid       due    balance
      DJ Okoro              1,200.00  1,200.00       0.00
      Mara                  3,225.00  2,100.00  -1,125.00
      Nordlicht                50.00     30.00     -20.00
      Northlight            1,025.00    670.00    -355.00
      Theo                      0.00  1,400.00  +1,400.00
      (held) German lyrics      0.00    100.00    +100.00

It exits with 1 if the case is refused, 2 if it can't be read or has a malformed value, and 3 if the
report can't be written.

## A case
Only `statements` is required.

| Field | What it holds |
|-|-|
| `old` | The ownership that was paid by: `splits`, a list for each song, and `deals`, a list for each person |
| `new` | The same, for what changes. A song or person here replaces its whole list in `old`, and the others keep theirs |
| `statements` | Past income, each with a `song`, `territory`, `date` and `amount`. It's taken to have been paid as `old` says, unless it lists the payments, as in `"paid": {"people": {"Mara": 90.00}, "held": {"hook": 10.00}}` |
| `forecast` | Future income to settle from, each with a `song`, `territory`, `date` and `amount` |
| `recoupment_rate` | The most to withhold from an overpaid person's royalties. The default is `"50%"` |

- A **split** gives shares to `owners`, to the songs that it `samples`, and to `disputed` funds, each
  named for its dispute. Together they have to total exactly one whole.
- A **deal** gives `cuts` of a person's income to publishers, who can have deals of their own. It can
  have `disputed` cuts too, and can be limited to some `songs`. The person keeps the rest.
- Either can have a **scope**, with any of `territories`, `from` and `through`. Both dates count.
- A **share** is written as `"12.5%"` or `"1/3"`, and a territory as two capital letters.

To resolve a dispute, run a case with the disputed share in `old` and its winner in `new`.

## The library
It's in src/royalties, and reads no files. Pass a `Case` to `reconcile`, which returns a `Report` or
fails with a `Refusal`. [examples/demo.stet](examples/demo.stet) is a whole program that does so. The
JSON's `old` and `new` are a Case's `before` and `changes`.

## What's proved
These hold for every report that `reconcile` returns.
- The balances sum to zero cents, for each song and over all songs. That rests on a check which is
  made on every call: a song's rounded shares have to add up to its income, or the call panics.
- Every split in `old` and `new` totals exactly one whole.
- In each round of the plan, what's taken equals what's handed on.
- No account repays more than it was overpaid or receives more than it's owed. What the plan moves,
  plus what it leaves unsettled, is that account's balance.
- In each round, a person in debt gives up the recoupment rate of what the round says they earn,
  rounded down, or the rest of the debt if that's less. No fund gives more than the round says it has.

## What's only tested
- Who is due what. Samples, cuts, scopes, held shares, rounding, the totals over all songs, and each
  round's earnings are compared with a plain model on generated cases.
- That loops are refused, and sound ownership isn't, against the same model.
- The other refusals, listed payments, sharing a repayment in proportion, reading a case and
  printing the report, by examples.
- Size. test/large.py runs 146,000 statements, a chain of 1,000 samples and a ring of 200 publishers
  in a few seconds. Lines with the same song and terms are added up first. If nearly all differ, as
  in a million lines over 1,000 songs, 200 territories and 700 changes, it takes 80 s and 700 MB.
