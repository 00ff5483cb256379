# Song splits

Sometimes a song's owners agree, years after its release, that its royalties were split wrongly. This
library works out who owes whom. It sends the past income through the corrected ownership, following
samples, publishers' cuts and territories to each final recipient, and compares that with what was paid.
It returns each person's balance, and a plan for settling from future royalties. A small command drives it.

## A first case
Mara was paid all of the 100.00 that her song Tide earned, but half of it turns out to be Theo's. She
expects it to earn another 120.00. [examples/first.json](examples/first.json) says so:

    {
      "old": {"splits": {"Tide": [{"owners": {"Mara": "100%"}}]}},
      "new": {"splits": {"Tide": [{"owners": {"Mara": "50%", "Theo": "50%"}}]}},
      "statements": [{"song": "Tide", "territory": "US", "date": "2025-06-30", "amount": 100.00}],
      "forecast": [{"song": "Tide", "territory": "US", "date": "2027-06-30", "amount": 120.00}]
    }

Build the command, and run it on that case:

    stet build
    tmp/main examples/first.json

It prints each song's correction, the balances over all songs, and the plan:

    Tide, which earned 100.00
              paid    due  balance
      Mara  100.00  50.00   -50.00
      Theo    0.00  50.00   +50.00

    All songs (+ is owed money, - was overpaid)
              paid    due  balance
      Mara  100.00  50.00   -50.00
      Theo    0.00  50.00   +50.00

    Plan for 2027-06-30
            earns  adjustment   gets  balance
      Mara  60.00      -30.00  30.00   -20.00
      Theo  60.00      +30.00  90.00   +20.00

    Left to settle from later royalties
            balance
      Mara   -20.00
      Theo   +20.00

Mara owes Theo 50.00. The plan withholds half of her next 60.00 for him, which leaves 20.00 to settle later.
[examples/night-bus.json](examples/night-bus.json) is a fuller case, with a sample, two publishers and a
dispute, and [examples/night-bus.txt](examples/night-bus.txt) is its report. Before you act on a report of
your own, read [what can surprise you](#what-can-surprise-you).

Add `--json` to get the report as JSON, and give `-` in place of the file to read the case from standard
input. The command exits with 1 if the case is refused, as it is if ownership loops or doesn't total one
whole. It exits with 2 if the case or one of its files can't be read or has a malformed value, and with 3
if the report can't be written.

## Writing a case
A case has one currency. It needs `statements`, `statement_files` or both, and the rest can be left out.

| Field | What it holds |
|-|-|
| `old` | The ownership that was paid by: `splits`, a list for each song, and `deals`, a list for each person |
| `new` | The same, for what changes. A song or person here replaces its whole list in `old`, and the others keep theirs |
| `statements` | Past income, each with a `song`, a `territory`, an `amount`, and either a `date` or both `from` and `through`. It's taken to have been paid as `old` says, unless it lists the payments, as in `"paid": {"people": {"Mara": 90.00}, "held": {"hook": 10.00}}` |
| `statement_files` | Past income in distributors' files, as [below](#statement-files) |
| `forecast` | Future income to settle from, each with a `song`, `territory`, `date` and `amount` |
| `recoupment_rate` | The most to withhold from an overpaid person's royalties. The default is `"50%"` |

- A **split** gives shares to `owners`, to the songs that it `samples`, and to `disputed` funds, each
  named for its dispute. Together they have to total exactly one whole, so a song that gives 20% to a
  sample has 80% left for its own writers.
- A **deal** gives `cuts` of a person's income to publishers, who can have deals of their own. It can
  have `disputed` cuts too, and can be limited to some `songs`. The person keeps the rest.
- Either can have a **scope**, with any of `territories`, `from` and `through`. Both dates count. Terms
  that name a territory come before worldwide ones, and a deal that names the song comes before both. Two
  that are equally specific and overlap are refused.
- A **share** is written as `"12.5%"` or `"1/3"`, and a territory as two capital letters.
- A statement's **amount** may have 30 decimal places, and is kept exactly. A song's income is rounded
  once, to the nearest cent. Listed payments and the forecast are in whole cents.
- A statement's **period** counts both of its dates. The amount is spread evenly over the days, and each
  follows that day's ownership.
- A **name** has to be spelled one way throughout. A case with both "Mara" and "mara" is refused.

To resolve a dispute, run a case with the disputed share in `old` and its winner in `new`. That
takes the share to have been held all along, so if it wasn't, list the payments. What a fund holds beyond
its due is released before the forecast's first date. It goes first to any funds that are owed, and only
the rest goes to people, so it stays held if a dispute is renamed or divided.

### Names that match nothing
Terms for a misspelled song or territory apply to nothing. They aren't refused, since deals list whole
catalogs and distributors have their own codes, but the report ends by listing them:

    Names that match nothing (check their spelling)
      song: Nite Bus
      territory: UK

That's each song in a deal's `songs` that isn't under `splits`, sampled, on a statement or in the
forecast, and each territory in a scope that's on no statement or line of the forecast. The JSON ends
with `"unmatched":{"songs":["Nite Bus"],"territories":["UK"]}`. If there are none, the section and the
field are left out. The library gives both lists in a Report's `unmatched`.

## Statement files
A distributor sent [examples/q2.csv](examples/q2.csv), in another currency:

    Store,Title,Country,Month,Net
    "Hum, Inc.",Tide,US,2025-Q2,910
    Hum,TIDE (Live),DE,2025-06,99.9962
    Hum,Tide,DE,2025-06-30,3.8E-3

In [examples/tide.json](examples/tide.json), half of Tide turns out to be Theo's from June on:

    {
      "old": {"splits": {"Tide": [{"owners": {"Mara": "100%"}}]}},
      "new": {"splits": {"Tide": [
        {"scope": {"through": "2025-05-31"}, "owners": {"Mara": "100%"}},
        {"scope": {"from": "2025-06-01"}, "owners": {"Mara": "50%", "Theo": "50%"}}
      ]}},
      "statement_files": [{
        "file": "q2.csv",
        "columns": {"song": "Title", "territory": "Country", "period": "Month", "amount": "Net"},
        "rate": "1.08",
        "titles": {"TIDE (Live)": "Tide"}
      }]
    }

The report from `tmp/main examples/tide.json` begins with the files, to check against remittances:

    Statement files
              rows    amount
      q2.csv     3  1,090.80

    Tide, which earned 1,090.80
                paid     due  balance
      Mara  1,090.80  874.80  -216.00
      Theo      0.00  216.00  +216.00

The JSON begins with `"files":[{"file":"q2.csv","rows":3,"amount":1090.80}]`. With no files, the
section and the field are left out.

| Field | What it holds |
|-|-|
| `file` | A path from the case's folder, or from the current one if the case is on standard input. It's CSV in UTF-8 with a header, and is tab-separated if its first line has a tab |
| `columns` | The headers of the `song`, `territory`, `period` and `amount`, each of which must appear once. Other columns are ignored |
| `rate` | Optional. A positive decimal of up to 10 places, which multiplies each amount exactly to give the case's currency |
| `titles` | Optional. The song that each of these titles stands for, on an exact match |
| `skip_other_songs` | Optional, and `false` by default. If it's `true`, rows for songs with no splits are [skipped](#skipping-other-songs) |

Each row is a statement that was paid as `old` says, and repeated rows all count. A period is written
`2025-06-30`, `2025-06` or `2025-Q2`, and an amount as in JSON, with up to 20 decimal places, so
`1,234.50` is malformed. One bad row means no report, and the message names its file, its line and any
column that's at fault. A file can only be listed once.

### Skipping other songs
A file may have your whole catalog, and one song with no split gets the case refused. To correct just
some songs, put `"skip_other_songs": true` in the file's entry. A row is then skipped if its song, after
`titles`, isn't under `splits` in either `old` or `new`. With that setting, and these rows added to q2.csv:

    Hum,Moss,FR,2025-05,40
    Hum,Ember,US,2025-Q2,1820
    Hum,Moss,US,2025-06,-15

the file's total still has every row, and Tide's part of the report is as before:

    Statement files
              rows    amount
      q2.csv     6  3,083.40

    Skipped songs (no splits in this case)
             rows    amount
      Ember     1  1,965.60
      Moss      2     27.00

    Tide, which earned 1,090.80

Each skipped song appears once, with its rows and its total over all the files, after their rates. That's
rounded once, as a song's income is, so the amounts shown may not add up to the files' to the cent. In
the JSON, `"skipped":[{"song":"Ember","rows":1,"amount":1965.60},…]` comes after `files`. If nothing is
skipped, the section and the field are left out.

- A skipped row adds nothing to the songs, balances or plan, and isn't a match for a deal's song or a
  scope's territory. It still has to be well formed, and counts toward the limit on a case's money.
- Lines under `statements` and `forecast` are never skipped.
- A row for "TIDE" is still refused as a second spelling of "Tide", unless `titles` renames it. But
  "Moss" and "MOSS", which have no splits, are listed as two skipped songs.
- If a file's `titles` renames "TIDE (Live)" to a song under `splits`, a row of that file for
  "Tide (Live)" is refused too, where it would be skipped. Give that spelling its own entry in `titles`.

## What can surprise you

### Splits and deals
- **Only one deal applies at a time.** So a deal that disputes a cut of one song has to repeat the
  undisputed cut, or the publisher loses it for that song.
- **An empty list of songs or territories means all of them.** Deleting a deal's last song widens the deal
  to every song.

### Statements and files
- **A reversal follows its own date,** so date it as the income that it takes back. If ownership changed in
  between, a later date can bill someone who was never paid.
- **Spreading a period evenly is an estimate,** since a statement doesn't say on which days the song was
  played. If ownership changed in a period, finer statements are more accurate.
- **A file's row can't list payments.** To record a repayment, add a statement of 0.00 with listed
  payments, such as `"paid": {"people": {"Mara": -20.00, "Theo": 20.00}}`.
- **Check each file's total against its remittance.** A copy of a file counts again, and a file that's cut
  inside its last amount is accepted, so that 100 may count as 10.
- **Every row, and the header, has to be on one line.** A quoted cell that doesn't close on its own line is
  malformed, even in a column that's ignored, since two stray quotes would hide the rows between them. So
  take any line breaks out of a file's cells.
- **The skipped songs may have income that belongs in the correction,** so read their list. "TIDE (Live)"
  is skipped unless `titles` renames it, and a song that samples Tide is skipped unless you give its split.
- **A case can make the command open any file that you can,** since its statement files may be in any
  folder. Look at the `statement_files` of a case from someone else before you run it.

### Names
- **Some spellings make two people.** O'Neil and O’Neil are two, since their apostrophes differ, and so are
  "ELISE" and "Élise". One can then be billed for what the other is owed.
- **Two real names may be refused as one.** Capitals don't tell names apart. Nor do accents, diaereses or
  breathings on Greek letters, since Greek drops them in capitals, as in "Νίκος" and "ΝΙΚΟΣ". If two songs'
  titles differ only in those ways, add something to tell them apart.
- **An old deal under a misspelled person is ignored,** and isn't listed among the names that match nothing.
- **The forecast can hide a misspelled territory.** If a scope and a line of the forecast both say "UK", it
  isn't listed, even though the statements all say "GB".

### The plan
- **A case is one pool,** so a repayment may go to someone who is owed on an unrelated song. Run unrelated
  corrections as separate cases.
- **The winner of a dispute may have to wait** while an unrelated fund is filled. A case can't say whether
  a dispute was renamed, or one ended and another began, so run those separately too.
- **A forecast may be dated before the statements.** With 2017 typed for 2027, a debt from 2025 is shown as
  repaid in 2017.

## The library
Add it to a Stet project with `stet add DIR music/song_splits`, and write `import music/song_splits`.
[song_splits.stet](song_splits.stet) lists what that gives you, and the code is in src/royalties. It
reads no files. Pass a `Case` to `reconcile`, which returns a `Report` or fails with a `Refusal`.
[examples/demo.stet](examples/demo.stet) is a whole program that does so. The JSON's `old` and `new`
are a Case's `before` and `changes`.

A `Statement` has a `Period`, from `Period.on`, `Period.of` or `Period.read`, and an exact `Amount`,
from `Amount.of` or `Amount.read`. A `StatementFile` holds the settings above. Its `statements` turns a
file's text into statements or fails with a `FileError`, and `total_of` adds them up.

With `skip_other_songs`, it still returns every row, and sets `is_skippable` on each. Put them all in the
Case. `reconcile` skips those whose songs have no splits, and gives a `SkippedSong` for each such song in
the Report's `skipped`. A row's `similar_titles` lets it refuse a second spelling of a renamed title. A
statement's JSON has neither field, so a Case that's saved as JSON loses them. It loads again with exactly
the same amounts, unless it has a share of over 5,000 digits.

## What's proved
These hold for every report that `reconcile` returns. An account's *exact share* of some income is
the product of the shares along each route of samples and deals that leads to it, added up over the
routes, by the terms in force in that territory on that day. A period has an equal part of its amount
on each day. [chain.stet](src/royalties/chain.stet), [reach.stet](src/royalties/reach.stet) and
[span.stet](src/royalties/span.stet) define that, apart from the code that works it out.

**Ownership,** both the old and the corrected:
- Every split totals exactly one whole, and no deal's cuts total more.
- Nothing loops, for any song in any territory on any day, even where no income would reach it.
- Two splits or two deals that are equally specific never apply to the same share at once.
- The chain hands on all of the income that enters it.
- A disputed share, in a split or a deal, goes to its fund. Only the plan takes money out of a fund, and
  only if it was overpaid. Each owner or publisher beside it still gets their whole share, less the cuts
  in their own deal.

**The skipped songs:**
- Each statement counts exactly once, either in a song's income or among the skipped songs. It's skipped
  if it's marked `is_skippable` and its song is under neither the old nor the new splits, and never
  otherwise.
- The skipped songs are listed once each and sorted. Each has the number of its skipped statements and
  their exact sum, rounded as a song's income is.

**The songs and the balances,** from the statements that aren't skipped:
- Each song on the statements appears once, and its income is the exact sum of its statements, rounded
  to the nearest cent, with a half going away from zero. Its paid and due columns each total that.
- What an account is due for a song is within a cent of its exact share by the corrected ownership.
  What it was paid is within a cent of its listed payments, plus its exact share of the other
  statements by the old ownership. It's only left out if both are exactly zero.
- Its balance for that song is less than a cent from the difference of those two exact amounts. So
  it's zero if they're equal, and rounding never turns a gain into a debt, or a debt into a gain.
- Each account has one total, which is the sum of its lines in the songs. So a total may be out by a
  cent for each song, and a tiny gain over several songs can show as a debt.
- The balances sum to zero cents, for each song and over all songs.

**The plan:**
- The first round's only money is what each fund was paid beyond its due, and never more than it
  was paid.
- The other rounds are the forecast's dates, in order. A round's earnings total that day's forecast,
  and each account's are within a cent of its exact share by the corrected ownership.
- In each round, a person in debt gives up the recoupment rate of those earnings, rounded down, or
  the rest of the debt if that's less. No fund gives more than it has in that round.
- What's taken in a round equals what's handed on. On the forecast's dates, it's shared in proportion
  to what each account is still owed, to within a cent.
- In the first round, the funds that are owed share it in that way, up to all that they're owed, and
  people share the rest. No person gets a cent of it if any fund is left short.
- No account repays more than it was overpaid or receives more than it's owed. Each round shows what's
  left of its balance, and what's left at the end is reported as unsettled.

**The names that match nothing:**
- The report lists just those songs and territories, from the old and the new terms, once each and
  sorted. A skipped statement doesn't count as a match. The rules above hold whether or not any names
  are listed.

**Files,** which are read before `reconcile` is called:
- A file gives as many statements as it has lines after its header that aren't empty, or it's rejected.
- `total_of` is the exact sum of the statements.

## Where the proofs stop
- Apart from the two rules for files, they start from a `Case` and end at a `Report`. They don't cover
  reading or saving a case, printing a report, or the helpers `payable`, `active_payouts`,
  `open_balances` and `Unmatched.is_empty`.
- So the rule that every line of a file counts exactly once is only partly proved. Reading each line's
  values, marking it as skippable and getting it into the case are only tested.
- They don't say that a sound case gets a report. A refusal, a panic or a call that never ends would
  break none of them.
- A few things are checked on every call, and would panic if they were wrong: that reducing a
  fraction leaves no remainder, that amounts fit in 64 bits, that nobody's forecast earnings are
  negative, and that each step of the chain is worked out once, after all the steps that pay it.

## What's only tested
The tests compare the library with a plain model on generated cases. Those have listed payments, fractions
of a cent, periods, terms for several territories and songs, and corrections with forecasts. On them:
- Sound cases are accepted. The model also checks the amounts a second way, and who gets the odd cent of a
  repayment.
- No cent moves if the statements and the terms are put in another order, or if the same daily income is
  cut into other lines, periods or files.
- Adding names that match nothing to the terms' lists doesn't move a cent, or get a case refused.
- Adding skipped rows changes nothing in a report but its skipped songs.
- A case that's saved as JSON loads again unchanged, with rows at any rate.

Other tests generate names and files:
- Names that differ only in capitals or Greek accents are refused, for each letter in Unicode and for mixes
  of the awkward ones. Capitals are tried at each place where a name can go.
- A second spelling of a song with splits, or of a title that's renamed to one, isn't skipped.
- An awkward cell neither adds a row nor hides one.

The rest is mostly tested by examples:
- Amounts, rates, periods, files and cases are read rightly, with their rates and titles applied, and the
  command adds each file's rows to the case once.
- Only the rows of a file with `skip_other_songs` are skippable, and skipped rows count toward the limit on
  money.
- A case is refused, for the right reason, if income meets no split on one of its days, a change is
  misspelled, two names look alike, or a name or an amount breaks its limits.
- The report is printed rightly, the cases on this page run as shown, and another project can add the library.

## Speed and size
test/large.py runs 146,000 statements, files of up to 600,000 rows, a chain of 1,000 samples, a ring of 200
publishers, deals for 20,000 songs and 40 publishers who list their catalogs, in a few seconds each. A song's
lines are added up first if their territories are on the same lists, and their periods are the same or fall
between the same two changes of terms.

These kinds of case are slower, as measured by hand:

| What's slow | What was measured |
|-|-|
| The lines nearly all differ. | A million over 1,000 songs of two writers each, with 200 territories and 700 changes, took 7 s and 520 MB. As rows by month, they took 8 s. |
| Each deal lists different territories, and the terms change nearly every month. The lists and dates of any song keep lines apart. | 600,000 rows for songs of six writers took 16 s. |
| A file is very long, and every row is kept. | Ten million rows took 12 s and 6.7 GB, or 6 s and 4.5 GB if nearly all were skipped. |
| Each period crosses many changes to its own terms. | 5,000 that crossed 330 each took 17 s. |
| The periods have many lengths, so their fractions grow long. | 100,000 of up to ten years took 9 s. |
| A long forecast has many accounts, and each round lists them all. | 1,460 dates for 8,000 accounts took 1.1 GB. |
| Publishers take cuts from each other in the same territory, and list their catalogs, so each song is searched for a loop. | 10,000 songs among 40 publishers took 3 s. |
| Samples go very deep, so their exact fractions grow long. | A chain of 4,000 took 18 s. |
| Many names differ only in the dots on their i's, so they're compared in pairs. | 1,000 took 0.7 s. |

## Working on it
[NOTES.md](NOTES.md) has the rules that must always hold, and the finer ones that this page leaves out.
[AGENTS.md](AGENTS.md) says where the code and the tests are. A change has to pass `stet prove --thorough`,
and then `stet test --thorough --scripts`.
