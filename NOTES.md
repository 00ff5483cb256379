# Notes

## Rules that must always hold
1. A correction only moves money. For each song on the statements, the corrections sum to zero cents
   across all recipients and held funds.
2. For each song, I'm due what the corrected chain of samples, publishers and territories gives me,
   however small the statements are. Past income is rounded once for each song, and future income once
   for each date. What I was paid, what I'm due and my balance are each within a cent of exact for a song,
   and if my income from it didn't fall, I owe nothing for it. My total adds those up, so it may be out by
   a cent for each song.
3. A disputed share is held, and reaches nobody, while the undisputed shares keep paying. No person gets a
   cent of released money while a held fund is left short by the release.
4. Ownership that loops, or doesn't total one whole, is refused before any money is reassigned.
5. I never repay more than I was overpaid, or more of my royalties than the recoupment rate. If I wasn't
   overpaid, nothing is taken from me. Both go by the sum of my songs' balances, in cents.
6. Every cent that's taken back goes to someone who is owed it, and nobody gets more than that.
7. Nobody is billed because a name's capitals were typed in two ways. Two songs, two people or two disputes
   are refused, naming both, if their names differ only in any mix of these:
   - Capitals, in any alphabet. "Weiß" is refused beside "Weiss", since "WEISS" is the capitals of both,
     and so is "ﬁ" beside "fi", and "ς" beside "σ". Turkish capitals count too, so "SILA" is refused beside
     "Sıla" or "Sila", and "İpek" beside "ipek". But "Sıla" and "Sila" differ, as do "İpek" and "Ipek".
   - Invisible characters, the kind or number of spaces between words, or how an accent is encoded.
   - Accents, diaereses and breathings on Greek letters. The iota in "ᾳ" is a letter, so that's refused
     beside "ΑΙ", and not beside "α". Accents on other letters make different names.
8. Listing the names that match nothing never changes an amount or refuses a case.
9. However the same daily income is cut into lines, periods or files, in any order, no amount in the
   songs, balances or plan moves by a cent.
10. Every line of a file after its header, unless it's empty, counts exactly once, either in a song's
    income or among the skipped songs, or there's no report.
11. A case that the library accepts and saves loads again with exactly the same amounts, unless it has a
    share of over 5,000 digits. That can only be made by multiplying fractions, and won't load.

## Other rules
These are the ones that neither SPEC.md nor README.md gives.

### Amounts
- A case's statements and listed payments may come to 10^16 in all, exactly, ignoring signs and after
  any rates, and so may its forecast. That keeps every total within 64 bits.
- One row that's far beyond that limit is refused by its file and line. A number of over 5,000 digits is
  malformed, and so is an amount under `statements` that 64 bits of cents can't hold.
- Zeros at the end of an amount don't count toward its decimal places.
- A statement can be negative, and is then shared like any other. A forecast can't be.
- A statement's listed payments cover its whole period, and have to add up to its amount exactly, so it
  can't have a fraction of a cent.

### Files
- A file may be named by `..`, a link or a full path. Listing one twice is malformed, even under another
  path or with other `columns`.
- A rate may be written with or without quotes. A file's total is rounded as a song's income is.
- A row needs as many cells as the header, so a line of just spaces or commas is malformed. So is a
  quote inside a cell that isn't quoted, which may be the only sign that a cell was split.
- Empty lines before a file's header are skipped when looking for a tab, but count in line numbers.
- A line ends at LF or CRLF. A CR by itself is malformed, except in a quoted cell, where it's just text.
- A song that's under `splits` with an empty list isn't skipped, and one that's only sampled or in a deal
  is. A skipped song is listed even if its rows total zero.

### Ownership
- What a sample earns is shown under the song that was streamed.
- A deal for a song covers the person's share of that song, even when it arrives through a sample.
- No publisher's cut is taken from a held share until it's released.
- Flawed old ownership is refused too, since it can't say what was paid. Leave it out, and list the
  actual payments on the statements.
- Links only loop if they're in force together, for one song in one territory on one day.
- Income is refused if it reaches a song that has no split in force there and then, on any day of
  its period.
- A share of 0% is still a link, so it can make a loop or lead to a song with no split.

### Names
- Names are compared exactly, and can't be empty, have a space at either end or span lines. Disputes
  with the same name share one fund.
- A song that's in `new` but not `old` is refused unless it has income or is sampled, since it's
  probably misspelled. So are the deals of such a person, unless a split or a deal gives them a share.
- A skipped song's spelling is only compared with the songs under `splits`, and with its own file's
  `titles`, whether or not a row has that title. A key in `titles` with a space at its end matches no row,
  but is a second spelling of the title without it.
- Old terms are searched for names that match nothing even if `new` replaces them. A territory matches
  whatever the song, date or amount of the line that has it.

### The plan
- If a fund owes more than it holds, the rest comes from its future income, with no recoupment rate.
- A person's debt is recouped from all of their forecast royalties. Nobody is asked for cash, and no
  interest is charged.
- A repayment's odd cents go to those who lost the most by rounding down, and in a tie, to the
  account that's listed first. In the release, that's among the funds and then among the people.
- Nothing is remembered between cases. To correct a song again after some of a plan has been paid,
  list on the statements what each account has really had.
