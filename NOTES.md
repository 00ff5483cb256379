# Notes

## Open questions about the spec
- **Do Greek breathings count as accents?** The ticket names accents and diaereses. But capitals drop
  every mark, as in Ἑλένη and ΕΛΕΝΗ, so by rule 8 no mark on a Greek letter tells names apart. The
  exception is the iota in ᾳ, which is a letter: ᾳ is refused beside ΑΙ, and not beside α.
- **Should a share of over 5,000 digits be refused?** A caller of the library can make one by multiplying
  fractions. It's accepted and saved, but against rule 13 it won't load, since so long a number is
  malformed. No share that was read from text can be that long, so both limits are left as they were.

## Rules that must always hold
1. A correction only moves money. For each song, the corrections sum to zero cents across all
   recipients and held funds.
2. For each song, I'm due what the corrected chain of samples, publishers and territories gives me,
   to within a cent, however small the statements are. If my income didn't fall, I owe nothing.
3. A disputed share is held, and reaches nobody. The undisputed shares keep paying.
4. Ownership that loops, or doesn't total one whole, is refused before any money is reassigned.
5. I never repay more than I was overpaid, or more of my royalties than the recoupment rate. If I
   wasn't overpaid, nothing is taken from me. Both go by the sum of my songs' balances, in cents.
6. Every cent that's taken back goes to someone who is owed it, and nobody gets more than that.
7. No person gets a cent of released money while a held fund is left short by the release.
8. Nobody is billed because a name's capitals were typed in two ways.
9. Listing the names that match nothing never changes an amount or refuses a case.
10. However the same daily income is cut into lines, periods or files, in any order, no amount in the
    songs, balances or plan moves by a cent.
11. Every line of a file after its header, unless it's empty, counts exactly once, either in a song's
    income or among the skipped songs, or there's no report.
12. A case in whole cents and single dates gets the report that it did before statements had
    fractions, periods and files.
13. A case that the library accepts and saves loads again with exactly the same amounts.

## Other rules
- A case has one currency. An amount may have 30 decimal places under `statements` and 20 in a file, not
  counting zeros at its end. It's kept exactly, even after a file's rate. Listed payments and the
  forecast are whole cents.
- A song's income is the sum of its statements, rounded once to the nearest cent, with a half going
  away from zero. Its paid and due columns each total that income. A file's total is rounded alike.
- A case's statements and listed payments may come to 10^16 in all, exactly, ignoring signs and after
  any rates, and so may its forecast. That keeps every total within 64 bits.
- A statement can be negative, and is then shared like any other. A forecast can't be.
- A statement has a date, or a period whose first and last days both count. Its amount is spread evenly
  over the days, and each follows that day's old and new ownership. Listed payments cover the period.
- Each row of a file is a statement that was paid as the old ownership says. Repeated rows all count.
- Listing a file twice is malformed, even under another path or with other `columns`.
- A file may be in any folder, by `..`, a link or a full path.
- With `skip_other_songs`, a file's row is skipped if its song isn't under `splits` in `old` or `new`.
  A song that's there with an empty list isn't skipped, and one that's only sampled or in a deal is.
- A skipped song is listed even if its rows total zero. Each row counts toward the limit on a case's
  money, ignoring its sign.
- A row needs as many cells as the header, so a line of just spaces or commas is malformed. So is a
  quote inside a cell that isn't quoted, which may be the only sign that a cell was split.
- Empty lines before a file's header are skipped when looking for a tab, but count in line numbers.
- A line ends at LF or CRLF. A CR by itself is malformed, except in a quoted cell, where it's just text.
- A rate may be written with or without quotes.
- One row that's far beyond the limit on a case's money is refused by its file and line. A number of
  over 5,000 digits is malformed, and so is an amount under `statements` that 64 bits of cents can't hold.
- A sample's share is inside the whole. A song that gives 20% to the song that it samples has 80% left
  for its own writers.
- "A song" in rule 1 is the song on the statement. What a sample earns is shown under the song that
  was streamed.
- Past income is rounded once for each song, and future income once for each date. What's paid,
  what's due and the balance are each within a cent of exact for each song, and a total adds those up.
  So a total may be out by a cent for each song.
- Terms that name a territory come before worldwide ones, and a deal that names the song comes before
  both. Only one deal applies at a time. Two that are equally specific and overlap are refused.
- A deal for a song covers the person's share of that song, even when it arrives through a sample.
- A deal's cuts can't total more than one whole.
- Flawed old ownership is refused too, since it can't say what was paid. Leave it out, and list the
  actual payments on the statements.
- Links only loop if they're in force together, for one song in one territory on one day. Such a loop
  is refused even if no income would reach it.
- Income is refused if it reaches a song that has no split in force there and then, on any day of
  its period.
- A share of 0% is still a link, so it can make a loop or lead to a song with no split.
- A statement's listed payments have to add up to its amount exactly, so it can't have a fraction of
  a cent.
- Names are compared exactly, and can't be empty, have a space at either end or span lines. Disputes
  with the same name share one fund.
- A song that's in `new` but not `old` is refused unless it has income or is sampled, since it's
  probably misspelled. So are the deals of such a person, unless a split or a deal gives them a share.
- Two songs, two people or two disputes are refused, naming both, if their names differ only in
  capitals (in any alphabet), invisible characters, the kind or number of spaces between words, how
  an accent is encoded, accents and diaereses on Greek letters, or any mix of those. Accents on other
  letters make different names. A skipped song is only compared with the songs under `splits`, and with
  its own file's `titles`.
- A title's second spelling is refused even if no row has the first. A key in `titles` with a space at
  its end matches no row, but is a second spelling of the title without it.
- "Weiß" is refused beside "Weiss", since "WEISS" is the capitals of both. So is "ﬁ" beside "fi", and
  "ς" beside "σ".
- Turkish capitals count too, so "SILA" is refused beside "Sıla" or "Sila", and "İpek" beside "ipek".
  But "Sıla" and "Sila" are different names, and so are "İpek" and "Ipek".
- Old terms are searched for names that match nothing even if `new` replaces them. A territory matches
  if any statement or forecast line has it, whatever that line's song, date or amount, but a skipped
  row matches nothing.
- No publisher's cut is taken from a held share until it's released.
- What a fund holds beyond its due is released before the first payday. If it owes more than it
  holds, the rest comes from its future income, with no recoupment rate.
- The recoupment rate is half, unless the case gives another. Nobody is asked for cash, and no
  interest is charged.
- A case is settled as one pool, so unrelated corrections belong in separate cases. The release goes
  first to the funds that are owed, and only the rest goes to people. Each group shares in proportion
  to what's owed. On the forecast's dates, people and funds share alike, in the same proportion.
- A person's balances are netted across songs, and are recouped from all of their forecast royalties.
  What the forecast doesn't cover is reported as unsettled.
- A repayment's odd cents go to those who lost the most by rounding down, and in a tie, to the
  account that's listed first. In the release, that's within each of the two groups.
- Nothing is remembered between cases. To correct a song again after some of a plan has been paid,
  list on the statements what each account has really had.
