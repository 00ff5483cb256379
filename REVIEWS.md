# Reviews

## 2027-01-08, at 4637bcd
I looked where the review below didn't, and found one more bug. It gives no wrong amount. The code hasn't
changed since that review, so its two bugs are still open.

### Bugs
**3. Publishers who collect for each other take minutes, if their deals list their catalogs.**
- Input: 40 publishers, each with five home territories of its own. Each has a deal with each of the other
  39, which gives that one 15% in its home territories, and lists the giver's whole catalog under `songs`.
  There are 10,000 songs, each in the catalogs of three publishers chosen at random. That's 1,560 deals
  with no dates, all in `old`, and 17 MB. There's just one statement, of 100.00 for Tide, which is
  corrected from Mara 100% to Mara 50% and Theo 50%. Mara gives 25% to a publisher who lists Tide.
- Right answer: a report in seconds. Nothing loops, since only one publisher collects in each territory.
  README.md's nearest slow case has a separate deal for each song, and took 5 s for 8,000 deals.
- What it did: took 126 s. Without the lists of songs, it gave the same balances in under 0.1 s. With the
  lists kept, but each 15% going to a local company that has no deals, it took 0.5 s. With 30 publishers
  of seven territories each, it took 96 s for one to four publishers to a song. For four to every song, I
  stopped it at 280 s.

### For the owner to decide
Each of these follows the written rules, but could hurt a user. All but the last exit with 0. Unless it
says otherwise, Tide earned 100.00, and is corrected as above.
- **Two stray quotes can hide rows.** A tab-separated file has three rows of 100, whose ignored Album cells
  are `"Low Water`, `LP` and `Tide 12"`. All between the quotes is read as one cell, so the file shows
  1 row and 100.00, and Theo is owed 50.00 and not 150.00. That's against the aim of rule 11, and only
  checking the file's total against the remittance shows it.
- **Greek capitals make two people.** Greek drops its accents in capitals, so Νίκος is written ΝΙΚΟΣ. With
  the first for Mara in `old` and the second in `new`, he's billed all 100.00. Here rule 8 conflicts with
  the rule that names which differ by an accent are different.
- **Disputing a cut of one song stops the publisher's undisputed cut.** Mara has a deal of 25% with
  Northlight. The only correction adds a second deal, for Tide, with 10% disputed. Only one deal applies at
  a time, so Northlight is billed all of its 25.00, and Mara gains 15.00. README.md doesn't warn of this.
- **A late reversal bills someone who was never paid.** Theo's half starts in July, and June's 100.00 is
  taken back by a line of -100.00 dated September. Tide earned nothing, and Theo owes Mara 50.00.
- **Listing what was really paid for a file's row counts it twice.** NOTES.md says to list payments when
  correcting a song again, but a row can't list any. Adding the row's 100.00 under `statements`, paid 80.00
  to Mara and 20.00 to Theo, bills Mara 80.00 and not 30.00. A statement of 0.00, paid -20.00 to Mara and
  20.00 to Theo, records the repayment correctly, but nothing tells a user so.
- **The forecast can hide a misspelled territory.** With Theo's half limited to "UK", a statement in "GB"
  and a forecast line that also says "UK", he's owed nothing, and no name is listed as matching nothing.
- **A forecast can be dated before the statements.** With 200.00 forecast for 2017, a slip for 2027, the
  debt from 2025 is repaid in 2017, and the report ends "Nothing is left to settle."
- **A repayment can go to a stranger.** If the case also has Ivy owing Zed 450.00 for another song, with no
  forecast for it, Mara repays her whole 50.00, but Theo gets 5.00 and Zed 45.00. NOTES.md says to run
  those apart, but README.md only warns of it for funds.
- **A malformed share doesn't name its song.** "50" for "50%" is reported at
  `"new.splits.*[0].owners.*"`, with no line, which is hard to find in a whole catalog.

### What I tried
- 6,000 random cases against a new exact model, for refusals and the whole plan. They had listed and
  negative payments, 0% shares, a person and a fund of one name, leap days, the years 0000 and 9999, and
  recoupment rates from 0% to 100%. Both refused the same 5,037, for loops, overlaps, wrong totals or
  missing splits. The other 963 agreed on every repayment and catch-up, and 516 of them released a fund.
- A file replaced over and over during 465 runs, each of which read one whole version. A case reached
  through links, a statement file piped in, and a folder named as a file.
- Names with control, invisible, full-width and right-to-left characters.
- The library: a Case with scopes, disputes, payments and a forecast came back from JSON unchanged.
- Size, each in under 3 s: 10,000 files, a million quoted rows with 200,000 `titles`, a million statements
  with listed payments, 100,000 tied owners, 100,000 corrected songs, and 3,650 one-day deals.

## 2027-01-07, at 2cbf57f
I found two bugs. Neither gives a wrong amount.

### Bugs
**1. The library saves a Case as JSON that it then refuses to load.**
- Input: a `StatementFile` with a rate of 1.0834567891, and one row, for Tide in US in 2025-06, of
  12.003812345678. Put its `statements` in a Case that has a split for Tide, and call
  `json.decode<Case>(json.encode(case))`.
- Right answer: the same Case. The amount and the rate are both within README.md's limits, `reconcile`
  accepts the Case, and README.md names only `is_skippable` as lost when a Case is saved as JSON.
- What it did: saved the amount as "13.0056119810072251425098", with no warning. Loading fails with
  `"statements[0].amount": must be a number with at most 20 digits after the point, and in range`. So one
  such row makes the whole saved Case unreadable. 99.9962 at 1.08 comes back unchanged.

**2. A deal that lists its territories turns seconds into minutes.**
- Input: 200 songs, each corrected from five equal writers to six. Each writer gives 25% to a publisher of
  their own, who gives 15% to a sub-publisher, in one deal that lists 200 territories. No terms have dates.
  One file has a row for each song, each of those territories and each month of 2022 to 2026. That's
  2.4 million rows, with amounts of 12 places.
- Right answer: a report in seconds. Every territory has the same terms, and README.md says that "lines
  with the same song, terms and period are added up first". None of its slower cases is this one.
- What it did: took 136 s. With the lists of territories left out, it took 4 s, and gave the same report,
  byte for byte. With ten regional deals for each publisher, a similar case of 480,000 rows took 32 s.

### For the owner to decide
Each of these follows the written rules, but could hurt a user, and exits with 0. Unless it says
otherwise, Tide earned 100.00, and is corrected from Mara 100% to Mara 50% and Theo 50%.
- **A renamed title in other capitals is skipped.** With skipping on and `titles` of "TIDE (Live)": "Tide",
  a row of 100 for "TIDE (Live)" counts, and its reversal of -100 for "Tide (Live)" is skipped. Mara is
  billed 50.00 on no net income, against the aim of rule 8. The row does show among the skipped songs.
- **A song that samples Tide is skipped unless the case gives its split,** so Theo gets none of that
  income. README.md warns of this, and the song is listed.
- **An old deal under a misspelled person is ignored, and isn't listed.** With Mara's 25% deal under
  "Marra" in `old`, she's billed 50.00 and not 37.50, and her publisher nothing. In `new` it's refused.
- **Two kinds of apostrophe make two people.** With O'Neil 100% corrected to O’Neil 50% and Theo 50%,
  O'Neil is billed all 100.00, and O’Neil is owed 50.00.
- **A copy of a file counts again.** A second listing by a link or another path is refused, but an
  identical copy, such as a second download, doubles Mara's bill. Both show in the table of files.
- **A file that's cut inside its last amount is accepted.** A last row of 100, cut to 10, counts as 10.00.
  Only checking the file's total against the remittance shows it.
- **An empty list means everything.** A deal with `"songs": []` and `"territories": []` takes its cut of
  every song everywhere, so deleting a deal's last song widens it. README.md doesn't say so.

### What I tried
- 1,000 random cases against a new day-by-day model in exact fractions, with samples, deals, disputes,
  scopes, two files, rates, titles, skipping and a forecast. The files, skipped songs, lines, balances,
  earnings and people's repayments all agreed.
- Files with awkward quotes, tabs, line ends, byte order marks and encodings, and ones that were empty,
  cut short, joined to themselves, linked or copied. A report piped back in, and a full disk.
- The edges of amounts, rates, shares, periods and the limit on money. Repeated and unknown JSON keys,
  lookalike titles, and a negative statement with a fund. Nothing panicked.
- The library, from another project.
- Size: 500,000 skipped songs took 1 s, and publishers who cut each other, with 2,000 deals of 200
  territories each, took 6 s.
