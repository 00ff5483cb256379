# Reviews

## 2027-01-07, at 2cbf57f
I found two bugs. Neither gives a wrong amount.

### Bugs
**1. The library saves a Case as JSON that it then refuses to load.**
- Input: a `StatementFile` with a rate of 1.0834567891, and one row, for Tide in US in 2025-06, of
  12.003812345678. Put its `statements` in a Case that has a split for Tide, and call
  `json.decode<Case>(json.encode(case))`.
- Right answer: the same Case. The amount and the rate are both within README.md's limits, `reconcile`
  accepts the Case, and README.md names only `is_skippable` as lost when a Case is saved as JSON.
- What it did: saved the amount as "13.0056119810072251425098", with no warning. Loading fails with
  `"statements[0].amount": must be a number with at most 20 digits after the point, and in range`. So one
  such row makes the whole saved Case unreadable. 99.9962 at 1.08 comes back unchanged.

**2. A deal that lists its territories turns seconds into minutes.**
- Input: 200 songs, each corrected from five equal writers to six. Each writer gives 25% to a publisher of
  their own, who gives 15% to a sub-publisher, in one deal that lists 200 territories. No terms have dates.
  One file has a row for each song, each of those territories and each month of 2022 to 2026. That's
  2.4 million rows, with amounts of 12 places.
- Right answer: a report in seconds. Every territory has the same terms, and README.md says that "lines
  with the same song, terms and period are added up first". None of its slower cases is this one.
- What it did: took 136 s. With the lists of territories left out, it took 4 s, and gave the same report,
  byte for byte. With ten regional deals for each publisher, a similar case of 480,000 rows took 32 s.

### For the owner to decide
Each of these follows the written rules, but could hurt a user, and exits with 0. Unless it says
otherwise, Tide earned 100.00, and is corrected from Mara 100% to Mara 50% and Theo 50%.
- **A renamed title in other capitals is skipped.** With skipping on and `titles` of "TIDE (Live)": "Tide",
  a row of 100 for "TIDE (Live)" counts, and its reversal of -100 for "Tide (Live)" is skipped. Mara is
  billed 50.00 on no net income, against the aim of rule 8. The row does show among the skipped songs.
- **A song that samples Tide is skipped unless the case gives its split,** so Theo gets none of that
  income. README.md warns of this, and the song is listed.
- **An old deal under a misspelled person is ignored, and isn't listed.** With Mara's 25% deal under
  "Marra" in `old`, she's billed 50.00 and not 37.50, and her publisher nothing. In `new` it's refused.
- **Two kinds of apostrophe make two people.** With O'Neil 100% corrected to O’Neil 50% and Theo 50%,
  O'Neil is billed all 100.00, and O’Neil is owed 50.00.
- **A copy of a file counts again.** A second listing by a link or another path is refused, but an
  identical copy, such as a second download, doubles Mara's bill. Both show in the table of files.
- **A file that's cut inside its last amount is accepted.** A last row of 100, cut to 10, counts as 10.00.
  Only checking the file's total against the remittance shows it.
- **An empty list means everything.** A deal with `"songs": []` and `"territories": []` takes its cut of
  every song everywhere, so deleting a deal's last song widens it. README.md doesn't say so.

### What I tried
- 1,000 random cases against a new day-by-day model in exact fractions, with samples, deals, disputes,
  scopes, two files, rates, titles, skipping and a forecast. The files, skipped songs, lines, balances,
  earnings and people's repayments all agreed.
- Files with awkward quotes, tabs, line ends, byte order marks and encodings, and ones that were empty,
  cut short, joined to themselves, linked or copied. A report piped back in, and a full disk.
- The edges of amounts, rates, shares, periods and the limit on money. Repeated and unknown JSON keys,
  lookalike titles, and a negative statement with a fund. Nothing panicked.
- The library, from another project.
- Size: 500,000 skipped songs took 1 s, and publishers who cut each other, with 2,000 deals of 200
  territories each, took 6 s.
