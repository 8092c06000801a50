# Reviews

## 2027-01-09, of 5e2d55a

Four bugs were found, none of them in the count itself. A slash parts the lines of ballots, and there's
one seat unless a case says otherwise.

### What was tried

All of it was on the built site, in Chromium.

- 407 random contests against a count written afresh from the printed rules, with 463 challenges of
  all three kinds upheld and withdrawn. Every sheet, recount and winner matched, exactly and in whole
  votes, and no listed challenge was false.
- About 60 odd pastes: blanks, quotes, headings, row and serial numbers, and names that look like syntax.
- Wrong drops, double clicks, Undo of rulings, and drafts that were replaced and brought back. A second
  tab that changes the contest under a drag or an open recount. A contest saved by the last release.
- Up to 200,000 rows for 24 candidates, which load in 6 s and are searched in about 15 s, and 260 moves
  in a row on 100,000. Windows from 360 to 1440 wide.

### Bugs

1. **A Turkish name in capitals is another candidate, which changes the winner.**
   - Input: `3 x YILMAZ` / `3 x Yılmaz` / `4 x Bob`. `IŞIK` and `Işık` do the same.
   - Right: two candidates, and YILMAZ wins by 6 to 4. README.md says that names are one candidate's if
     they differ only in case, and YILMAZ is how Yılmaz is written in capitals.
   - Seen: "10 papers for 3 candidates: YILMAZ, Yılmaz, Bob", and "Bob is elected." Under
     `Candidates: YILMAZ, Bob`, the line is refused: "Yılmaz isn't in the list of candidates."

2. **After one warning is dismissed, later counts are lost without any.**
   - Input: count a small contest of your own. Open a file of 60,000 rankings written out with names
     (6 MB), and start it. Dismiss "Your changes couldn't be saved on this device." Start Book club, and
     finish a round. Open another file of that size, start it, finish a round, and reload.
   - Right: each count is saved, or the page says that it isn't. README.md says that the count is saved,
     and gives no limit but 10,000,000 papers. The warning was about another contest.
   - Seen: no warning for Book club or for the second file. The reload brings back the small contest,
     which is also "your last contest". Everything since is gone.

3. **On a phone, a long name hides the count sheet's figures, and what's left reads as other figures.**
   - Input: `1900 x Aileen MacDonald (Liberal Democrats)` / `1800 x Bob` / `500 x Cat > Bob`, counted to
     the end in a window 360 wide.
   - Right: round 2 reads 1,900.000 and 2,300.000, with a total of 4,200.000. README.md says that the
     sheet scrolls to its latest round and keeps the names in view, and SPEC.md that each round adds up.
   - Seen: the names cover the leading digits, so every line reads 0.000, and no scrolling shows a whole
     total of hers. With `Aileen MacDonald (Scottish Conservative and Unionist)`, no figure shows at all,
     even at 390 wide.

4. **A ruling from a contest that's now refused is applied to the sample that stands in for it.**
   - Input: in the last release (0826b8d), count `Paper,Ann,Bob` / `1,,` / `2,,1` / `3,,1` / `4,,1` / `5,1,` /
     `6,1,` / `7,1,`, and uphold ruling out one paper marked `Bob`. Then load this release.
   - Right: Harbour Ward as it is, with 270 papers and no rulings. Nobody has challenged its papers.
   - Seen: "269 valid papers · 1 rejected", and "Your rulings" lists "1 paper ruled out: 1 × Cleo". Cleo
     starts on 27, and not 28.

### For the owner to decide

These follow from rules or gaps that README.md gives. Each was tried, and can mislead a scrutineer.

- **The search can miss a seat,** even in a tiny contest. With `Candidates: Ann, Cat, Dev` / `9 x Ann` /
  `5 x Dev` / `5 x Cat > Dev`, it says only "Order at stake". Ruling out one `Ann` and one `Cat > Dev`
  elects Dev in place of Ann. Above 2,000 rankings, rejected ones included, it missed a single paper
  that changes a seat in 2 of 181 contests.
- **A misspelling, a heading that isn't caught or the order of the lines can pick the winner.**
  `3 x Ann` / `2 x Anne` / `4 x Bob` elects Bob. So does `First > Bob` / `2 x Ann` / `2 x Bob`. A tie,
  `2 x Ann` / `2 x Bob`, goes to whichever line is first.
- **A few serial numbers are counted.** `Paper,Ann,Bob` / `1,2,1` / `2,,1` / `3,,1` / `4,1,` / `5,1,` elects
  Ann, and Bob without that column. Row numbers out of order, `3,Ann` / `1,Bob` / `2,Bob`, make 6 papers
  and elect Ann.
- **Some lines aren't read as their writer would mean them:**
  - A blank first choice among names is passed over, where among numbers it rejects the paper.
    `,Bob,Ann` / `,Bob,Ann` / `Ann,Bob` elects Bob. The same papers as numbers elect Ann.
  - `Rejected:` inside a quoted cell, as a CSV file may have it, becomes part of a name, and the paper
    counts. Two lines of `"Rejected: Ann","Bob"` / `4 x Ann` / `3 x Bob` elect Bob, and not Ann.
  - Under `Candidates: Ann, Bob, Cat`, `2 > 3 > 1` is a spreadsheet's row, with Cat first. Someone who
    numbers the candidates would mean Bob first.
- **Escape can lose typed ballots.** Type some, press a sample, and press Escape. The form reopens with
  the sample, and nothing brings them back.
- **In whole votes, "in the columns" isn't always the nearest whole vote.** With two seats and
  `2 x Ann > Bob` / `2 x Ann > Cat` / `2 x Bob` / `2 x Cat > Bob`, round 2 has exactly 8 and reads 9, less 1
  "from whole-vote rounding".
