# Reviews

## 2027-01-09, of 5e2d55a

Four bugs were found, none of them in the count itself. A slash parts the lines of ballots, and there's
one seat unless a case says otherwise.

### What was tried

All of it was on the built site, in Chromium.

- 407 random contests against a count written afresh from the printed rules, with 463 challenges of
  all three kinds upheld and withdrawn. Every sheet, recount and winner matched, exactly and in whole
  votes, and no listed challenge was false.
- About 60 odd pastes: blanks, quotes, headings, row and serial numbers, and names that look like syntax.
- Wrong drops, double clicks, Undo of rulings, and drafts that were replaced and brought back. A second
  tab that changes the contest under a drag or an open recount. A contest saved by the last release.
- Up to 200,000 rows for 24 candidates, which load in 6 s and are searched in about 15 s, and 260 moves
  in a row on 100,000. Windows from 360 to 1440 wide.

### Bugs

1. **A Turkish name in capitals is another candidate, which changes the winner.**
   - Input: `3 x YILMAZ` / `3 x Yılmaz` / `4 x Bob`. `IŞIK` and `Işık` do the same.
   - Right: two candidates, and YILMAZ wins by 6 to 4. README.md says that names are one candidate's if
     they differ only in case, and YILMAZ is how Yılmaz is written in capitals.
   - Seen: "10 papers for 3 candidates: YILMAZ, Yılmaz, Bob", and "Bob is elected." Under
     `Candidates: YILMAZ, Bob`, the line is refused: "Yılmaz isn't in the list of candidates."

2. **After one warning is dismissed, later counts are lost without any.**
   - Input: count a small contest of your own. Open a file of 60,000 rankings written out with names
     (6 MB), and start it. Dismiss "Your changes couldn't be saved on this device." Start Book club, and
     finish a round. Open another file of that size, start it, finish a round, and reload.
   - Right: each count is saved, or the page says that it isn't. README.md says that the count is saved,
     and gives no limit but 10,000,000 papers. The warning was about another contest.
   - Seen: no warning for Book club or for the second file. The reload brings back the small contest,
     which is also "your last contest". Everything since is gone.

3. **On a phone, a long name hides the count sheet's figures, and what's left reads as other figures.**
   - Input: `1900 x Aileen MacDonald (Liberal Democrats)` / `1800 x Bob` / `500 x Cat > Bob`, counted to
     the end in a window 360 wide.
   - Right: round 2 reads 1,900.000 and 2,300.000, with a total of 4,200.000. README.md says that the
     sheet scrolls to its latest round and keeps the names in view, and SPEC.md that each round adds up.
   - Seen: the names cover the leading digits, so every line reads 0.000, and no scrolling shows a whole
     total of hers. With `Aileen MacDonald (Scottish Conservative and Unionist)`, no figure shows at all,
     even at 390 wide.

4. **A ruling from a contest that's now refused is applied to the sample that stands in for it.**
   - Input: in the last release (0826b8d), count `Paper,Ann,Bob` / `1,,` / `2,,1` / `3,,1` / `4,,1` / `5,1,` /
     `6,1,` / `7,1,`, and uphold ruling out one paper marked `Bob`. Then load this release.
   - Right: Harbour Ward as it is, with 270 papers and no rulings. Nobody has challenged its papers.
   - Seen: "269 valid papers · 1 rejected", and "Your rulings" lists "1 paper ruled out: 1 × Cleo". Cleo
     starts on 27, and not 28.

### For the owner to decide

These follow from rules or gaps that README.md gives. Each was tried, and can mislead a scrutineer.

- **The search can miss a seat,** even in a tiny contest. With `Candidates: Ann, Cat, Dev` / `9 x Ann` /
  `5 x Dev` / `5 x Cat > Dev`, it says only "Order at stake". Ruling out one `Ann` and one `Cat > Dev`
  elects Dev in place of Ann. Above 2,000 rankings, rejected ones included, it missed a single paper
  that changes a seat in 2 of 181 contests.
- **A misspelling, a heading that isn't caught or the order of the lines can pick the winner.**
  `3 x Ann` / `2 x Anne` / `4 x Bob` elects Bob. So does `First > Bob` / `2 x Ann` / `2 x Bob`. A tie,
  `2 x Ann` / `2 x Bob`, goes to whichever line is first.
- **A few serial numbers are counted.** `Paper,Ann,Bob` / `1,2,1` / `2,,1` / `3,,1` / `4,1,` / `5,1,` elects
  Ann, and Bob without that column. Row numbers out of order, `3,Ann` / `1,Bob` / `2,Bob`, make 6 papers
  and elect Ann.
- **Some lines aren't read as their writer would mean them:**
  - A blank first choice among names is passed over, where among numbers it rejects the paper.
    `,Bob,Ann` / `,Bob,Ann` / `Ann,Bob` elects Bob. The same papers as numbers elect Ann.
  - `Rejected:` inside a quoted cell, as a CSV file may have it, becomes part of a name, and the paper
    counts. Two lines of `"Rejected: Ann","Bob"` / `4 x Ann` / `3 x Bob` elect Bob, and not Ann.
  - Under `Candidates: Ann, Bob, Cat`, `2 > 3 > 1` is a spreadsheet's row, with Cat first. Someone who
    numbers the candidates would mean Bob first.
- **Escape can lose typed ballots.** Type some, press a sample, and press Escape. The form reopens with
  the sample, and nothing brings them back.
- **In whole votes, "in the columns" isn't always the nearest whole vote.** With two seats and
  `2 x Ann > Bob` / `2 x Ann > Cat` / `2 x Bob` / `2 x Cat > Bob`, round 2 has exactly 8 and reads 9, less 1
  "from whole-vote rounding".

## 2027-01-09, of a99f2b1

A second look at the same code, where the review above didn't go. Five more bugs were found, again none
in the count itself. Below, ⇥ is a tab character, as in rows that are copied from a spreadsheet.

### What was tried

All of it was on the built site, in Chromium.

- The form by real keys and the clipboard, about 50 more odd pastes, and files that are empty, in other
  encodings or opened twice. Wrong files of 50,000 papers, such as a sideways sheet, are refused in 1 s.
- 300 random contests against a count written afresh, for the words this time. All 470 listed margins,
  908 lists of a column's papers and 1,365 choices of whose seat to watch matched, and no narrow round
  was left out.
- 4,400 random clicks and keys, with no panic, no paper lost and nothing changed by a reload.
- Dragging by touch, reordering a challenge's ranking, and challenging one of 25,000 rejected papers.
- Short windows, dark and high-contrast colors, and Hebrew names. Storage that's blocked or damaged, and
  going Back to the page after another tab has changed the contest.

### Bugs

1. **Enter in the ballots moves the next paper's marks to other candidates, which changes the winner.**
   - Input: paste `Ann⇥Bob⇥Cat` / `1⇥2⇥` / `1⇥2⇥` / `⇥1⇥2` / `⇥1⇥2`, with no line break at the end. Press
     Enter, and paste one more row, `1⇥2⇥`, as you would a second box of papers.
   - Right: Ann wins by 3 to 2. That row has a 1 for Ann and a 2 for Bob, and README.md says that a
     number counts for the candidate whose heading is above it.
   - Seen: the row becomes `⇥1⇥2⇥`, a paper for Bob and then Cat. The form says "5 papers for 3
     candidates", with no warning, and Bob wins by 3 to 2.

2. **Tab and Shift+Tab don't leave the ballots, and can change a vote.**
   - Input: paste `Ann⇥Bob` / `1⇥2` / `1⇥2` / `2⇥1` / `2⇥1` / `⇥1`. Press Shift+Tab, to go back to Seats,
     and then start the count.
   - Right: the focus moves, the ballots stay as they were pasted, and Bob wins by 3 to 2.
   - Seen: the last row becomes `1`, and Ann wins by 3 to 2, with no warning. So she does if that row is
     typed, as Tab and then 1. With all of the text selected, Shift+Tab shifts every such row. Tab never
     gets from the ballots to *Start the count,* and Escape closes the form.

3. **Tabbing past a sample loses your last contest.**
   - Input: count a contest of your own. Open the form, press Book club, click in Seats, and press Tab
     twice to go on toward the buttons. Click *Start the count,* and reload.
   - Right: your contest is still offered. README.md says "Samples never cost you your last contest",
     and nothing was typed.
   - Seen: the second Tab adds two spaces to the sample. The form then offers "Book club (yours)" as
     your last contest, and your ballots are no longer saved anywhere.

4. **Some characters that don't show, and one curly apostrophe, make another candidate.**
   - Input: `3 x Ann` / `3 x Ann` / `4 x Bob`, with U+200C, U+200D or U+FE0F after the second Ann. Or
     `3 x van 't Hart` / `3 x van ‘t Hart` / `4 x Bob`, as a word processor curls it after a space.
   - Right: two candidates, and Bob loses by 6 to 4. README.md says that names are one candidate's if
     they differ only "in a curly or a straight apostrophe, or in characters that don't show".
   - Seen: "10 papers for 3 candidates: Ann, Ann, Bob", and "Bob is elected." The apostrophe elects him
     too. Under `Candidates: Ann, Bob`, the line is refused: "Ann isn't in the list of candidates."

5. **"Find a ranking" finds nothing for a ranking that's written as the form teaches.**
   - Input: on a first visit, press "93 papers" under Amara, and search for `Amara > Dev > Farid`.
   - Right: the 17 papers that are marked so. It's how Harbour Ward's own ballots write them.
   - Seen: no results, as if there were no such papers to challenge. `Amara, Dev` finds none either.
     `Amara Dev Farid` finds them, below two rankings that have those names in another order.

### For the owner to decide

- **"I'm watching for" can be silent when that candidate's seat is at stake.** With two seats and
  `5 x Ann` / `5 x Bob` / `3 x Cat`, watch for Ann. The list has only "Cat wins in place of Bob", though
  ruling out 3 of Ann's papers unseats her just the same. A round lists one change of seat, whoever is
  watched. In the random contests, up to three papers marked alike could win or lose someone a seat 309
  times, and for 19 of those the list said nothing of that seat.
- **The all-clear can show for a winner with no vote to spare.** In `51 x Ann` / `30 x Bob` /
  `20 x Cat > Bob`, Ann has exactly the quota, and ruling out 2 of her papers elects Bob. Her margin is
  taken to be 21. So if the remembered kind is rereading or admitting, no round is marked Narrow, and the
  list says "Every margin is wider than 3 votes".
- **Two more lines aren't read as their writer would mean them,** unless there's a `Candidates:` line:
  - `Rejected:` after the number of papers is part of a name, and the papers count. `4 x Ann` / `3 x Bob` /
    `2 x Rejected: Cat > Bob` elects Bob, and not Ann.
  - A longer arrow leaves its dash on the name. `3 x Ann --> Bob` / `3 x Ann` / `5 x Bob` has a candidate
    called "Ann -", and elects Bob. `–>` and `—>` leave theirs too.
- **A recount can open scrolled past its verdict,** to a sheet that doesn't say it's a recount. In a window
  1366 by 650, Riverside Council's heading is out of sight, and with 14 candidates so is the whole verdict.
  At 360 by 560, Riverside Council's is too.
