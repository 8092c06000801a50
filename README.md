# Preference Count Practice Table

This is a web page for practicing the count of an election in which voters rank the candidates. It's
for scrutineers, who watch a count for their candidate and need to know where to look. You move the
papers yourself, and the page checks each move. It also lists the rounds where challenging a few papers
could change who goes out or who wins.

Each paper starts in the column of its first choice, and is worth one vote.

- The **quota** is the number of votes that elects a candidate.
- A **surplus** is what a winner has above the quota. It's passed on by moving all of the winner's papers
  to their next choices, at a reduced value. When nobody has a surplus, the candidate with the fewest
  votes is eliminated, and their papers move instead.
- A **parcel** is a group of papers that move together, because they have the same value and go from the
  same candidate to the same next choice. Papers with no choices left go to a column called Exhausted.

## Count a contest

The page is written in Stet, whose pages are experimental, and it has no server of its own. With Node
22.15 or later installed, run this command and open http://127.0.0.1:8080.

    stet run --watch

Press *Paste ballots,* and then *Clear.* Set *Seats* to 2, paste these lines, and press *Start the count.*
The first line stands for 8 papers that put Ann first and Bob second.

    8 x Ann > Bob
    3 x Ann > Cat
    5 x Bob
    7 x Cat
    3 x Dan > Bob

1. The page counts the first choices, under the heading "Your contest · 2 seats · 26 papers · quota 9".
   Ann has 11 votes, so she is elected with a surplus of 2.
2. Press Ann's column to share that surplus. Each of her papers is now worth 2 ÷ 11, rounded down to
   0.181. Drag the parcel of 8 papers to Bob, and the parcel of 3 to Cat.
3. Nobody has a surplus now, and Dan has the fewest votes. Press his column to eliminate him, and drag
   his parcel to Bob. That takes Bob past the quota, and the page says "Ann and Bob are elected."

The count sheet below the table then has these totals.

| Round | 1. First choices | 2. Ann's surplus | 3. Dan out |
|-|-:|-:|-:|
| Ann | 11.000 | 9.000 | 9.000 |
| Bob | 5.000 | 6.448 | 9.448 |
| Cat | 7.000 | 7.543 | 7.543 |
| Dan | 3.000 | 3.000 | 0.000 |
| Exhausted | 0.000 | 0.000 | 0.000 |
| Lost to rounding | 0.000 | 0.009 | 0.009 |
| Total | 26.000 | 26.000 | 26.000 |

Beside the table, "Where to look" says that round 3 has a seat at stake. For `2 × Bob`, it says "With 2
papers ruled out: Bob goes out next instead, and Cat wins in place of Bob."

## How far to trust it

**The count itself is proved,** for every contest and every order of moves. Every paper is in exactly one
column, no parcel goes to someone who is elected or eliminated, and each round adds up. It's also
proved that a recount or a ruling changes just the papers that were challenged.

**Reading the ballots, breaking ties, keeping track of your moves, saving and drawing are only tested.**
So a misread paper is counted faithfully, but as misread. How much "Where to look" finds is only tested
too, and it can miss a challenge. "What is proved and what is tested", below, has the full lists.

## At the table

The page prints its counting rules, which are a simplified single transferable vote with a Droop quota.
A paper's value is rounded down to three places.

- **Carry the parcels.** Read the paper on top of a parcel, and drag it to its next choice who's
  continuing, which means neither elected nor eliminated. Or pick it and press a column, which also
  works by keyboard. A wrong move is refused, with the reason.
- **Call the next round** by pressing the column whose papers should move. *Show me* (S) makes one
  move for you, *Finish round* (F) makes the rest, and the numbered buttons go to any round.
- Rejected papers have a column of their own, when there are any. They have no value, and no parcel
  goes there. The quota and each round's sum use only the valid papers. The column lists its papers as
  marked, and gives the numbers of one that skips any, as in `Bob (2), Cat (3)`.
- With no rejected papers, the heading gives one number of papers, as does the form if none is cut
  short either.

With up to ten candidates in a window 1440 wide, a name of up to 20 characters is whole at the head of
its column, on the papers and in the chart. Longer ones wrap, except in the chart, which cuts them.
Where Exhausted and Rejected don't fit beside the candidates, they share a low strip below them. The
count sheet scrolls to its latest round, and keeps the names in view, with nothing to their left. In any
window from 360 wide, long names wrap, so that each round of a sheet or a recount fits beside them.

### Whole votes

The *Whole votes* switch by the count sheet is off at first. It's remembered, and isn't a step of Undo.
It changes only what's shown, and the count always goes by the exact figures. When it's on:

- The count sheet, a recount's sheet, the total under each column and the sum at the foot of the table
  show their figures to the nearest whole vote. A half goes up, so someone can read as having a quota
  and still be continuing.
- **A loss to rounding that isn't a whole number is given exactly too,** on both sheets and at the foot
  of the table, as in "0 lost to rounding (exactly 0.402)". The sums use the rounded figure.
- A change on a sheet is the difference between the two figures as they're shown, and isn't shown if
  that's 0.
- A paper's value keeps its places. Margins, reasons and refusals keep their exact figures, and so does
  the worth of a parcel that's been carried, or of a column's list.
- **Each round still adds up.** Figures that are rounded one by one may not: 2.500 and 2.500 make 5, but
  read 3 and 3. The difference is then shown as *Whole-vote rounding,* here −1, apart from the value
  that the count lost. A sheet has that line only if one of its rounds needs it. The sum at the foot
  of the table has it only while it's needed, and its "in the columns" is the sum of the totals as
  they're shown above it.

## Where to look

- The list names the papers that would change the order of elimination or a seat, and shows the
  recount. Papers with a ruling are left out.
- Choose the kind of challenge, which is remembered: ruling papers out, rereading them with their
  first two choices swapped, or admitting rejected ones that have a first choice.
- A round is listed if a challenge was found for it, or if its margin is no more votes than the number
  of papers that you'd challenge. A challenge belongs to the round after which the recount first takes
  another turn.
- Challenges appear as they're found, with the likeliest papers tried first, and the list says that
  it's still looking until the search ends. A recount that you've opened stays as it is meanwhile. A
  new contest, ruling, kind or number of papers starts the search again, and closes its recount.
- The search tries the papers that would close each margin, and some of each candidate's first
  choices. If there are at most 2,000 different rankings, it also tries each ranking by itself. Toward
  that number, a ranking that's on both valid and rejected papers counts once, and papers with a
  ruling don't count.

## Challenges and rulings

To challenge papers yourself, press the number of papers under any column, and then *Challenge* beside
some that are marked alike.

- Any number of valid papers that are marked alike can be **ruled out,** which makes them rejected, or
  **reread** as another ranking than the one they have. Rejected ones can be **admitted** with a ranking,
  which starts from their marks up to any skipped or repeated number. A ranking has one or more of the
  candidates, and none twice.
- The recount comes first. It gives its quota, and says whether and how the order of elimination and
  the seats change. One that only stops sooner or later has the same order, and says whom that spares
  or puts out.
- Nothing else changes until you **uphold** the challenge. That makes it a ruling, and the count restarts
  with the papers as ruled. Later challenges are measured against that count. A listed challenge can
  be upheld too, and becomes one ruling even if its papers are marked differently.
- The page lists your rulings, and says how the winners differ from those with none. You can
  **withdraw** any one, which also restarts the count.
- A paper has one ruling at most. A challenge to more papers than are free of rulings is refused, and
  so is a ruling or a withdrawal that would leave no valid paper.
- Rulings never alter the pasted ballots or the candidates' order. A count that's started from the
  form has none, and the form warns you if that drops any.

## The form

You can paste ballots, open a file of them, or take one of three samples, which are made up.

- A file's name, without the ending and cut to 60 characters, becomes the title, unless the title is
  one that you've typed since you opened the form.
- **A key changes only what you type.** In the ballots, Enter adds a line break and nothing else. Tab
  and Shift+Tab move the focus, so a tab character can be pasted but not typed.
- If Clear, a sample, your last contest or a file replaces ballots that you've typed or pasted, *Bring
  back what I typed* restores the title, seats and ballots. If that happens again, each earlier draft
  has a button too. They all go when the form closes, and a reload loses ballots that weren't counted.
- **Samples never cost you your last contest.** The form offers the last one of your own that you
  started, beside the samples, with its title, seats and ballots. Its count starts afresh. A contest
  is your own unless its ballots are exactly a sample's, whatever its title and seats. Only starting
  another of your own replaces it, and Undo and Redo don't. No earlier one is kept.

## Saving and Undo

- The count and its rulings are saved in the browser and shared by its tabs.
- Undo goes back through the last 200 moves, rulings, withdrawals and changes of contest, until the
  page is reloaded or another tab makes a move.
- If saved ballots can't be counted, the page says so and shows a sample, and keeps them in the form
  to be mended. Their rulings don't touch the sample, which can take rulings of its own. The mended
  count starts with none, and the form doesn't warn of the refused contest's.
- If saved rulings don't fit the ballots, the page says so and counts without any.

## How ballots are read

Write one ranking to a line, as in `12 x Ann > Bob > Cat`, or paste a spreadsheet with names across the
top and preference numbers below. A line that can't be read stops the count until it's mended.

A blank line or row isn't a paper. A line that begins with `#` and a space is a note, and so is one
that's nothing but `#` marks. Any other line that begins with `#` is refused, so put quotes round a name
such as `"#Yes"`.

Several of the rules below say what they can't catch. **The form lists whom it found and how many
papers, so read that before you start.**

### Names

- You can list the candidates first, as in `Candidates: Ann, Bob, Cat`. **That line is optional, and
  without one, any words are names,** so a misspelling is another candidate.
- Names are one candidate's if they differ only in case, in the spaces between their words, in a curly
  or a straight apostrophe, or in characters that don't show. The curly apostrophes include `ʼ` and `‛`.
  **The letters i, ı, I and İ are taken for one,** so `YILMAZ` is `Yılmaz`. Accents still part names, so
  `José` isn't `Jose`. A name is shown as it's first written.
- A name in double quotes, straight or curly, is one name, and two quotes inside it stand for one. A
  name that opens a quote and doesn't close it is refused. A quote in the middle of a name opens
  nothing. Even in quotes, a name can't hold `=`, or begin with a digit, `-`, `+`, `.`, or `#` and a space.
- Put a name that holds a comma in quotes, as in `4 x "SMITH, Ann" > "JONES, Bob"`. Headings that are
  copied from a spreadsheet need none. **If no line has `SMITH, Ann` in quotes, it can't be told from two
  choices, and is read as two.** Once any line has, those that lack them are refused. The page prints
  names without quotes, so add them to a paper that you copy from it.
- Where a sentence lists names and one of them holds a comma, semicolons part them.
- **A name with a stray mark is refused,** quoted or not, unless a `Candidates:` line or a spreadsheet's
  headings list the candidates. That's a name that holds a colon, has `#` as a word by itself, or ends
  in a space, an x, X or ×, and a number, as `Seats: 2`, `Bob # note`, `Bob x12` and `Bob x 1.5` do. Mend it,
  or list the candidates first.
  - This can't catch a label, a note or a number that has none of those marks, as in `Seats 2`,
    `Rejected Cat`, `Bob #note`, `Bob (12)`, `Bob 12`, `Bob×12`, `Bob x 12 papers` or `Bob, x12`. Nor can it
    catch a dash that isn't straight before a `>`, as in `Ann - > Bob`. **Those are counted as names.**

### Rankings

- Names are parted by arrows, commas, semicolons or tabs. The arrows `>`, `›` and `→` are one kind of
  mark, and any hyphens, dashes or minus signs (`−`) straight before a `>` are part of it, as in `-->`. A
  ranking or a `Candidates:` line that parts its names by more than one kind is refused. A mark before
  the first name, such as the one after a number of papers, doesn't count, and nor does one after the
  last.
- An `=` has to stand between two names, so `Ann => Bob` is refused.
- In `12,x,Ann` or `12 X`, the x may be a times sign or a name. Such a line is refused unless another
  line shows that it's a candidate, or an arrow follows it.
- **Row numbers are refused.** If three or more rankings begin with a number that has no `x` or `×`
  after it, and each of those numbers is larger than the one before, the first such line is refused,
  even under a `Candidates:` line. Remove the numbers, or write `12 x` for several papers. A `:` or a
  `*` doesn't do in place of the `x`, and nor does a candidate who is called X.
  - This can't catch fewer than three numbered rows, or numbers that anywhere fall or repeat, as in
    rows that were sorted or two lists that were joined. **Those are counted as numbers of papers.**
- **A heading above rankings is refused.** Where there's no `Candidates:` line, the first ranking is
  taken for one if it has no number of papers and no `Rejected:`, it has two or more names parted by
  commas, semicolons or tabs, there are other rankings, and none of its names is in any of them.
  Remove it, or if it's a real paper, list the candidates first.
  - This can't catch a heading of one name, one that's parted by arrows, one below the first ranking,
    or one that shares a name with another line, as when it's pasted twice. **Those are counted as
    papers,** and their words as candidates, unless there's a `Candidates:` line.

### Spreadsheets

The rules on row numbers and on a heading above rankings don't touch a spreadsheet of preference numbers.

- A spreadsheet's cells are parted by tabs if its heading row has any outside quotes, otherwise by
  semicolons if it has any, and otherwise by any of the marks.
- A number counts for the candidate whose heading is above it, or else its line is refused. So a blank
  heading is refused, even in a `Candidates:` line above the rows. So is a row that runs past the
  headings, and one that mixes marks and has a blank before a number.
- **A column of serial numbers is refused.** With three or more papers, that's any column in which more
  than half of the papers have a number that's larger than the number of columns. Rejected papers
  count toward both. The first such column is named, for you to remove. Serial numbers aren't looked
  for in a row that runs past the headings, or under headings that are refused, as 25 of them are.
  - This can't catch a spreadsheet of one or two papers, or a column in which half or more of the
    papers have a blank or a number that could be a preference. So it misses papers numbered from 1
    unless there are more than twice as many as there are columns, and it can miss numbers that keep
    starting again, or those of a few boxes. **Such a column is counted as a candidate.**

### Misnumbered and rejected papers

- **A misnumbered paper is cut short, and counts up to the break.** A spreadsheet's row keeps its choices
  before the first number that's skipped or repeated, and 0 is no mark. A ranking keeps those before
  the first names that are joined by `=`.
- A paper that's cut short is marked alike with any other that has the same choices up to the break.
  If it's ruled out, Rejected lists just those choices.
- **A paper with no first choice is rejected.** So is a ranking or a row that follows `Rejected:` on its
  line, though its marks are kept. All of their names are read as usual, as are those after a break,
  and other mistakes are still refused. A contest needs a valid paper.
- A `Rejected:` with no marks after it is refused, since it might be meant as a heading. In a
  spreadsheet, `Rejected:` goes in the row's first cell, before any number that's there.

## Limits

**Of ballots and their count:**

- The table takes up to 24 candidates and 10,000,000 papers, valid and rejected together.
- A tie that no earlier round parts goes by the order of the candidates, where a real count would
  draw lots. Without a `Candidates:` line, that's the order in which they first appear, so sorting the
  same ballots differently can change a winner.
- A blank first choice among names is passed over, so `,Bob,Ann` counts for Bob.
- Under a `Candidates:` line, `2 > 3 > 1` is a spreadsheet's row, whose first choice is the third
  candidate.

**Of "Where to look":**

- **The search can miss a challenge,** since it doesn't try every mix of rankings. So look at a round
  that's marked Narrow too. Each challenge that it does list has been checked by a full recount.
  - Ruling out two differently marked papers could change a seat in 510 of 1,000 generated contests
    of 40 rankings. In 19 of those no seat was marked as at stake, though some round was listed.
  - Above 2,000 rankings a single paper can be missed too. On smaller wards, that shorter search
    missed 22 of 456 such seats.
- Near 2,000 rankings the search takes some seconds, and up to a minute with 24 candidates and ten
  papers to challenge.
- A round lists one change of seat, whoever is watched. So the list may say nothing of a challenge
  that would seat or unseat your own candidate.
- A winner with exactly a quota can get the all-clear, though they have no vote to spare.

**Of what's kept:**

- **Ballots over about 5 MB aren't saved.** The page warns you, but once that warning is dismissed,
  later counts go unsaved without another.
- **Escape after pressing a sample loses typed ballots,** since it closes the form.
- A saved ruling knows its candidates by their order. So if an earlier version counted one candidate as
  two, **a ruling that it saved may now fall on another candidate's papers.** The list of rulings shows
  whose, and starting the count from the form clears them.

**Of the dialogs:**

- "Find a ranking" takes names parted by spaces, in any order. It finds nothing for `Amara > Dev`.
- In a short window, a recount opens scrolled past its verdict.

## What is proved and what is tested

The proofs start from the papers as they were read, and end at the figures that the page is given to
draw.

**Proved** of the count, for every contest and every order of moves:

- Every paper is in exactly one column, counting Exhausted and Rejected, and the columns' paper counts
  add up to the number cast. The parcels in the tray are still in the column that they're leaving,
  and none goes to Rejected.
- A paper only leaves someone who is elected or eliminated, and never goes to such a person. It goes
  to the voter's highest continuing choice, and is exhausted only if there's none.
- The board accepts a waiting parcel at that column and at no other. A refused move changes nothing.
- A surplus marks each of the winner's papers down to value × surplus ÷ total, and no other paper.
  Rounding never makes a vote, and loses at most 0.001 for each of those papers.
- Each candidate's total is the value of their papers plus any quota that they've kept. With the
  exhausted papers and the loss to rounding, the totals make one vote for each valid paper, at the
  end of each round and in the middle of one.
- The quota is the valid papers ÷ (seats + 1), rounded down, plus one. So no more candidates can reach
  it than there are seats.
- A round ends when its last parcel is carried, and never while one is waiting. The totals that it
  records are the board's at that moment, and no later move changes them.
- Everyone who has a quota at the end of a round is elected, and anyone else only if no rival is left.
- The largest surplus is shared first. If there's none, a continuing candidate with the fewest votes
  is eliminated. The board refuses any other step.
- There are never more winners than seats. The count always ends, and does so just when every seat is
  filled.

**Proved** of the figures:

- The count sheet has each round's recorded totals, either exactly or to the nearest whole vote with a
  half going up. Each change is a figure less the one in the round before. Each round's lines add up
  to its Total, which is one vote for each valid paper.
- The sheet has each round's loss to rounding to the last place. With whole votes, the exact figure is
  there as well, just when the loss isn't a whole number. That the foot of the table has it too is
  only tested.
- The sheet has a line for whole-vote rounding just when some round needs one, and never with exact
  figures. That rounding is at most half a vote for each figure above it.
- The sum at the foot of the table is made from the columns' totals as they're shown, and it too comes
  to one vote for each valid paper.
- A column's piles have all of its valid papers and their value. Each pile has just the papers that
  came from one place at one value.
- Every waiting paper is in exactly one of the tray's parcels, and each parcel has as many papers as
  it says. The paper on top is one of its own, so its next choice is the whole parcel's.

**Proved** of the challenges:

- A recount has just the papers that would be valid if the challenge stood, and the quota for that
  many. It's a full count, so all of the rules above hold for it.
- A set of papers that's tried becomes a challenge just when it leaves a valid paper, and its recount
  changes a winner or the order of elimination. The round, the next step and the seats that the
  challenge names are the recount's.
- The search draws up a plan of sets to try. None has more papers than you'd challenge, and those that
  it picks as likely come first.
- If the valid and the rejected papers have at most 2,000 rankings between them, the plan has each
  ranking that suits your kind of challenge. It has one paper of it, two, and so on up to your number,
  as far as there are papers with no ruling. That a ranking in both groups counts once is only tested.
- Of any challenges that it's given for a round, the list picks a smallest one, and a smallest that
  changes a seat. It adds none of its own.

**It isn't proved that "Where to look" shows every round that matters.** It's only tested that the
search gets through its plan, keeps the best of what it finds and shows those rounds, and that the
plan has only your kind of challenge and no paper with a ruling. The plan can also miss a challenge,
as "Limits" says.

**Proved** of rulings:

- Rulings are accepted just when each one rules valid papers out or gives papers a new ranking, no
  paper needs two rulings, and a valid paper is left. A ranking has one or more of the candidates, and
  none twice.
- No ruling makes or loses a paper, or changes the candidates, their order or the number of seats. Just
  the papers that it names change, and just as it says. Those that are ruled out keep their ranking.
- Upholding a challenge leaves the same papers as its recount had. It's only tested that the new count
  then has the recount's figures, and those of ballots that were marked that way from the start.
- A withdrawal takes out just that ruling, and with none left the contest is exactly as it was cast.

**Proved** of a misnumbered paper, once its numbers have been read: it keeps just the choices before
the first number that's skipped or repeated.

**Proved** of changing contests:

- A contest that's started has no rulings.
- Starting a contest of your own makes it your last. Starting a sample, or putting back any contest
  as Undo does, doesn't replace your last one. It isn't proved to outlast a reload.

It's proved that the board can't panic as it makes a move. The other proofs say nothing about a call
that panics, and all of them take Stet's own library on trust. The claims are in the files of rules,
rulings and close rounds below, and in piles, sheet and kept.

**Checked on every call,** with a panic if it's false:

- A contest has at most 10,000,000 valid papers, fewer seats than candidates, and no choice of someone
  who isn't standing. The form refuses one that doesn't, and counts rejected papers toward the limit.
- A challenged paper is one that was cast.
- A figure that's written as whole votes has no fraction left.

**Only tested:**

- The breaking of ties, and the order in which winners and losers are listed. The proofs on challenges
  take that list of losers to be the order of elimination. Whole counts are compared with a plain one
  in plain.tests, which goes one paper at a time and shares no code with the page. Those contests
  have up to 24 candidates and 300 rankings.
- That the proved code is given the right contest, rulings and moves. The page works out the board by
  replaying your moves, after each one and after a reload.
- The margins, and how much the search finds. Listed challenges are compared with the plain count
  too. In small contests and in wards, if any one paper matters, a challenge is listed. The shorter
  search for more than 2,000 rankings finds papers for a narrow elimination that comes before anyone
  nears a quota, and for a seat that turns on the rounding of the first surplus.
- That the list has what's been found at each pause of a search, for just the contest on the table and
  the number of papers that you've chosen, and ends as it would have without pausing.
- That the reason given for an election is true of each person it names. Whoever has a quota is said
  to have reached it, and only the others to be elected for want of rivals. All other wording, too.
- Writing a figure in digits, the sheet's marks, the chart's lines, the order of piles, and the list
  of a column's papers.
- Reading the pasted ballots, which includes rejecting papers and spotting row numbers, headings,
  serial numbers and stray marks, and telling names apart. Bringing back what was typed, offering your
  last contest, and a file's title.
- That a key in the ballots changes only what's typed, and that moving about the form changes nothing.
- That the Whole votes switch is remembered, and changes only the figures that it should. The code
  that counts, searches and rules is never given it.
- Saving, sharing and undoing rulings, and that some withdrawal is always allowed. That a refused
  contest's rulings stay off the sample that stands in.
- All that's drawn, and the dragging, which have been tried only in Chromium and Stet's simulated
  browser. One test counts a ward by reading the page alone, and adds up what it shows in each round.

## The code

    stet test       # runs the tests, some of them in Chromium
    stet prove      # proves the claims
    stet release    # writes the site to site/dist

It's all in site/src, with each file's tests and styles beside it. The tests share the files whose names
end in helpers.tests, and earlier_saves.tests has what earlier versions saved.

| | |
|-|-|
| The rules | votes, preferences, contest, papers, surplus, board, totals, round, count |
| Reading ballots | spelling, cells, lines, names, rankings, grids, doubts, mistakes, reading, entry |
| Rulings | changes, rulings |
| Close rounds | margins, kinds, trials, difference, challenges |
| Figures and words to show | piles, sheet, race, commentary, advice, hues, lettering |
| State | progress, work, kept, session, interests, draft, hand, search |
| Views | app, and the rest |

It uses Stet's look, data tables, dialogs, tooltips, shortcuts, icons, code field, file button and
undo history, and extra/sortable's list and `dragging`. The code field is there for its line numbers and
marks, and is kept from hearing any key, since it would indent. It leaves these parts:

- extra/sortable's board puts rows in order and takes any drop. A parcel has one right place, where
  it joins a pile.
- Toasts go away. The reason for a refusal has to stay beside the parcel while it's being reread.
- Tabs would hide the rules or the close rounds, and panes would add nothing to a layout that wraps.
- The combobox is more than a list of at most 24 names needs, and extra/diff_view compares text,
  where a recount is a sheet of figures.
