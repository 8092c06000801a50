// The count sheet's figures: a row for each column, then the loss to rounding, then their total.
import fields
import ./contest { Candidate }
import ./count { Count }
import ./totals { Totals, shortfall_in }
import ./votes { Precision, Thousandths, one_vote }

pub type Mark = elected | last

// `change` is from the round before. Only a loss that has been rounded is given `exactly` too.
pub data Figure { votes: Int, change: Int, exactly: Thousandths?, mark: Mark? }

// What a row's figures are of. The shortfall is what whole votes need in order to add up.
type Subject = candidate(Candidate) | exhausted | lost | shortfall | total

pub data Row { place: Int, label: Text, candidate: Candidate?, figures: List<Figure> }
pub Row is fields.Fields

// What belongs in a round, this far down the sheet. It goes by place and not by Subject, so that it
// checks their order too.
spec fn amount_on(place: Int, totals: Totals, precision: Precision, has_shortfall: Bool) -> Int {
  candidates = totals.candidates
  if 0 <= place < candidates.size { return precision.round(candidates[place].votes) }
  if place == candidates.size { return precision.round(totals.exhausted.votes) }
  if place == candidates.size + 1 { return precision.round(totals.lost) }
  if place == candidates.size + 2 and has_shortfall { return shortfall_in(totals, precision) }
  totals.cast * one_vote
}

pub fn rows_of(count: Count, names: [Text], precision: Precision) -> List<Row> {
  require names.size == count.board.standings.size

  // Whole votes don't always add up, and the sheet then has a row for the difference.
  spec is_short = any round in count.rounds { shortfall_in(round.totals, precision) != 0 }
  claim if precision == :exact { result.size == names.size + 3 }
  claim result.map(row => row.label)
    == names
      + if is_short {
        ["Exhausted", "Lost to rounding", "Whole-vote rounding", "Total"]
      } else {
        ["Exhausted", "Lost to rounding", "Total"]
      }

  claim every place, row in result {
    row.figures.size == count.rounds.size and every at, figure in row.figures {
      figure.votes == amount_on(place, count.rounds[at].totals, precision, is_short)
        and figure.change == if at == 0 { 0 } else { figure.votes - row.figures[at - 1].votes }
    }
  }

  // The value that's lost can always be read to the last place.
  claim every at, figure in result[names.size + 1].figures {
    lost = count.rounds[at].totals.lost
    (figure.exactly else figure.votes) == lost
      and (figure.exactly is none) == (precision == :exact or lost % one_vote == 0)
  }

  // Someone who adds up a round as it's shown gets its last row, and a vote for each paper.
  claim every at in 0..count.rounds.size {
    total = result[result.size - 1].figures[at].votes
    total == count.board.cast * one_vote
      and total == result[..result.size - 1].sum(row => row.figures[at].votes)
  }

  subjects = subjects_in(count, precision)
  rows = List.filled_by(subjects.size, place => Row {
    place,
    label: subjects[place].label(names),
    candidate: if subjects[place] is :candidate(candidate) { candidate } else { none },
    figures: subjects[place].figures(count, precision),
  })

  prove every at in 0..count.rounds.size {
    rows[..rows.size - 1].sum(row => row.figures[at].votes) == count.board.cast * one_vote
  } by {
    round_adds_up(rows, at, count.rounds[at].totals, precision, is_short)
  }

  rows
}

proof fn round_adds_up(
  rows: [Row],
  at: Int,
  totals: Totals,
  precision: Precision,
  has_shortfall: Bool,
) {
  require has_shortfall or shortfall_in(totals, precision) == 0
  require rows.size == totals.candidates.size + if has_shortfall { 4 } else { 3 }
  require every place, row in rows {
    0 <= at < row.figures.size
      and row.figures[at].votes == amount_on(place, totals, precision, has_shortfall)
  }

  claim rows[..rows.size - 1].sum(row => row.figures[at].votes) == totals.cast * one_vote

  prove rows[..totals.candidates.size].map(row => row.figures[at].votes)
    == totals.candidates.map(tally => precision.round(tally.votes))
  prove rows[..rows.size - 1]
    == rows[..totals.candidates.size] + rows[totals.candidates.size..rows.size - 1]
}

// The sheet's rows, from top to bottom.
fn subjects_in(count: Count, precision: Precision) -> List<Subject> {
  candidates = List.filled_by(count.board.standings.size, it => Subject.candidate(it))
  if count.rounds.any(round => round.totals.shortfall(precision) != 0) {
    candidates + [:exhausted, :lost, :shortfall, :total]
  } else {
    candidates + [:exhausted, :lost, :total]
  }
}

fn Subject.label(self, names: [Text]) -> Text {
  match self {
    :candidate(candidate) => names[candidate]
    :exhausted => "Exhausted"
    :lost => "Lost to rounding"
    :shortfall => "Whole-vote rounding"
    :total => "Total"
  }
}

fn Subject.amount(self, totals: Totals, precision: Precision) -> Int {
  match self {
    :candidate(candidate) => precision.round(totals.votes(candidate))
    :exhausted => precision.round(totals.exhausted.votes)
    :lost => precision.round(totals.lost)
    :shortfall => totals.shortfall(precision)
    :total => totals.cast * one_vote
  }
}

fn Subject.exactly(self, totals: Totals, precision: Precision) -> Thousandths? {
  if self == :lost { precision.exactly(totals.lost) } else { none }
}

fn Subject.figures(self, count: Count, precision: Precision) -> List<Figure> {
  amounts = count.rounds.map(round => @amount(round.totals, precision))
  List.filled_by(amounts.size, at => Figure {
    votes: amounts[at],
    change: if at == 0 { 0 } else { amounts[at] - amounts[at - 1] },
    exactly: @exactly(count.rounds[at].totals, precision),
    mark: if self is :candidate(candidate) { mark_for(candidate, count, at) } else { none },
  })
}

// The sheet doesn't give away an elimination before its round has been counted.
fn mark_for(candidate: Candidate, count: Count, at: Size) -> Mark? {
  round = count.rounds[at]
  if round.elected.has(candidate) { return :elected }
  if round.next == :eliminate(candidate) and at + 1 < count.rounds.size { return :last }
  none
}

// What was done in a round. Rounds count from 1.
pub fn caption(count: Count, round: Size, names: [Text]) -> Text {
  if round == 1 { return "First choices" }
  match count.rounds[round - 2].next {
    :share(winner) => "{names[winner]}'s surplus"
    :eliminate(loser) => "{names[loser]} out"
    :declare => panic("no round follows the declaration")
  }
}

pub fn signed(change: Int, precision: Precision) -> Text {
  if change > 0 { "+{precision.write(change)}" } else { precision.write(change) }
}
