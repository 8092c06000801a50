// The count sheet's figures: a line for each column, then the loss to rounding, then their total.
import fields
import ./contest { Candidate }
import ./count { Count }
import ./totals { Totals, shortfall_in }
import ./votes { Precision, Thousandths, one_vote }

pub type Mark = elected | last

// `change` is from the round before. Only a loss that has been rounded is given `exactly` too.
pub data Figure { votes: Int, change: Int, exactly: Thousandths?, mark: Mark? }

pub data Line { place: Int, label: Text, candidate: Candidate?, figures: List<Figure> }
pub Line is fields.Fields

// What belongs on this line for a round. The total is one vote for each paper that was cast.
spec fn amount_on(place: Int, totals: Totals, precision: Precision, has_shortfall: Bool) -> Int {
  candidates = totals.candidates
  if 0 <= place < candidates.size { return precision.round(candidates[place].votes) }
  if place == candidates.size { return precision.round(totals.exhausted.votes) }
  if place == candidates.size + 1 { return precision.round(totals.lost) }
  if place == candidates.size + 2 and has_shortfall { return shortfall_in(totals, precision) }
  totals.cast * one_vote
}

pub fn lines_of(count: Count, names: [Text], precision: Precision) -> List<Line> {
  require names.size == count.board.standings.size

  // Whole votes don't always add up, and the sheet then has a line for the difference.
  spec is_short = any round in count.rounds { shortfall_in(round.totals, precision) != 0 }
  claim if precision == :exact { result.size == names.size + 3 }
  claim result.map(line => line.label)
    == names
      + if is_short {
        ["Exhausted", "Lost to rounding", "Whole-vote rounding", "Total"]
      } else {
        ["Exhausted", "Lost to rounding", "Total"]
      }

  claim every place, line in result {
    line.figures.size == count.rounds.size and every at, figure in line.figures {
      figure.votes == amount_on(place, count.rounds[at].totals, precision, is_short)
        and figure.change == if at == 0 { 0 } else { figure.votes - line.figures[at - 1].votes }
    }
  }

  // The value that's lost can always be read to the last place.
  claim every at, figure in result[names.size + 1].figures {
    lost = count.rounds[at].totals.lost
    (figure.exactly else figure.votes) == lost
      and (figure.exactly is none) == (precision == :exact or lost % one_vote == 0)
  }

  // Someone who adds up a round as it's shown gets its last line, and a vote for each paper.
  claim every at in 0..count.rounds.size {
    total = result[result.size - 1].figures[at].votes
    total == count.board.cast * one_vote
      and total == result[..result.size - 1].sum(line => line.figures[at].votes)
  }

  has_shortfall = count.rounds.any(round => round.totals.shortfall(precision) != 0)
  var labels = names + ["Exhausted", "Lost to rounding"]
  if has_shortfall { labels.push("Whole-vote rounding") }
  labels.push("Total")
  amounts = count.rounds.map(round => amounts_in(round.totals, precision, has_shortfall))
  List.filled_by(labels.size, place => Line {
    place,
    label: labels[place],
    candidate: if place < names.size { Candidate(place) } else { none },
    figures: List.filled_by(amounts.size, at => Figure {
      votes: amounts[at][place],
      change: if at == 0 { 0 } else { amounts[at][place] - amounts[at - 1][place] },
      exactly: if place == names.size + 1 {
        precision.exactly(count.rounds[at].totals.lost)
      } else {
        none
      },
      mark: mark_for(place, count, at),
    }),
  })
}

fn amounts_in(totals: Totals, precision: Precision, has_shortfall: Bool) -> List<Int> {
  proved require has_shortfall or shortfall_in(totals, precision) == 0
  claim result.size == totals.candidates.size + if has_shortfall { 4 } else { 3 }
  claim every place, amount in result {
    amount == amount_on(place, totals, precision, has_shortfall)
  }

  claim result[..result.size - 1].sum() == totals.cast * one_vote

  var parts = totals.candidates.map(tally => precision.round(tally.votes))
    + [precision.round(totals.exhausted.votes), precision.round(totals.lost)]
  if has_shortfall { parts.push(totals.shortfall(precision)) }
  parts + [parts.sum()]
}

// The sheet doesn't give away an elimination before its round has been counted.
fn mark_for(place: Size, count: Count, at: Size) -> Mark? {
  round = count.rounds[at]
  if round.elected.has(place) { return :elected }
  if round.next == :eliminate(place) and at + 1 < count.rounds.size { return :last }
  none
}

// What was done in a round. Rounds count from 1.
pub fn caption(count: Count, round: Size, names: [Text]) -> Text {
  if round == 1 { return "First choices" }
  match count.rounds[round - 2].next {
    :share(winner) => "{names[winner]}'s surplus"
    :eliminate(loser) => "{names[loser]} out"
    :declare => panic("no round follows the declaration")
  }
}

pub fn signed(change: Int, precision: Precision) -> Text {
  if change > 0 { "+{precision.write(change)}" } else { precision.write(change) }
}
