// The count sheet's figures: a line for each column, then the loss to rounding, then their total.
import fields
import ./contest { Candidate }
import ./count { Count }
import ./round { Round }
import ./votes { exact, one_vote }

pub type Mark = elected | last

// `change` is from the round before.
pub data Figure { votes: Int, change: Int, mark: Mark? }

pub data Line { place: Int, label: Text, candidate: Candidate?, figures: List<Figure> }
pub Line is fields.Fields

// What belongs on this line for a round. The total is one vote for each paper that was cast.
spec fn amount_on(place: Int, round: Round, cast: Size) -> Int {
  candidates = round.totals.candidates
  if 0 <= place < candidates.size { return candidates[place].votes }
  if place == candidates.size { return round.totals.exhausted.votes }
  if place == candidates.size + 1 { round.totals.lost } else { cast * one_vote }
}

pub fn lines_of(count: Count, names: [Text]) -> List<Line> {
  require names.size == count.board.standings.size
  claim result.map(line => line.label) == names + ["Exhausted", "Lost to rounding", "Total"]
  claim every place, line in result {
    line.figures.size == count.rounds.size and every at, figure in line.figures {
      figure.votes == amount_on(place, count.rounds[at], count.board.cast)
        and figure.change == if at == 0 { 0 } else { figure.votes - line.figures[at - 1].votes }
    }
  }

  labels = names + ["Exhausted", "Lost to rounding", "Total"]
  amounts = count.rounds.map(amounts_in)
  List.filled_by(labels.size, place => Line {
    place,
    label: labels[place],
    candidate: if place < names.size { Candidate(place) } else { none },
    figures: List.filled_by(amounts.size, at => Figure {
      votes: amounts[at][place],
      change: if at == 0 { 0 } else { amounts[at][place] - amounts[at - 1][place] },
      mark: mark_for(place, count, at),
    }),
  })
}

fn amounts_in(round: Round) -> List<Int> {
  claim result.size == round.totals.candidates.size + 3
  claim every place, amount in result { amount == amount_on(place, round, round.totals.cast) }

  totals = round.totals
  parts = totals.candidates.map(tally => Int(tally.votes))
    + [Int(totals.exhausted.votes), Int(totals.lost)]
  parts + [parts.sum()]
}

// The sheet doesn't give away an elimination before its round has been counted.
fn mark_for(place: Size, count: Count, at: Size) -> Mark? {
  round = count.rounds[at]
  if round.elected.has(place) { return :elected }
  if round.next == :eliminate(place) and at + 1 < count.rounds.size { return :last }
  none
}

// What was done in a round. Rounds count from 1.
pub fn caption(count: Count, round: Size, names: [Text]) -> Text {
  if round == 1 { return "First choices" }
  match count.rounds[round - 2].next {
    :share(winner) => "{names[winner]}'s surplus"
    :eliminate(loser) => "{names[loser]} out"
    :declare => panic("no round follows the declaration")
  }
}

pub fn signed(change: Int) -> Text {
  if change > 0 { "+{exact(change)}" } else { exact(change) }
}
