// The figures at the foot of each column. Every total that the page shows comes from here.
import ./board { Board }
import ./contest { Candidate }
import ./papers { Column }
import ./votes { Precision, Thousandths, one_vote }

pub data Tally { papers: Size, votes: Thousandths }

pub type Totals {
  pub readonly candidates: List<Tally>,
  pub readonly exhausted: Tally,
  pub readonly lost: Thousandths,
  pub readonly cast: Size,
}
  // The columns hold every paper once.
  claim @candidates.sum(tally => tally.papers) + @exhausted.papers == @cast
  // With what was lost to rounding, they add up to one vote for each paper.
  claim @candidates.sum(tally => tally.votes) + @exhausted.votes + @lost == @cast * one_vote

// Each figure is what lies in that column of the board, with any quota that its candidate has kept.
pub spec fn are_totals_of(totals: Totals, board: Board) -> Bool {
  totals.cast == board.cast
    and totals.lost == board.lost
    and totals.candidates.size == board.standings.size
    and totals.exhausted.papers == board.bundles.sum(bundle => bundle.papers_in(:exhausted))
    and totals.exhausted.votes == board.bundles.sum(bundle => bundle.worth_in(:exhausted))
    and every candidate, tally in totals.candidates {
      tally.papers == board.bundles.sum(bundle => bundle.papers_with(candidate))
        and tally.votes
          == board.standings[candidate].kept()
            + board.bundles.sum(bundle => bundle.worth_to(candidate))
    }
}

pub fn Totals.new(board: Board) -> Totals {
  claim never panics
  claim are_totals_of(result, board)

  var candidates = board.standings.map(standing => Tally { papers: 0, votes: standing.kept() })
  var exhausted = Tally { papers: 0, votes: 0 }
  for at, bundle in board.bundles {
    spec done = board.bundles[..at]

    invariant candidates.sum(tally => tally.papers) + exhausted.papers == done.sum(it => it.papers)
    invariant candidates.sum(tally => tally.votes) + exhausted.votes
      == done.sum(it => it.worth()) + board.standings.sum(standing => standing.kept())
    invariant exhausted.papers == done.sum(it => it.papers_in(:exhausted))
    invariant exhausted.votes == done.sum(it => it.worth_in(:exhausted))
    invariant every candidate, tally in candidates {
      tally.papers == done.sum(it => it.papers_with(candidate))
        and tally.votes
          == board.standings[candidate].kept() + done.sum(it => it.worth_to(candidate))
    }

    match bundle.column {
      :candidate(holder) => candidates[holder].add(bundle.papers, bundle.worth())
      :exhausted => exhausted.add(bundle.papers, bundle.worth())
      :rejected => panic("the board has only valid papers")
    }
  }

  Totals { candidates, exhausted, lost: board.lost, cast: board.cast }
}

fn Tally.add(edit self, papers: Size, votes: Thousandths) {
  @papers += papers
  @votes += votes
}

pub fn Totals.votes(self, candidate: Candidate) -> Thousandths { @candidates[candidate].votes }

// The rejected papers are no part of the totals.
pub fn Totals.at(self, column: Column) -> Tally? {
  match column {
    :candidate(candidate) => @candidates[candidate]
    :exhausted => @exhausted
    :rejected => none
  }
}

// What has to be added to the figures as they're shown, for them to make one vote for each paper.
pub spec fn shortfall_in(totals: Totals, precision: Precision) -> Int {
  totals.cast * one_vote
    - totals.candidates.sum(tally => precision.round(tally.votes))
    - precision.round(totals.exhausted.votes)
    - precision.round(totals.lost)
}

// The votes in all the columns as they're shown, without those lost to rounding.
pub fn Totals.in_columns(self, precision: Precision) -> Int {
  claim result + precision.round(@lost) + shortfall_in(self, precision) == @cast * one_vote

  @candidates.sum(tally => precision.round(tally.votes)) + precision.round(@exhausted.votes)
}

pub fn Totals.shortfall(self, precision: Precision) -> Int {
  claim result == shortfall_in(self, precision)
  claim if precision == :exact { result == 0 }

  // It can't hide more than half a vote for each figure.
  claim 2 * result.abs() <= (@candidates.size + 2) * one_vote

  @cast * one_vote - @in_columns(precision) - precision.round(@lost)
}
