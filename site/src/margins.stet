// The gap that decided what followed each round.
import ./contest { Candidate }
import ./round { Round }
import ./votes { Thousandths }

pub type Margin =
  // `ahead` stayed in the count, and `behind` was eliminated.
  | elimination(ahead: Candidate, behind: Candidate)
  // `ahead` had a surplus, so nobody was eliminated.
  | quota(ahead: Candidate)
  // Both had a surplus, and that of `ahead` moved first.
  | surpluses(ahead: Candidate, behind: Candidate)
  // `ahead` took the last seat from `behind`.
  | last_seat(ahead: Candidate, behind: Candidate)

// There's none when the last seats go to the only candidates who are left.
pub fn margin_of(round: Round, quota: Thousandths) -> Margin? {
  continuing = round.continuing()
  match round.next {
    :eliminate(loser) => :elimination(try continuing.last_where(other => other != loser), loser)
    :declare => :last_seat(try round.elected.last(), try continuing.first())
    :share(winner) => {
      rival =
        round.order.first_where(other => other != winner and round.totals.votes(other) > quota)
      if rival is some(behind) { :surpluses(winner, behind) } else { :quota(winner) }
    }
  }
}

// The total that the margin is measured from.
pub fn Margin.floor(self, round: Round, quota: Thousandths) -> Thousandths {
  if @trailer() is some(behind) { round.totals.votes(behind) } else { quota }
}

pub fn Margin.leader(self) -> Candidate {
  match self {
    :elimination(ahead, _) | :quota(ahead) | :surpluses(ahead, _) | :last_seat(ahead, _) => ahead
  }
}

pub fn Margin.trailer(self) -> Candidate? {
  match self {
    :elimination(_, behind) | :surpluses(_, behind) | :last_seat(_, behind) => behind
    :quota(_) => none
  }
}

pub fn Margin.gap(self, round: Round, quota: Thousandths) -> Thousandths {
  round.totals.votes(@leader()) - @floor(round, quota)
}
