// How one count of a contest differs from another.
import ./contest { Candidate }
import ./count { Count }

// Those who are `seated` win only in the second count, and the `unseated` only in the first.
pub data Difference { seated: List<Candidate>, unseated: List<Candidate>, keeps_order: Bool }

pub fn Difference.new(first: Count, second: Count) -> Difference {
  (won, wins) = (first.winners(), second.winners())
  (went_out, goes_out) = (first.eliminated(), second.eliminated())
  Difference {
    seated: wins.filter(it => not won.has(it)),
    unseated: won.filter(it => not wins.has(it)),
    // A count that just stops sooner or later has the same order of elimination.
    keeps_order: went_out.starts_with(goes_out) or goes_out.starts_with(went_out),
  }
}
