// The counting table. It keeps the rules about papers and value, whatever order things are done in.
// count.stet decides that order.
import json { Json }
import ./contest { Candidate, Contest, max_papers }
import ./papers { Bundle, Column, Standing, is_continuing, is_next_choice, next_choice }
import ./surplus { is_marked_down, mark_down }
import ./votes { Thousandths, Value, one_vote }

// All the papers in one candidate's column that have the same value and the same next choice.
pub data Parcel { from: Candidate, next: Column, value: Value }
pub Parcel is Json

pub type Refusal = not_waiting | already_elected | already_eliminated | not_next_choice

pub type Board {
  pub readonly bundles: List<Bundle>,
  pub readonly standings: List<Standing>,
  // The number of valid papers that were cast.
  pub readonly cast: Size,
  // The value that has been lost to rounding so far.
  pub readonly lost: Thousandths,
}
  // No paper appears or disappears, and each is in a column that exists.
  claim @bundles.sum(bundle => bundle.papers) == @cast and @cast <= max_papers
  claim every bundle in @bundles {
    if bundle.column is :candidate(holder) { holder < @standings.size }
  }
  // No valid paper is ever among the rejected ones.
  claim every bundle in @bundles { bundle.column != :rejected }
  // Every vote is on a paper, or kept by a winner, or shown as lost.
  claim @bundles.sum(bundle => bundle.worth()) + @standings.sum(standing => standing.kept()) + @lost
    == @cast * one_vote

// Lays each paper in the column of its first choice, at full value.
pub fn Board.new(contest: Contest) -> Board {
  require contest.papers() <= max_papers
  claim result.cast == contest.papers() and result.lost == 0
  claim result.bundles.size == contest.ballots.size
  claim every i, bundle in result.bundles {
    bundle.ranking == contest.ballots[i].ranking
      and bundle.papers == contest.ballots[i].papers
      and bundle.value == one_vote
      and bundle.sender is none
      and is_next_choice(bundle.ranking, result.standings, bundle.column)
  }

  standings = List.filled(contest.names.size, Standing.continuing)
  bundles = contest.ballots.map(ballot => Bundle {
    ranking: ballot.ranking,
    papers: ballot.papers,
    value: one_vote,
    column: next_choice(ballot.ranking, standings),
  })

  proof sum_scaled(bundles, one_vote, bundle => bundle.papers, bundle => bundle.worth())
  Board { bundles, standings, cast: contest.papers(), lost: 0 }
}

pub fn Board.elect(edit self, candidate: Candidate) {
  require is_continuing(@standings, candidate)
  claim only_marks(old self, self, candidate, :elected)

  @standings[candidate] = :elected
}

pub fn Board.eliminate(edit self, candidate: Candidate) {
  require is_continuing(@standings, candidate)
  claim only_marks(old self, self, candidate, :eliminated)

  @standings[candidate] = :eliminated
}

// The value of the papers in a candidate's column.
pub fn Board.held_by(self, candidate: Candidate) -> Thousandths {
  claim never panics
  claim result == @bundles.sum(bundle => bundle.worth_to(candidate)) and result <= @cast * one_vote

  @bundles.sum(bundle => bundle.worth_to(candidate))
}

// The winner keeps a quota, and their papers are marked down to share what's over.
pub fn Board.settle(edit self, winner: Candidate, quota: Thousandths) {
  require @standings.get(winner) == some(:elected) and quota < @held_by(winner)
  claim never panics
  claim @standings == (old @standings).with_item_at(winner, :settled(quota)) and @cast == old @cast
  claim is_marked_down(
    old @bundles,
    @bundles,
    winner,
    old @held_by(winner) - quota,
    old @held_by(winner),
  )

  // What the winner had is kept, passed on or lost. Rounding never makes a vote, and never costs
  // more than a thousandth for each paper.
  claim quota + @bundles.sum(bundle => bundle.worth_to(winner)) + (@lost - old @lost)
    == old @held_by(winner)
  claim 0 <= @lost - old @lost <= @bundles.sum(bundle => bundle.papers_with(winner))

  total = @held_by(winner)
  surplus = total - quota
  @lost += surplus - mark_down(edit @bundles, winner, surplus, total)
  @standings[winner] = :settled(quota)
}

// The parcel that these papers are waiting to be carried in, if they are waiting.
pub fn parcel_of(bundle: Bundle, standings: [Standing]) -> Parcel? {
  claim (result is not none)
    == (bundle.column is :candidate(holder)
      and standings.get(holder) is some(:eliminated) | some(:settled(_)))
  claim if result is some(parcel) {
    bundle.is_with(parcel.from)
      and parcel.value == bundle.value
      and is_next_choice(bundle.ranking, standings, parcel.next)
  }

  :candidate(from) = bundle.column else return none
  if not (try standings.get(from)).lets_papers_go() { return none }
  Parcel { from, next: next_choice(bundle.ranking, standings), value: bundle.value }
}

pub fn Board.is_waiting(self, parcel: Parcel) -> Bool {
  @bundles.any(bundle => parcel_of(bundle, @standings) == parcel)
}

pub fn Board.has_parcels(self) -> Bool {
  claim result == any bundle in @bundles {
    bundle.column is :candidate(holder) and @standings[holder] is :eliminated | :settled(_)
  }

  @bundles.any(bundle => parcel_of(bundle, @standings) is not none)
}

// Carries one parcel to the column that a person chose, or says why it can't go there.
pub fn Board.carry(edit self, parcel: Parcel, to: Column) {
  claim succeeds == (old @is_waiting(parcel) and to == parcel.next)
  claim if fails { identical(self, old self) }
  claim only_carries(old self, self)
  claim if succeeds {
    every i, before in old @bundles {
      @bundles[i].column == if parcel_of(before, @standings) == parcel { to } else { before.column }
    }
  }

  if not @is_waiting(parcel) { fail Refusal.not_waiting }
  if to != parcel.next { fail @objection_to(to) }
  for edit bundle in @bundles {
    if parcel_of(bundle, @standings) == parcel { deliver(edit bundle, parcel) }
  }
}

// Carries every parcel that's waiting.
pub fn Board.carry_all(edit self) {
  claim only_carries(old self, self)
  claim not @has_parcels()

  for edit bundle in @bundles {
    if parcel_of(bundle, @standings) is some(parcel) { deliver(edit bundle, parcel) }
  }
}

fn deliver(edit bundle: Bundle, parcel: Parcel) {
  bundle.column = parcel.next
  bundle.sender = parcel.from
}

fn Board.objection_to(self, column: Column) -> Refusal {
  :candidate(candidate) = column else return :not_next_choice
  match @standings.get(candidate) {
    some(:elected) | some(:settled(_)) => :already_elected
    some(:eliminated) => :already_eliminated
    else => :not_next_choice
  }
}

// Nothing has changed but this one candidate's standing.
spec fn only_marks(before: Board, after: Board, candidate: Candidate, standing: Standing) -> Bool {
  after.standings == before.standings.with_item_at(candidate, standing)
    and after.bundles == before.bundles
    and after.cast == before.cast
    and after.lost == before.lost
}

// Nothing has changed but where some papers are, and each of those has made a fair move.
pub spec fn only_carries(before: Board, after: Board) -> Bool {
  after.standings == before.standings
    and after.cast == before.cast
    and after.lost == before.lost
    and after.bundles.size == before.bundles.size
    and every i, bundle in before.bundles {
      is_fair_move(bundle, after.bundles[i], before.standings)
    }
}

// Papers keep their marks and their value. They only leave someone who is out of the count, never
// go to someone who is elected or eliminated, and never skip a choice who is still in it. Their
// sender is whoever they last left.
spec fn is_fair_move(before: Bundle, after: Bundle, standings: [Standing]) -> Bool {
  after.ranking == before.ranking
    and after.papers == before.papers
    and after.value == before.value
    and if after.column != before.column {
      before.column is :candidate(from)
        and after.sender == from
        and standings[from] is :eliminated | :settled(_)
        and (if after.column is :candidate(to) { standings.get(to) == some(:continuing) })
        and is_next_choice(before.ranking, standings, after.column)
    } else {
      after.sender == before.sender
    }
}
