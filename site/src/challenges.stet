// Finds the rounds where a few challenged papers could matter. The search only proposes papers to
// rule out. What they would change is always found by counting the whole contest again without
// them.
import ./contest { Ballot, Candidate, Contest, papers_marked }
import ./count { Count }
import ./margins { Margin, margin_of }
import ./round { Step }
import ./trials { Few }
import ./votes { Thousandths, one_vote }

// Papers whose loss changes who is eliminated when, or who is elected. `round` is the first round
// after which the recount takes another turn.
pub data Challenge {
  papers: List<Ballot>,
  round: Size,
  // What follows that round in the count, and what follows it in the recount.
  replaces: Step,
  instead: Step,
  seated: List<Candidate>,
  unseated: List<Candidate>,
}

pub fn Challenge.changes_seat(self) -> Bool { not @seated.is_empty() }

pub fn Challenge.size(self) -> Size { @papers.sum(ballot => ballot.papers) }

// One round as a scrutineer sees it. Its challenges are the smallest that was found, and then the
// smallest that changes a seat if that's another one.
pub data Lookout {
  key round: Size,
  margin: Margin?,
  gap: Thousandths?,
  challenges: List<Challenge>,
}

pub fn Lookout.is_close(self, few: Few) -> Bool {
  not @challenges.is_empty() or (@gap is some(gap) and gap <= few * one_vote)
}

pub fn Lookout.changes_seat(self) -> Bool { @challenges.any(challenge => challenge.changes_seat()) }

// There's one for each round.
pub fn lookouts(official: Count, found: [Challenge]) -> List<Lookout> {
  List.filled_by(official.rounds.size, at => {
    round = official.rounds[at]
    margin = margin_of(round, official.quota)
    Lookout {
      round: at + 1,
      margin,
      gap: margin.map(it => it.gap(round, official.quota)),
      challenges: best_of(found.filter(challenge => challenge.round == at + 1)),
    }
  })
}

fn best_of(challenges: [Challenge]) -> List<Challenge> {
  smallest = challenges.min_by(it => (it.size(), not it.changes_seat())) else return []
  if smallest.changes_seat() { return [smallest] }
  for_seat =
    challenges.filter(it => it.changes_seat()).min_by(it => it.size()) else return [smallest]
  [smallest, for_seat]
}

// The whole count again. It has every paper that was cast apart from those that are ruled out, and
// the quota for that many.
pub fn recount_without(contest: Contest, struck: [Ballot]) -> Count {
  claim result.is_over() and result.seats == contest.seats
  claim result.board.standings.size == contest.names.size
  claim result.quota == (result.board.cast / (contest.seats + 1) + 1) * one_vote
  claim every ranking: List<Candidate> {
    result.board.bundles.sum(bundle => if bundle.ranking == ranking { bundle.papers } else { 0 })
      == papers_marked(contest.ballots, ranking) - papers_marked(struck, ranking)
  }

  Count.complete(contest.without(struck))
}

// It's none if ruling these papers out wouldn't matter.
pub fn try_challenge(contest: Contest, official: Count, papers: [Ballot]) -> Challenge? {
  recount = recount_without(contest, papers)
  if recount.board.cast == 0 { return none }
  seated = recount.winners().filter(it => not official.winners().has(it))
  unseated = official.winners().filter(it => not recount.winners().has(it))

  // A count that just stops sooner or later has eliminated the same people in the same order.
  (before, after) = (official.eliminated(), recount.eliminated())
  if seated.is_empty() and (before.starts_with(after) or after.starts_with(before)) { return none }

  var round = 1
  while round < official.rounds.size
      and official.rounds[round - 1].next == recount.rounds[round - 1].next {
    round += 1
  }

  (replaces, instead) = (official.rounds[round - 1].next, recount.rounds[round - 1].next)
  Challenge { papers, round, replaces, instead, seated, unseated }
}
