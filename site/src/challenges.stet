// Finds the rounds where a few challenged papers could matter. The search only proposes papers to
// challenge. What they would change is always found by counting the whole contest again.
import ./changes { Change, amended, made_into, papers_in, taken_from }
import ./contest { Candidate, Contest, papers_marked }
import ./count { Count }
import ./difference { Difference }
import ./margins { Margin, margin_of }
import ./round { Round, Step }
import ./trials { Few }
import ./votes { Thousandths, one_vote }

// Papers whose challenge changes who is eliminated when, or who is elected. `round` is the first
// round after which the recount takes another turn.
pub data Challenge {
  changes: List<Change>,
  round: Size,
  // What follows that round in the count, and what follows it in the recount.
  replaces: Step,
  instead: Step,
  seated: List<Candidate>,
  unseated: List<Candidate>,
}

pub fn Challenge.changes_seat(self) -> Bool { not @seated.is_empty() }

pub fn Challenge.size(self) -> Size { papers_in(@changes) }

// One round as a scrutineer sees it. Its challenges are the smallest that was found, and then the
// smallest that changes a seat if that's another one.
pub data Lookout {
  key round: Size,
  margin: Margin?,
  gap: Thousandths?,
  challenges: List<Challenge>,
}

pub fn Lookout.is_close(self, few: Few) -> Bool {
  not @challenges.is_empty() or (@gap is some(gap) and gap <= few * one_vote)
}

pub fn Lookout.changes_seat(self) -> Bool { @challenges.any(challenge => challenge.changes_seat()) }

// There's one for each round.
pub fn lookouts(official: Count, found: [Challenge]) -> List<Lookout> {
  claim result.size == official.rounds.size
  claim every at, lookout in result {
    lookout.round == at + 1
      and are_best_of(lookout.challenges, found.filter(challenge => challenge.round == at + 1))
  }

  List.filled_by(official.rounds.size, at => {
    round = official.rounds[at]
    margin = margin_of(round, official.quota)
    Lookout {
      round: at + 1,
      margin,
      gap: margin.map(it => it.gap(round, official.quota)),
      challenges: best_of(found.filter(challenge => challenge.round == at + 1)),
    }
  })
}

// Those that are listed. No other could be listed later, whatever else is found.
pub fn shortlist(official: Count, found: [Challenge]) -> List<Challenge> {
  lookouts(official, found).flat_map(lookout => lookout.challenges)
}

// Only what was found is listed. Whatever was found, one that's listed needs no more papers, and
// changes a seat if that does.
spec fn are_best_of(listed: [Challenge], found: [Challenge]) -> Bool {
  (every challenge in listed { found.has(challenge) }) and every challenge in found {
    any best in listed {
      best.size() <= challenge.size() and (best.changes_seat() or not challenge.changes_seat())
    }
  }
}

fn best_of(challenges: [Challenge]) -> List<Challenge> {
  claim are_best_of(result, challenges)

  smallest = challenges.min_by(it => (it.size(), not it.changes_seat())) else return []
  if smallest.changes_seat() { return [smallest] }
  for_seat =
    challenges.filter(it => it.changes_seat()).min_by(it => it.size()) else return [smallest]
  [smallest, for_seat]
}

// The whole count again. It has every paper that's valid after these changes, and the quota for
// that many.
pub fn recount_with(contest: Contest, changes: [Change]) -> Count {
  claim result.is_over() and result.seats == contest.seats
  claim result.board.standings.size == contest.names.size
  claim result.quota == (result.board.cast / (contest.seats + 1) + 1) * one_vote
  claim every ranking: List<Candidate> {
    result.board.bundles.sum(bundle => if bundle.ranking == ranking { bundle.papers } else { 0 })
      == papers_marked(contest.ballots, ranking)
        - taken_from(changes, :valid(ranking))
        + made_into(changes, :valid(ranking))
  }

  Count.complete(amended(contest, changes))
}

// Two counts differ if their winners do, or if at some turn they eliminate different people.
spec fn differ(official: Count, recount: Count) -> Bool {
  (ours, theirs) = (official.eliminated(), recount.eliminated())
  (any winner in recount.winners() { not official.winners().has(winner) })
    or any at in 0..min(ours.size, theirs.size) { ours[at] != theirs[at] }
}

// The two counts take the same steps until the challenge's round, and then those that it names.
spec fn turns_at(challenge: Challenge, official: [Round], recount: [Round]) -> Bool {
  1 <= challenge.round <= min(official.size, recount.size)
    and (every at in 0..challenge.round - 1 { official[at].next == recount[at].next })
    and challenge.replaces == official[challenge.round - 1].next
    and challenge.instead == recount[challenge.round - 1].next
    and (challenge.replaces != challenge.instead or challenge.round == official.size)
}

spec fn changes_seats_as_said(challenge: Challenge, official: Count, recount: Count) -> Bool {
  every candidate: Candidate {
    (won, wins) = (official.winners().has(candidate), recount.winners().has(candidate))
    challenge.seated.has(candidate) == (wins and not won)
      and challenge.unseated.has(candidate) == (won and not wins)
  }
}

// It's none if these changes wouldn't matter.
pub fn try_challenge(contest: Contest, official: Count, changes: [Change]) -> Challenge? {
  spec again = recount_with(contest, changes)
  claim (result is not none) == (again.board.cast > 0 and differ(official, again))
  claim if result is some(challenge) {
    challenge.changes == changes
      and turns_at(challenge, official.rounds, again.rounds)
      and changes_seats_as_said(challenge, official, again)
  }

  challenge_from(official, recount_with(contest, changes), changes)
}

// The same, given the recount with these changes.
pub fn challenge_from(official: Count, recount: Count, changes: [Change]) -> Challenge? {
  claim (result is not none) == (recount.board.cast > 0 and differ(official, recount))
  claim if result is some(challenge) {
    challenge.changes == changes
      and turns_at(challenge, official.rounds, recount.rounds)
      and changes_seats_as_said(challenge, official, recount)
  }

  if recount.board.cast == 0 { return none }
  Difference { seated, unseated, keeps_order } = Difference(official, recount)
  if seated.is_empty() and keeps_order { return none }

  var round = 1
  while round < official.rounds.size
      and official.rounds[round - 1].next == recount.rounds[round - 1].next {
    round += 1
  }

  (replaces, instead) = (official.rounds[round - 1].next, recount.rounds[round - 1].next)
  Challenge { changes, round, replaces, instead, seated, unseated }
}
