// Proposes sets of papers to challenge. They needn't matter, since challenges.stet tries each one.
import ./changes { Change, ruled_out }
import ./contest { Ballot, Candidate, Contest }
import ./count { Count }
import ./margins { margin_of }
import ./papers { Bundle }
import ./votes { Thousandths, one_vote }

// The most papers that a scrutineer hopes to have ruled out.
pub type Few = Int where 1 <= it <= max_few
pub const max_few = 10

// Up to this many different rankings, every one of them is tried. The time that takes grows with
// their square, and is some seconds here.
pub const all_tried_up_to = 2000

spec fn are_within(trials: [List<Change>], few: Few) -> Bool {
  every papers in trials { papers.sum(change => change.papers) <= few }
}

// Each ranking is tried with one of its papers, with two, and so on up to a few.
spec fn try_each(trials: [List<Change>], ballots: [Ballot], few: Few) -> Bool {
  every ballot in ballots {
    every papers in 1..=min(few, ballot.papers) {
      trials.has([ruled_out(Ballot { ..ballot, papers })])
    }
  }
}

// `free` has those of the contest's papers that have no ruling. No others are tried.
pub fn trials(contest: Contest, free: Contest, few: Few) -> List<List<Change>> {
  claim are_within(result, few)

  // Challenges are shown as they're found, so the likeliest papers go first.
  claim result.starts_with(likely_trials(contest, free, few))

  // In a contest the size of a council ward, no paper goes untried.
  claim if free.ballots.size <= 2000 { try_each(result, free.ballots, few) }

  if free.ballots.size > all_tried_up_to { return likely_trials(contest, free, few) }
  without_repeats(likely_trials(contest, free, few) + trials_of_one_ranking(free, few))
}

// These are tried in a contest of any size.
pub fn likely_trials(contest: Contest, free: Contest, few: Few) -> List<List<Change>> {
  claim are_within(result, few)

  without_repeats(
    trials_at_margins(contest, free, few) + trials_of_first_choices(contest, free, few)
  )
}

spec fn are_distinct(trials: [List<Change>]) -> Bool {
  every later in 0..trials.size {
    every earlier in 0..later { trials[earlier] != trials[later] }
  }
}

fn without_repeats(trials: [List<Change>]) -> List<List<Change>> {
  claim every papers: List<Change> { result.has(papers) == trials.has(papers) }
  claim are_distinct(result)
  claim every size in 0..=trials.size {
    if are_distinct(trials[..size]) { result.starts_with(trials[..size]) }
  }

  var seen = Set<List<Change>>(), distinct = List<List<Change>>()
  for papers in trials {
    if seen.add(papers) { distinct.push(papers) }
  }

  distinct
}

// Takes papers from each candidate who is just above a round's margin.
fn trials_at_margins(contest: Contest, free: Contest, few: Few) -> List<List<Change>> {
  claim are_within(result, few)

  var trials = List<List<Change>>(), count = Count(contest)
  loop {
    for suspect in suspects(count, few) {
      held = free_among(weightiest_papers(count, suspect), free, few)
      for size in 1..=few { trials.push(first_papers(held, size)) }
    }

    if count.is_over() { return trials }
    count.finish_round()
  }
}

fn suspects(count: Count, few: Few) -> List<Candidate> {
  round = count.latest()
  margin = margin_of(round, count.quota) else return []
  reach = margin.floor(round, count.quota) + swing(few)
  above = if margin is :elimination(_, behind) {
    round.continuing().filter(it => it != behind)
  } else {
    [margin.leader()].list()
  }

  above.filter(candidate => round.totals.votes(candidate) <= reach)
}

// A paper can close a gap by more than its value, since it also lowers the quota.
fn swing(few: Few) -> Thousandths { 2 * few * one_vote }

// The most valuable come first, and then the latest to arrive, which did the least in earlier
// rounds.
fn weightiest_papers(count: Count, candidate: Candidate) -> List<Bundle> {
  held = count.board.bundles.filter(bundle => bundle.is_with(candidate))
  held.sorted_by(bundle => (-bundle.value, -count.round_of_arrival(bundle.sender)))
}

// Papers with a ruling lie in the same bundle as the others that are marked alike.
fn free_among(bundles: [Bundle], free: Contest, few: Few) -> List<Change> {
  var found = List<Change>()
  for bundle in bundles {
    if found.size == few { break }
    papers = min(bundle.papers, free.number_of(:valid(bundle.ranking)))
    if papers > 0 {
      found.push(ruled_out(Ballot { ranking: bundle.ranking, papers }))
    }
  }

  found
}

fn first_papers(options: [Change], size: Size) -> List<Change> {
  claim result.sum(change => change.papers) <= size

  var chosen = List<Change>(), wanted = size
  for option in options {
    if wanted == 0 { break }
    papers = min(wanted, option.papers)
    chosen.push(Change { ..option, papers })
    wanted -= papers
  }

  chosen
}

// Any paper can matter through the quota or a surplus, wherever it lies.
fn trials_of_one_ranking(free: Contest, few: Few) -> List<List<Change>> {
  claim are_within(result, few) and try_each(result, free.ballots, few)

  var trials = List<List<Change>>()
  for ballot in free.ballots {
    option = ruled_out(ballot)
    for papers in 1..=min(few, ballot.papers) { trials.push([Change { ..option, papers }]) }
  }

  trials
}

// A paper of any candidate's can turn a round whose margin is wide. It can lower the quota to a
// total that's just short of it. Or it can tip a surplus's rounded value by a thousandth, which
// moves a vote for each thousand of the winner's papers.
fn trials_of_first_choices(contest: Contest, free: Contest, few: Few) -> List<List<Change>> {
  claim are_within(result, few)

  var trials = List<List<Change>>()
  first_count = Count(contest)
  for candidate in 0..contest.names.size {
    held = free_among(weightiest_papers(first_count, candidate), free, few)
    for size in 1..=few { trials.push(first_papers(held, size)) }
  }

  trials
}
