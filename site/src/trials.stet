// Proposes sets of papers to challenge. They needn't matter, since challenges.stet tries each one.
import ./changes { Change }
import ./contest { Candidate, Contest, Paper }
import ./count { Count }
import ./kinds { Kind }
import ./margins { margin_of }
import ./papers { Bundle, Standing }
import ./preferences { up_to_break }
import ./votes { Thousandths, one_vote }

// The most papers that a scrutineer would challenge.
pub type Few = Int where 1 <= it <= max_few
pub const max_few = 10

// Up to this many different rankings, every one of them is tried. The time that takes grows with
// their square, and is some seconds here.
pub const all_tried_up_to = 2000

spec fn are_within(trials: [List<Change>], few: Few) -> Bool {
  every changes in trials { changes.sum(change => change.papers) <= few }
}

// Each ranking is tried with one of its papers, with two, and so on up to a few.
spec fn try_each(trials: [List<Change>], options: [Change], few: Few) -> Bool {
  every option in options {
    every papers in 1..=min(few, option.papers) { trials.has([Change { ..option, papers }]) }
  }
}

// `free` has those of the contest's papers that have no ruling. No others are tried.
pub fn trials(contest: Contest, free: Contest, kind: Kind, few: Few) -> List<List<Change>> {
  claim are_within(result, few)

  // Challenges are shown as they're found, so the likeliest papers go first.
  claim result.starts_with(likely_trials(contest, free, kind, few))

  // In a contest the size of a council ward, no paper that suits the kind goes untried. The 2000 is
  // README.md's promise. It's written out, so that lowering `all_tried_up_to` breaks this claim.
  claim if different_rankings(free) <= 2000 { try_each(result, kind.options_in(free), few) }

  likely = likely_trials(contest, free, kind, few)
  if different_rankings(free) > all_tried_up_to { return likely }
  without_repeats(likely + trials_of_one_ranking(kind.options_in(free), few))
}

// A ranking that's on both valid and rejected papers counts once.
pub fn different_rankings(contest: Contest) -> Size {
  claim result <= contest.ballots.size + contest.rejected.size

  valid = Set.of(contest.ballots.map(ballot => ballot.ranking))
  contest.ballots.size + contest.rejected.count((marks, _) => {
    ranking = up_to_break(marks)
    ranking.size < marks.size or not valid.has(ranking)
  })
}

// These are tried in a contest of any size.
pub fn likely_trials(contest: Contest, free: Contest, kind: Kind, few: Few) -> List<List<Change>> {
  claim are_within(result, few)

  options = kind.options_in(free)
  without_repeats(
    trials_at_margins(contest, options, kind, few)
      + trials_of_first_choices(contest, options, kind, few)
  )
}

spec fn are_distinct(trials: [List<Change>]) -> Bool {
  every later in 0..trials.size {
    every earlier in 0..later { trials[earlier] != trials[later] }
  }
}

fn without_repeats(trials: [List<Change>]) -> List<List<Change>> {
  claim every changes: List<Change> { result.has(changes) == trials.has(changes) }
  claim are_distinct(result)
  claim every size in 0..=trials.size {
    if are_distinct(trials[..size]) { result.starts_with(trials[..size]) }
  }

  var seen = Set<List<Change>>(), distinct = List<List<Change>>()
  for changes in trials {
    if seen.add(changes) { distinct.push(changes) }
  }

  distinct
}

// Narrows the lead of each candidate who is just above a round's margin.
fn trials_at_margins(
  contest: Contest,
  options: [Change],
  kind: Kind,
  few: Few,
) -> List<List<Change>> {
  claim are_within(result, few)

  var trials = List<List<Change>>(), count = Count(contest)
  loop {
    behind = margin_of(count.latest(), count.quota)?.trailer()
    for suspect in suspects(count, few) {
      best = likeliest(options, kind, count, suspect, behind)
      for size in 1..=few { trials.push(first_papers(best, size)) }
    }

    if count.is_over() { return trials }
    count.finish_round()
  }
}

fn suspects(count: Count, few: Few) -> List<Candidate> {
  round = count.latest()
  margin = margin_of(round, count.quota) else return []
  reach = margin.floor(round, count.quota) + swing(few)
  above = if margin is :elimination(_, behind) {
    round.continuing().filter(it => it != behind)
  } else {
    [margin.leader()].list()
  }

  above.filter(candidate => round.totals.votes(candidate) <= reach)
}

// A paper can close a gap by more than its value, since it also lowers the quota.
fn swing(few: Few) -> Thousandths { 2 * few * one_vote }

// The most valuable come first, and then the latest to arrive, which did the least in earlier
// rounds.
fn weightiest_papers(count: Count, candidate: Candidate) -> List<Bundle> {
  held = count.board.bundles.filter(bundle => bundle.is_with(candidate))
  held.sorted_by(bundle => (-bundle.value, -count.round_of_arrival(bundle.sender)))
}

// The options that take from `ahead` or give to `behind`, with those that do most first.
fn likeliest(
  options: [Change],
  kind: Kind,
  count: Count,
  ahead: Candidate?,
  behind: Candidate?,
) -> List<Change> {
  if kind == :ruling_out {
    return options_among(weightiest_papers(count, ahead else return []), options)
  }

  standings = count.board.standings
  options
    .filter(option => pull(option, standings, ahead, behind) > 0)
    .sorted_by(option => -pull(option, standings, ahead, behind))
}

// A bundle may hold papers with a ruling too, which its option leaves out.
fn options_among(bundles: [Bundle], options: [Change]) -> List<Change> {
  var found = List<Change>()
  for bundle in bundles {
    if found.size == max_few { break }
    paper = Paper.valid(bundle.ranking)
    option = options.first_where(it => it.from == paper) else continue
    found.push(Change { ..option, papers: min(option.papers, bundle.papers) })
  }

  found
}

// Roughly how much of the gap between two candidates one such paper would close.
fn pull(option: Change, standings: [Standing], ahead: Candidate?, behind: Candidate?) -> Int {
  gained = weight_with(behind, option.to, standings) - weight_with(behind, option.from, standings)
  gained + weight_with(ahead, option.from, standings) - weight_with(ahead, option.to, standings)
}

// It's 2 if the paper would lie with this candidate at full value, and 1 if by way of a surplus.
fn weight_with(candidate: Candidate?, paper: Paper, standings: [Standing]) -> Int {
  :valid(ranking) = paper else return 0
  at = ranking.find_where(choice => not standings[choice].lets_papers_go()) else return 0
  if candidate != ranking[at] { return 0 }
  if ranking[..at].any(choice => standings[choice].has_seat()) { 1 } else { 2 }
}

fn first_papers(options: [Change], size: Size) -> List<Change> {
  claim result.sum(change => change.papers) <= size

  var chosen = List<Change>(), wanted = size
  for option in options {
    if wanted == 0 { break }
    papers = min(wanted, option.papers)
    chosen.push(Change { ..option, papers })
    wanted -= papers
  }

  chosen
}

// Any paper can matter through the quota or a surplus, wherever it lies.
fn trials_of_one_ranking(options: [Change], few: Few) -> List<List<Change>> {
  claim are_within(result, few) and try_each(result, options, few)

  var trials = List<List<Change>>()
  for option in options {
    for papers in 1..=min(few, option.papers) { trials.push([Change { ..option, papers }]) }
  }

  trials
}

// A paper of any candidate's can turn a round whose margin is wide. It can lower the quota to a
// total that's just short of it. Or it can tip a surplus's rounded value by a thousandth, which
// moves a vote for each thousand of the winner's papers.
fn trials_of_first_choices(
  contest: Contest,
  options: [Change],
  kind: Kind,
  few: Few,
) -> List<List<Change>> {
  claim are_within(result, few)

  var trials = List<List<Change>>()
  first_count = Count(contest)
  for candidate in 0..contest.names.size {
    losses = likeliest(options, kind, first_count, candidate, none)
    gains = likeliest(options, kind, first_count, none, candidate)
    for size in 1..=few {
      trials.push(first_papers(losses, size))
      trials.push(first_papers(gains, size))
    }
  }

  trials
}
