// Challenges that have been upheld. The papers are always worked out again from those that were
// cast and the whole list of rulings, so nothing is left of one that's withdrawn.
import ./changes { Change, amended, is_amended, taken_from, valid_gained }
import ./contest { Candidate, Contest, Paper }
import ./count { Count, is_count_of }
import ./preferences { numbered }

// One from the search may cover papers that are marked differently.
pub type Ruling = List<Change>

pub type Objection = not_a_ranking | same_ranking | too_few(free: Size) | no_valid_paper

pub type Ruled {
  pub readonly rulings: List<Ruling>,
  // The papers as they've been ruled, and just those that have no ruling.
  pub readonly contest: Contest,
  pub readonly free: Contest,
}

// One or more of the candidates, with none twice.
spec fn is_ranking(ranking: [Candidate], candidates: Size) -> Bool {
  ranking.size > 0 and every at, choice in ranking {
    choice < candidates and every earlier in 0..at { ranking[earlier] != choice }
  }
}

// Papers are given another ranking, or else valid ones are rejected as they're marked.
spec fn is_allowed(change: Change, candidates: Size) -> Bool {
  match change.to {
    :valid(ranking) => is_ranking(ranking, candidates) and change.from != change.to
    :rejected(marks) => change.from is :valid(ranking) and marks == numbered(ranking)
  }
}

// No paper needs two rulings.
spec fn has_enough(cast: Contest, changes: [Change]) -> Bool {
  every paper: Paper { taken_from(changes, paper) <= cast.alike(paper) }
}

spec fn is_rest_of(cast: Contest, free: Contest, changes: [Change]) -> Bool {
  every paper: Paper {
    free.alike(paper) == cast.alike(paper) - taken_from(changes, paper)
  }
}

pub fn Ruled.new(cast: Contest, rulings: List<Ruling>) -> Ruled {
  spec asked = rulings.flat_map(ruling => ruling)
  claim succeeds
    == ((every change in asked { is_allowed(change, cast.names.size) })
      and has_enough(cast, asked)
      and cast.valid_papers() + valid_gained(asked) > 0)
  claim if succeeds {
    result.rulings == rulings
      and is_amended(cast, result.contest, asked)
      and is_rest_of(cast, result.free, asked)
  }

  claim if succeeds { result.contest.ballots.size > 0 }
  claim if succeeds and rulings.is_empty() { identical(result.contest, cast) }

  all = rulings.flat_map(ruling => ruling)
  for change in all { check_allowed(change, cast.names.size) }
  free = free_of(cast, all)
  contest = amended(cast, all)
  if contest.ballots.is_empty() { fail Objection.no_valid_paper }
  Ruled { rulings, contest, free }
}

pub fn objection_to(cast: Contest, rulings: List<Ruling>) -> Objection? {
  _ = Ruled(cast, rulings) catch objection { return objection }
  none
}

pub fn withdrawn(take rulings: List<Ruling>, at: Size) -> List<Ruling> {
  require at < rulings.size
  claim result == (old rulings)[..at] + (old rulings)[at + 1..]

  _ = rulings.remove(at)
  rulings
}

fn check_allowed(change: Change, candidates: Size) {
  claim succeeds == is_allowed(change, candidates)

  is_well_marked = match change.to {
    :valid(ranking) =>
      not ranking.is_empty() and ranking.all(it => it < candidates) and not has_repeat(ranking)
    :rejected(marks) => change.from is :valid(ranking) and marks == numbered(ranking)
  }

  if not is_well_marked { fail Objection.not_a_ranking }
  if change.from == change.to { fail Objection.same_ranking }
}

fn has_repeat(ranking: [Candidate]) -> Bool {
  for at, choice in ranking {
    if ranking[..at].has(choice) { return true }
  }

  false
}

fn free_of(cast: Contest, changes: [Change]) -> Contest {
  claim succeeds == has_enough(cast, changes)
  claim if succeeds { is_rest_of(cast, result, changes) }

  var free = cast
  for change in changes {
    left = free.number_of(change.from)
    if change.papers > left { fail Objection.too_few(left) }
    free.remove(change.from, change.papers)
  }

  free
}

// Under any rulings, each paper that was cast is in one column of each round, counting Rejected,
// and the votes add up to the valid papers.
pub proof fn every_paper_is_counted(
  cast: Contest,
  asked: [Change],
  contest: Contest,
  counted: Count,
) {
  require is_amended(cast, contest, asked) and is_count_of(counted, contest)
  claim every round in counted.rounds {
    totals = round.totals
    totals.candidates.sum(it => it.papers)
          + totals.exhausted.papers
          + contest.rejected.values().sum(it => it)
        == cast.all_papers()
      and totals.candidates.sum(it => it.votes) + totals.exhausted.votes + totals.lost
        == contest.valid_papers() * 1000
  }

  prove counted.board.bundles.map(it => it.papers) == contest.ballots.map(it => it.papers)
}

// A recount amends the papers on the table, where upholding starts again from those that were cast.
// Both end with the same papers.
pub proof fn upholding_matches_recount(
  cast: Contest,
  earlier: [Change],
  on_table: Contest,
  ruling: [Change],
  recounted: Contest,
) {
  require is_amended(cast, on_table, earlier) and is_amended(on_table, recounted, ruling)
  claim is_amended(cast, recounted, earlier + ruling)
}
