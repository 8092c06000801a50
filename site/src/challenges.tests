import ./entry { harbour, riverside }
import ./helpers { Drawn, contest_of }
import ./plain { Plain, plain_count, plain_without }
import ./trials { trials }

fn search(contest: Contest, few: Few) -> List<Lookout> {
  official = Count.complete(contest)
  lookouts(
    official,
    trials(contest, few).filter_map(papers => try_challenge(contest, official, papers)),
  )
}

fn close_rounds(contest: Contest, few: Few) -> List<Size> {
  search(contest, few).filter(it => it.is_close(few)).map(it => it.round)
}

test "each round of the harbour count has the margin that its sheet shows" {
  found = search(harbour.contest(), 3)
  expect found.map(it => it.gap) == [25_000, 3124, 1000, 18_968, 1968, 1687, none]
  expect found.map(it => it.margin) == [
    :quota(0),
    :elimination(1, 4),
    :elimination(2, 1),
    :elimination(6, 2),
    :quota(6),
    :elimination(3, 5),
    none,
  ]
}

test "one paper changes the harbour's order of elimination, and two change a seat" {
  found = search(harbour.contest(), 3)
  expect found[2].challenges.map(it => (it.size(), it.changes_seat())) == [(1, false)]
  expect found[5].challenges.map(it => (it.size(), it.changes_seat())) == [(2, true)]
  expect close_rounds(harbour.contest(), 3) == [3, 5, 6]
  expect close_rounds(harbour.contest(), 1) == [3]
}

test "two papers leave the riverside's winners alone, but three don't" {
  expect not search(riverside.contest(), 2).any(it => it.changes_seat())
  expect search(riverside.contest(), 3)[7].changes_seat()
}

test "a challenge can mix papers that are marked differently" {
  contest = contest_of(3, 1, [(5, "A"), (1, "BA"), (1, "BC"), (1, "B"), (1, "BCA"), (3, "CB")])
  expect search(contest, 1)[0].challenges == []
  expect search(contest, 2)[0].challenges.map(it => it.size()) == [2]
}

test "a landslide has no close rounds" {
  expect close_rounds(contest_of(3, 1, [(90, "A"), (20, "B"), (10, "C")]), 10) == []
}

test "ruling out the only paper is no challenge" {
  expect search(contest_of(2, 1, [(1, "B")]), 1)[0].challenges == []
}

test "a recount leaves out the challenged papers, and none that only begin like them" {
  contest = contest_of(3, 1, [(3, "AB"), (2, "A"), (1, "ABC"), (4, "B"), (2, "CA")])
  recount = recount_without(contest, contest_of(3, 1, [(2, "A"), (1, "B"), (1, "B")]).ballots)
  expect recount.board.bundles.map(it => Ballot { ranking: it.ranking, papers: it.papers })
    == contest_of(3, 1, [(3, "AB"), (1, "ABC"), (2, "B"), (2, "CA")]).ballots
  expect recount.quota == 5000
}

// Two counts differ if their winners do, or if at some turn they eliminate different people.
fn differs(official: Plain, recount: Plain) -> Bool {
  (ours, theirs) = (official.eliminated, recount.eliminated)
  official.winners.sorted() != recount.winners.sorted()
    or List.filled_by(min(ours.size, theirs.size), at => ours[at] != theirs[at]).has(true)
}

// Both counts are the plain ones, and the papers are left out in the plain way.
fn does_what_it_says(contest: Contest, challenge: Challenge) {
  official = plain_count(contest)
  recount = plain_count(plain_without(contest, challenge.papers))
  expect differs(official, recount)
  expect challenge.seated == recount.winners.filter(it => not official.winners.has(it))
  expect challenge.unseated == official.winners.filter(it => not recount.winners.has(it))

  at = challenge.round - 1
  expect official.steps[..at] == recount.steps[..at]
  expect (challenge.replaces, challenge.instead) == (official.steps[at], recount.steps[at])
  expect challenge.replaces != challenge.instead or challenge.instead == :declare

  shown = recount_without(contest, challenge.papers)
  expect shown.rounds.map(round => round.totals.candidates.map(it => Int(it.votes)))
    == recount.sheet
}

test "every listed challenge is of real papers, and does what it says" (drawn: Drawn, few: Few) {
  contest = drawn.contest()
  for lookout in search(contest, few) {
    for challenge in lookout.challenges {
      expect 1 <= challenge.size() <= few and challenge.round == lookout.round
      does_what_it_says(contest, challenge)
    }
  }
}

test "no single paper that matters is missed" (drawn: Drawn) {
  contest = drawn.contest()
  official = plain_count(contest)
  matters = contest.papers() > 1
    and contest.ballots.any(ballot => differs(official, plain_count(plain_without(contest, [
      Ballot { ..ballot, papers: 1 },
    ]))))
  expect search(contest, 1).any(it => not it.challenges.is_empty()) == matters
}

test "a margin of exactly a few votes is close, even with no challenge" {
  lookout = Lookout { round: 1, margin: :quota(0), gap: 3000, challenges: [] }
  expect lookout.is_close(3) and not lookout.is_close(2)
}

fn made_up(papers: Int, seated: List<Candidate>) -> Challenge {
  Challenge {
    papers: [Ballot { ranking: [0], papers }],
    round: 1,
    replaces: :eliminate(1),
    instead: :eliminate(0),
    seated,
    unseated: seated.map(_ => 0),
  }
}

test "a larger challenge is listed too only if it changes a seat" {
  expect best_of([made_up(4, [1]), made_up(2, []), made_up(1, []), made_up(3, [1])])
    == [made_up(1, []), made_up(3, [1])]
  expect best_of([made_up(2, []), made_up(2, [1])]) == [made_up(2, [1])]
}
