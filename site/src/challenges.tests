import ./changes { ruled_out }
import ./contest { Ballot, Paper }
import ./entry { harbour, riverside }
import ./helpers { City, Drawn, Ward, contest_of, with_rejected }
import ./kinds { Kind }
import ./plain { Plain, plain_amended, plain_count, plain_without }
import ./rulings { Ruled, objection_to }
import ./trials { all_tried_up_to, likely_trials, trials }

fn search_among(proposed: [List<Change>], contest: Contest) -> List<Lookout> {
  official = Count.complete(contest)
  lookouts(official, proposed.filter_map(changes => try_challenge(contest, official, changes)))
}

fn search(contest: Contest, few: Few, kind: Kind = :ruling_out) -> List<Lookout> {
  search_among(trials(contest, contest, kind, few), contest)
}

// The search as it is when there are too many rankings to try each one. It's tested on wards, which
// are small enough for the plain count.
fn short_search(contest: Contest, few: Few, kind: Kind = :ruling_out) -> List<Lookout> {
  search_among(likely_trials(contest, contest, kind, few), contest)
}

fn close_rounds(contest: Contest, few: Few) -> List<Size> {
  search(contest, few).filter(it => it.is_close(few)).map(it => it.round)
}

test "each round of the harbour count has the margin that its sheet shows" {
  found = search(harbour.contest(), 3)
  expect found.map(it => it.gap) == [25_000, 3124, 1000, 18_968, 1968, 1687, none]
  expect found.map(it => it.margin) == [
    :quota(0),
    :elimination(1, 4),
    :elimination(2, 1),
    :elimination(6, 2),
    :quota(6),
    :elimination(3, 5),
    none,
  ]
}

test "one paper changes the harbour's order of elimination, and two change a seat" {
  found = search(harbour.contest(), 3)
  expect found[2].challenges.map(it => (it.size(), it.changes_seat())) == [(1, false)]
  expect found[5].challenges.map(it => (it.size(), it.changes_seat())) == [(2, true)]
  expect close_rounds(harbour.contest(), 3) == [3, 5, 6]
  expect close_rounds(harbour.contest(), 1) == [3]
}

test "two papers leave the riverside's winners alone, but three don't" {
  expect not search(riverside.contest(), 2).any(it => it.changes_seat())
  expect search(riverside.contest(), 3)[7].changes_seat()
}

test "a challenge can mix papers that are marked differently" {
  contest = contest_of(3, 1, [(5, "A"), (1, "BA"), (1, "BC"), (1, "B"), (1, "BCA"), (3, "CB")])
  expect search(contest, 1)[0].challenges == []
  expect search(contest, 2)[0].challenges.map(it => it.size()) == [2]
}

test "a landslide has no close rounds" {
  expect close_rounds(contest_of(3, 1, [(90, "A"), (20, "B"), (10, "C")]), 10) == []
}

test "ruling out the only paper is no challenge" {
  expect search(contest_of(2, 1, [(1, "B")]), 1)[0].challenges == []
}

test "a recount leaves out the challenged papers, and none that only begin like them" {
  contest = contest_of(3, 1, [(3, "AB"), (2, "A"), (1, "ABC"), (4, "B"), (2, "CA")])
  recount =
    recount_with(contest, contest_of(3, 1, [(2, "A"), (1, "B"), (1, "B")]).ballots.map(ruled_out))
  expect recount.board.bundles.map(it => Ballot { ranking: it.ranking, papers: it.papers })
    == contest_of(3, 1, [(3, "AB"), (1, "ABC"), (2, "B"), (2, "CA")]).ballots
  expect recount.quota == 5000
}

// Two counts differ if their winners do, or if at some turn they eliminate different people.
fn differs(official: Plain, recount: Plain) -> Bool {
  (ours, theirs) = (official.eliminated, recount.eliminated)
  official.winners.sorted() != recount.winners.sorted()
    or List.filled_by(min(ours.size, theirs.size), at => ours[at] != theirs[at]).has(true)
}

// Both counts are the plain ones, and the papers are changed in the plain way.
fn does_what_it_says(contest: Contest, challenge: Challenge) {
  official = plain_count(contest)
  recount = plain_count(plain_amended(contest, challenge.changes) else panic("they weren't cast"))
  expect differs(official, recount)
  expect challenge.seated == recount.winners.filter(it => not official.winners.has(it))
  expect challenge.unseated == official.winners.filter(it => not recount.winners.has(it))

  at = challenge.round - 1
  expect official.steps[..at] == recount.steps[..at]
  expect (challenge.replaces, challenge.instead) == (official.steps[at], recount.steps[at])
  expect challenge.replaces != challenge.instead or challenge.instead == :declare

  shown = recount_with(contest, challenge.changes)
  expect shown.rounds.map(round => round.totals.candidates.map(it => Int(it.votes)))
    == recount.sheet
}

fn lists_only_true_challenges(found: [Lookout], contest: Contest, few: Few) {
  for lookout in found {
    for challenge in lookout.challenges {
      expect 1 <= challenge.size() <= few and challenge.round == lookout.round
      does_what_it_says(contest, challenge)
    }
  }
}

test "every listed challenge is of real papers, and does what it says" (drawn: Drawn, few: Few) {
  lists_only_true_challenges(search(drawn.contest(), few), drawn.contest(), few)
}

test "so is every challenge that's listed for a whole ward" (ward: Ward, few: Few) {
  contest = ward.contest()
  lists_only_true_challenges(short_search(contest, few), contest, few)
}

// The votes of those who are neither elected nor eliminated as a round ends, with the fewest first.
fn votes_of_hopeful(plain: Plain, at: Size) -> List<Int> {
  everyone = List.filled_by(plain.sheet[at].size, it => Candidate(it))
  hopeful = everyone.filter(who => plain.sheet[..=at].all(row => row[who] < plain.quota))
  hopeful
    .filter(who => not plain.steps[..at].has(:eliminate(who)))
    .map(who => plain.sheet[at][who])
    .sorted()
}

test "in a whole ward, every elimination has its margin, and the narrow ones are listed" (
  ward: Ward,
  few: Few,
) {
  contest = ward.contest()
  plain = plain_count(contest)
  found = short_search(contest, few)
  expect found.size == plain.steps.size
  for at, step in plain.steps {
    if step is not :eliminate(_) { continue }
    votes = votes_of_hopeful(plain, at)
    gap = votes[1] - votes[0]
    expect found[at].gap == gap
    expect found[at].is_close(few) or gap > few * 1000
  }
}

// While nobody is near a quota, each paper is a whole vote. So taking more papers than the margin
// from the next to last puts them out, unless it has changed an earlier elimination.
test "in a whole ward, papers are found for an early elimination that a few would change" (
  ward: Ward,
  few: Few,
) {
  contest = Ward { ..ward, seats: 1 + ward.seats % 2 }.contest()
  plain = plain_count(contest)
  found = short_search(contest, few)
  for at, row in plain.sheet {
    if plain.steps[at] == :declare or row.any(votes => votes >= plain.quota - few * 1000) { return }
    votes = votes_of_hopeful(plain, at)
    needed = (votes[1] - votes[0]) / 1000 + 1
    if needed > few or votes[0] == 0 { continue }
    expect found[..=at].any(lookout => lookout.challenges.any(it => it.size() <= needed))
  }
}

// The rounds after which the count takes another turn without some one paper.
fn turned_by_one_paper(contest: Contest) -> List<Size> {
  official = plain_count(contest)
  contest.ballots.filter_map(ballot => {
    recount = plain_count(plain_without(contest, [Ballot { ..ballot, papers: 1 }]))
    if not differs(official, recount) { return none }
    var round = 1
    while round < official.steps.size and official.steps[round - 1] == recount.steps[round - 1] {
      round += 1
    }

    Size(round)
  })
}

fn ward_numbered(seed: u16) -> Contest {
  Ward { seed, candidates: 6 + seed % 5, seats: 1 + seed % 4, rankings: 101 + seed % 100 }.contest()
}

// These wards were found by trying every paper of 3,000. Each has a round with a wide margin that
// dozens of its papers would turn, because a total is on the quota or just short of it.
test "in a whole ward, a round is listed if it's the quota that's close" {
  seed = each(222, 254, 535, 673, 1109, 1330, 1474, 2083, 2861)
  contest = ward_numbered(u16(seed))
  turned = turned_by_one_paper(contest)
  found = short_search(contest, 1)
  expect not turned.is_empty() and turned.all(round => found[round - 1].is_close(1))
  lists_only_true_challenges(found, contest, 1)
}

fn one_paper_changes_seat(contest: Contest) -> Bool {
  winners = plain_count(contest).winners.sorted()
  contest.ballots.any(ballot => {
    plain_count(plain_without(contest, [Ballot { ..ballot, papers: 1 }])).winners.sorted()
      != winners
  })
}

test "in a whole ward, a seat is at stake even if only an unlikely paper decides it" {
  contest = ward_numbered(u16(each(138, 162, 279, 293, 303, 517, 734, 742)))
  expect one_paper_changes_seat(contest)
  expect search(contest, 1).any(it => it.changes_seat())
}

test "in a whole ward, every round and seat that one paper would turn has a challenge" (seed: u16) {
  contest = ward_numbered(seed)
  found = search(contest, 1)
  expect found.any(it => it.changes_seat()) == one_paper_changes_seat(contest)
  expect Set.of(found.filter(it => not it.challenges.is_empty()).map(it => it.round))
    == Set.of(turned_by_one_paper(contest).sorted())
}

test "in a city, a seat that a few papers decide is listed, however wide its margin" (
  city: City,
  few: Few,
) {
  contest = city.contest()
  expect contest.ballots.size > all_tried_up_to
  official = Count.complete(contest)
  listed = search(contest, few).flat_map(it => it.challenges).filter(it => it.changes_seat())
  for ballot in contest.ballots[..3] {
    for papers in 1..=few {
      recount = recount_with(contest, [ruled_out(Ballot { ..ballot, papers })])
      if recount.winners().sorted() != official.winners().sorted() {
        expect listed.any(challenge => challenge.size() <= papers)
      }
    }
  }
}

test "no single paper that matters is missed" (drawn: Drawn) {
  contest = drawn.contest()
  official = plain_count(contest)
  matters = contest.papers() > 1
    and contest.ballots.any(ballot => differs(official, plain_count(plain_without(contest, [
      Ballot { ..ballot, papers: 1 },
    ]))))
  expect search(contest, 1).any(it => not it.challenges.is_empty()) == matters
}

test "a margin of exactly a few votes is close, even with no challenge" {
  lookout = Lookout { round: 1, margin: :quota(0), gap: 3000, challenges: [] }
  expect lookout.is_close(3) and not lookout.is_close(2)
}

fn made_up(papers: Int, seated: List<Candidate>) -> Challenge {
  Challenge {
    changes: [ruled_out(Ballot { ranking: [0], papers })],
    round: 1,
    replaces: :eliminate(1),
    instead: :eliminate(0),
    seated,
    unseated: seated.map(_ => 0),
  }
}

test "a larger challenge is listed too only if it changes a seat" {
  expect best_of([made_up(4, [1]), made_up(2, []), made_up(1, []), made_up(3, [1])])
    == [made_up(1, []), made_up(3, [1])]
  expect best_of([made_up(2, []), made_up(2, [1])]) == [made_up(2, [1])]
}

test "keeping only the best so far ends in the same list as keeping all" (drawn: Drawn, few: Few) {
  contest = drawn.contest()
  official = Count.complete(contest)
  var best = List<Challenge>()
  for changes in trials(contest, contest, :ruling_out, few) {
    challenge = try_challenge(contest, official, changes) else continue
    best = shortlist(official, best + [challenge])
  }

  expect lookouts(official, best) == search(contest, few)
}

// Each single paper that could be swapped or admitted, worked out apart from `Kind.options_in`.
fn single_changes(contest: Contest, kind: Kind) -> List<Change> {
  var singles = List<Change>()
  if kind == :rereading {
    for ballot in contest.ballots {
      [first, second, ..] = ballot.ranking else continue
      ranking = [second, first].list() + ballot.ranking[2..].list()
      singles.push(Change { papers: 1, from: :valid(ballot.ranking), to: :valid(ranking) })
    }
  } else {
    for marks, _ in contest.rejected {
      // Only the last number is ever skipped in these contests.
      ranking = marks.filter(it => it.number <= marks.size).map(it => it.candidate)
      if ranking != [] {
        singles.push(Change { papers: 1, from: :rejected(marks), to: :valid(ranking) })
      }
    }
  }

  singles
}

test "rereadings and admissions are of their kind and true, and no single one is missed" (
  drawn: Drawn,
  few: Few,
) {
  (contest, kind) = (with_rejected(drawn.contest()), each(Kind.rereading, :admitting))
  found = search(contest, few, kind: kind)
  lists_only_true_challenges(found, contest, few)
  (listed, singles) = (found.flat_map(it => it.challenges), single_changes(contest, kind))
  expect listed.flat_map(it => it.changes).all(it => singles.has(Change { ..it, papers: 1 }))
  official = plain_count(contest)
  recounts = singles.filter_map(it => plain_amended(contest, [it])).map(plain_count)
  expect listed.any(it => it.size() == 1) == recounts.any(it => differs(official, it))
}

test "whatever is found can be upheld, however many rulings there are already" (
  drawn: Drawn,
  kinds: [Kind; 4],
  few: Few,
) {
  cast = with_rejected(drawn.contest())
  if cast.ballots.is_empty() { return }
  var ruled = Ruled(cast, [])
  for kind in kinds {
    official = Count.complete(ruled.contest)
    found = trials(ruled.contest, ruled.free, kind, few)
      .filter(it => try_challenge(ruled.contest, official, it) is not none)
    expect found.all(changes => objection_to(cast, ruled.rulings + [changes]) is none)
    if found.first() is some(changes) { ruled = Ruled(cast, ruled.rulings + [changes]) }
  }
}

test "the shorter search mixes the papers that close a later margin fastest" {
  // D goes out, and then C on 8 with B on 11. Swapping BC or BCD closes that gap by 2, but a
  // swapped BDC comes back to B.
  contest =
    contest_of(4, 1, [(15, "A"), (8, "BA"), (1, "BDC"), (1, "BC"), (1, "BCD"), (7, "C"), (1, "DC")])
  expect short_search(contest, 3, kind: :rereading)[1].challenges
      .map(it => it.changes.map(change => change.to))
    == [[Paper.valid([2, 1]), :valid([2, 1, 3])]]

  // Without these, C is on 7 with B on 9, and only a mix of them would pass B.
  doubtful = contest_of(4, 1, [(1, "A"), (2, "CA"), (2, "DC")]).ballots
  cast = Contest {
    ..contest,
    ballots: contest_of(4, 1, [(15, "A"), (9, "B"), (7, "C")]).ballots + doubtful,
  }

  found = short_search(amended(cast, doubtful.map(ruled_out)), 3, kind: :admitting)
  expect found[1].challenges.map(it => (it.size(), it.instead)) == [(3, Step.eliminate(1))]
}
