import sim
import ./board { parcel_of }
import ./helpers { Drawn, contest_of }

fn votes_in(round: Round) -> List<Int> { round.totals.candidates.map(tally => Int(tally.votes)) }

fn steps(count: Count) -> List<Step> { count.rounds.map(round => round.next) }

test "a count worked by hand" {
  // There are 20 papers for 2 seats, so the quota is 7.
  count = Count.complete(contest_of(4, 2, [(6, "AC"), (3, "AD"), (5, "B"), (4, "CB"), (2, "DC")]))
  expect count.quota == 7000
  expect steps(count) == [:share(0), :eliminate(3), :declare]
  expect votes_in(count.rounds[0]) == [9000, 5000, 4000, 2000]

  // A's 9 papers share 2 votes, at 0.222 each.
  expect votes_in(count.rounds[1]) == [7000, 5000, 5332, 2666]
  expect count.rounds[1].totals.lost == 2
  expect votes_in(count.rounds[2]) == [7000, 5000, 7332, 0]
  expect count.rounds[2].totals.exhausted.votes == 666
  expect count.winners() == [0, 2]
}

test "a winner with exactly a quota keeps their papers" {
  count = Count.complete(contest_of(4, 2, [(4, "AD"), (3, "B"), (2, "C"), (1, "D")]))
  expect steps(count) == [:eliminate(3), :eliminate(2), :declare]
  expect count.latest().totals.candidates[0].papers == 4
  expect count.winners() == [0, 1]
}

test "rounding can leave a candidate just short of the quota" {
  count = Count.complete(contest_of(3, 2, [(6, "AB"), (2, "B"), (1, "C")]))
  expect count.quota == 4000 and votes_in(count.rounds[1]) == [4000, 3998, 1000]
  expect steps(count) == [:share(0), :eliminate(2), :declare]
}

test "a tie goes by the latest round that wasn't tied, and then by the list" {
  by_round = Count.complete(contest_of(4, 1, [(5, "A"), (3, "B"), (4, "C"), (1, "DB")]))
  expect by_round.eliminated() == [3, 1, 2]
  by_list = Count.complete(contest_of(3, 1, [(2, "A"), (2, "B"), (2, "C")]))
  expect by_list.eliminated() == [2, 1]
}

test "a candidate with no papers is out at once" {
  var count = Count(contest_of(3, 1, [(2, "A"), (2, "B")]))
  count.call(:eliminate(2))
  expect count.rounds.size == 2 and not count.is_carrying()
}

test "only the step that's due can be called, and only once" {
  var count = Count(contest_of(3, 2, [(6, "AB"), (3, "B"), (1, "C")]))
  expect count.call(:eliminate(2)) fails OutOfTurn {}
  count.call(:share(0))
  expect count.call(:share(0)) fails OutOfTurn {}
  count.finish_round()
  expect count.is_over()
  expect count.call(:declare) fails OutOfTurn {}
}

test "every count ends with just enough winners" (drawn: Drawn) {
  contest = drawn.contest()
  count = Count.complete(contest)
  expect count.is_over()
  expect count.winners().size == contest.seats
}

test "parcels can be carried in any order" (drawn: Drawn) {
  var count = Count(drawn.contest())
  while not count.is_over() {
    parcels = count.board.bundles.filter_map(bundle => parcel_of(bundle, count.board.standings))
    if parcels.is_empty() {
      count.call(count.step())
    } else {
      parcel = parcels[Sim.below(parcels.size)]
      count.carry(parcel, parcel.next)
    }
  }

  expect count == Count.complete(drawn.contest())
}

// The rules as the page prints them, followed one paper at a time. It shares no code with the
// count.
data Paper { marks: List<Candidate>, value: Int, holder: Int }

fn plain_count(contest: Contest) -> (List<List<Int>>, List<Int>) {
  everyone = List.filled_by(contest.names.size, it => it)
  var papers = contest.ballots.flat_map(ballot => List.filled(ballot.papers, Paper {
    marks: ballot.ranking,
    value: 1000,
    holder: ballot.ranking[0],
  }))

  quota = (papers.size / (contest.seats + 1) + 1) * 1000
  var hopeful = copy everyone
  var winners = List<Int>()
  var shared = List<Int>()
  var sheet = List<List<Int>>()
  loop {
    totals = everyone.map(who => if shared.has(who) {
      quota
    } else {
      papers.filter(it => it.holder == who).sum(it => it.value)
    })

    sheet.push(totals)
    ranked = everyone.sorted_by(who => (sheet.reversed().map(row => -row[who]), who))
    is_walkover = hopeful.size + winners.size == contest.seats
    winners.extend(ranked.filter(who => hopeful.has(who) and (is_walkover or totals[who] >= quota)))
    hopeful.retain(who => not winners.has(who))
    if winners.size == contest.seats { return (sheet, winners) }

    over = ranked.filter(who => totals[who] > quota)
    source = over.first() else ranked.last_where(who => hopeful.has(who)) else panic("no one left")
    if over.is_empty() { hopeful.retain(who => who != source) } else { shared.push(source) }
    for edit paper in papers {
      if paper.holder != source { continue }
      if not over.is_empty() {
        paper.value = paper.value * (totals[source] - quota) / totals[source]
      }

      paper.holder = paper.marks.first_where(who => hopeful.has(who)).map(who => Int(who)) else -1
    }
  }
}

test "the count agrees with a plain one" (drawn: Drawn) {
  count = Count.complete(drawn.contest())
  (sheet, winners) = plain_count(drawn.contest())
  expect count.rounds.map(votes_in) == sheet
  expect count.winners().map(winner => Int(winner)) == winners
}
