import sim
import ./board { parcel_of }
import ./helpers { Drawn, Ward, contest_of }
import ./plain { plain_count }

fn votes_in(round: Round) -> List<Int> { round.totals.candidates.map(tally => Int(tally.votes)) }

fn steps(count: Count) -> List<Step> { count.rounds.map(round => round.next) }

test "a count worked by hand" {
  // There are 20 papers for 2 seats, so the quota is 7.
  count = Count.complete(contest_of(4, 2, [(6, "AC"), (3, "AD"), (5, "B"), (4, "CB"), (2, "DC")]))
  expect count.quota == 7000
  expect steps(count) == [:share(0), :eliminate(3), :declare]
  expect votes_in(count.rounds[0]) == [9000, 5000, 4000, 2000]

  // A's 9 papers share 2 votes, at 0.222 each.
  expect votes_in(count.rounds[1]) == [7000, 5000, 5332, 2666]
  expect count.rounds[1].totals.lost == 2
  expect votes_in(count.rounds[2]) == [7000, 5000, 7332, 0]
  expect count.rounds[2].totals.exhausted.votes == 666
  expect count.winners() == [0, 2]
}

test "a winner with exactly a quota keeps their papers" {
  count = Count.complete(contest_of(4, 2, [(4, "AD"), (3, "B"), (2, "C"), (1, "D")]))
  expect steps(count) == [:eliminate(3), :eliminate(2), :declare]
  expect count.latest().totals.candidates[0].papers == 4
  expect count.winners() == [0, 1]
}

test "rounding can leave a candidate just short of the quota" {
  count = Count.complete(contest_of(3, 2, [(6, "AB"), (2, "B"), (1, "C")]))
  expect count.quota == 4000 and votes_in(count.rounds[1]) == [4000, 3998, 1000]
  expect steps(count) == [:share(0), :eliminate(2), :declare]
}

test "a tie goes by the latest round that wasn't tied, and then by the list" {
  by_round = Count.complete(contest_of(4, 1, [(5, "A"), (3, "B"), (4, "C"), (1, "DB")]))
  expect by_round.eliminated() == [3, 1, 2]
  by_list = Count.complete(contest_of(3, 1, [(2, "A"), (2, "B"), (2, "C")]))
  expect by_list.eliminated() == [2, 1]
}

test "a candidate with no papers is out at once" {
  var count = Count(contest_of(3, 1, [(2, "A"), (2, "B")]))
  count.call(:eliminate(2))
  expect count.rounds.size == 2 and not count.is_carrying()
}

test "only the step that's due can be called, and only once" {
  var count = Count(contest_of(3, 2, [(6, "AB"), (3, "B"), (1, "C")]))
  expect count.call(:eliminate(2)) fails OutOfTurn {}
  count.call(:share(0))
  expect count.call(:share(0)) fails OutOfTurn {}
  count.finish_round()
  expect count.is_over()
  expect count.call(:declare) fails OutOfTurn {}
}

test "every count ends with just enough winners" (drawn: Drawn) {
  contest = drawn.contest()
  count = Count.complete(contest)
  expect count.is_over()
  expect count.winners().size == contest.seats
}

fn counted_by_hand(contest: Contest) -> Count {
  var count = Count(contest)
  while not count.is_over() {
    parcels = count.board.bundles.filter_map(bundle => parcel_of(bundle, count.board.standings))
    if parcels.is_empty() {
      count.call(count.step())
    } else {
      parcel = parcels[Sim.below(parcels.size)]
      count.carry(parcel, parcel.next)
    }
  }

  count
}

test "parcels can be carried in any order" (drawn: Drawn) {
  expect counted_by_hand(drawn.contest()) == Count.complete(drawn.contest())
}

test "a whole ward's parcels can be carried in any order" (ward: Ward) {
  contest = ward.contest()
  expect counted_by_hand(contest) == Count.complete(contest)
}

fn agrees_with_plain(contest: Contest) {
  count = Count.complete(contest)
  plain = plain_count(contest)
  expect count.quota == plain.quota
  expect count.rounds.map(votes_in) == plain.sheet
  expect count.rounds.map(round => Int(round.totals.exhausted.votes)) == plain.exhausted
  expect count.rounds.map(round => Int(round.totals.lost)) == plain.lost
  expect steps(count) == plain.steps
  expect count.winners() == plain.winners and count.eliminated() == plain.eliminated
}

test "the count agrees with a plain one" (drawn: Drawn) { agrees_with_plain(drawn.contest()) }

test "the count of a whole ward agrees with a plain one" (ward: Ward) {
  agrees_with_plain(ward.contest())
}

test "the count agrees with a plain one for the most candidates that the table takes" {
  agrees_with_plain(
    Ward { seed: 1, candidates: 24, seats: each(1, 9, 23), rankings: 300 }.contest()
  )
}
