// How a round ends: who is elected, and whose papers move next.
import ./board { Board }
import ./contest { Candidate }
import ./papers { Standing }
import ./totals { Tally, Totals, are_totals_of }
import ./votes { Thousandths, one_vote }

// What follows a round.
pub type Step = share(Candidate) | eliminate(Candidate) | declare

pub fn Step.candidate(self) -> Candidate? {
  match self {
    :share(candidate) | :eliminate(candidate) => candidate
    :declare => none
  }
}

// How things stood at the end of a round. Its lists of candidates have the strongest first.
pub data Round {
  totals: Totals,
  standings: List<Standing>,
  order: List<Candidate>,
  elected: List<Candidate>,
  next: Step,
}

pub fn Round.continuing(self) -> List<Candidate> {
  @order.filter(candidate => @standings[candidate] == :continuing)
}

pub spec fn seated(standings: [Standing]) -> Int {
  standings.count(standing => standing.has_seat())
}

pub spec fn still_in(standings: [Standing]) -> Int {
  standings.count(standing => standing == :continuing)
}

// How many have been eliminated, or have shared a surplus.
pub spec fn gone(standings: [Standing]) -> Int {
  standings.count(standing => standing.lets_papers_go())
}

pub spec fn is_record_of(round: Round, board: Board) -> Bool {
  are_totals_of(round.totals, board) and round.standings == board.standings
}

// There are never more winners than seats, and the count is over just when every seat is filled.
// Until then, more candidates are left than there are seats.
pub spec fn keeps_to_seats(round: Round, seats: Size) -> Bool {
  seated(round.standings) <= seats
    and (round.next == :declare) == (seated(round.standings) == seats)
    and if round.next != :declare { seated(round.standings) + still_in(round.standings) > seats }
}

pub spec fn is_possible(step: Step, standings: [Standing]) -> Bool {
  match step {
    :share(winner) => standings.get(winner) == some(:elected)
    :eliminate(loser) => standings.get(loser) == some(:continuing)
    :declare => true
  }
}

// Everyone who has a quota is elected, and anyone else only if no rival is left.
pub spec fn elects_by_quota(round: Round, quota: Thousandths) -> Bool {
  round.totals.candidates.size == round.standings.size
    and every candidate, standing in round.standings {
      votes = round.totals.candidates[candidate].votes
      (if standing == :continuing { votes < quota })
        and if standing.has_seat() { votes >= quota or still_in(round.standings) == 0 }
    }
}

// The largest surplus is shared first. Only if there's none is anyone eliminated, and then nobody
// who's continuing has fewer votes than they do.
pub spec fn is_due(
  step: Step,
  standings: [Standing],
  tallies: [Tally],
  quota: Thousandths,
) -> Bool {
  tallies.size == standings.size and is_possible(step, standings) and match step {
    :share(winner) => tallies[winner].votes > quota and every other, standing in standings {
      if standing == :elected { tallies[other].votes <= tallies[winner].votes }
    }
    :eliminate(loser) => every other, standing in standings {
      (if standing == :elected { tallies[other].votes <= quota })
        and if standing == :continuing { tallies[other].votes >= tallies[loser].votes }
    }
    :declare => true
  }
}

pub spec fn is_strongest_first(order: [Candidate], tallies: [Tally]) -> Bool {
  lists_everyone(order, tallies.size)
    and (every candidate in order { candidate < tallies.size })
    and every later in 0..order.size {
      every earlier in 0..later { tallies[order[earlier]].votes >= tallies[order[later]].votes }
    }
}

pub spec fn winners_have_quota(board: Board, quota: Thousandths) -> Bool {
  every candidate, standing in board.standings {
    (if standing is :settled(kept) { kept == quota })
      and if standing == :elected { board.bundles.sum(it => it.worth_to(candidate)) >= quota }
  }
}

// These candidates were continuing and are now elected, and nobody else's standing has changed.
pub spec fn only_elects(before: [Standing], after: [Standing], winners: [Candidate]) -> Bool {
  after.size == before.size
    and seated(after) == seated(before) + winners.size
    and gone(after) == gone(before)
    and (every winner in winners { before.get(winner) == some(:continuing) })
    and every candidate, standing in before {
      after[candidate] == if winners.has(candidate) { Standing.elected } else { standing }
    }
}

pub spec fn lists_everyone(order: [Candidate], candidates: Size) -> Bool {
  is_permutation(order, range_list(0, candidates))
}

// Elects whoever has won, and gives the round's record.
// It's given a Count's fields, since the Count's claims don't hold again until it's done.
pub fn end_round(edit board: Board, earlier: [Round], seats: Size, quota: Thousandths) -> Round {
  proved require not board.has_parcels() and winners_have_quota(board, quota)
  proved require quota * (seats + 1) > board.cast * one_vote
  proved require seated(board.standings)
    < seats
    <= seated(board.standings) + still_in(board.standings)
  proved require every round in earlier { lists_everyone(round.order, board.standings.size) }
  claim never panics
  claim not board.has_parcels() and board.cast == old board.cast
  claim identical(board.bundles, old board.bundles)
    and only_elects(old board.standings, board.standings, result.elected)
  claim is_record_of(result, board) and keeps_to_seats(result, seats)
  claim elects_by_quota(result, quota)
  claim is_due(result.next, result.standings, result.totals.candidates, quota)
  claim is_strongest_first(result.order, result.totals.candidates)
  claim if result.next != :declare { winners_have_quota(board, quota) }

  totals = Totals(board)
  order = strongest_first(totals, earlier)
  continuing = order.filter(candidate => board.standings[candidate] == :continuing)
  vacancies = seats - board.standings.count(standing => standing.has_seat())
  elected =
    continuing.filter(candidate => totals.votes(candidate) >= quota or continuing.size <= vacancies)
  proof is_listed(order, board.standings.size)
  proof continuing_are_counted(order, board.standings)
  prove continuing.size == still_in(board.standings)
  prove continuing.all_distinct(it => it)
  prove elected.all_distinct(it => it)
  elect_all(edit board, elected)

  standings = board.standings
  prove every candidate, standing in standings {
    standing.kept() == (old board).standings[candidate].kept()
  }

  prove are_totals_of(totals, board)

  // Unless everyone left was elected, each winner has a quota, and there are too few votes for more
  // quotas than seats.
  prove if continuing.size > vacancies { seated(standings) <= seats } by {
    quotas_add_up(standings, totals.candidates, quota)
  }

  next = if elected.size >= vacancies {
    Step.declare
  } else {
    step_for(order, standings, totals, quota)
  }

  Round { totals, standings, order, elected, next }
}

fn elect_all(edit board: Board, winners: [Candidate]) {
  proved require winners.all_distinct(winner => winner)
  proved require every winner in winners { board.standings.get(winner) == some(:continuing) }
  claim never panics
  claim identical(board.bundles, old board.bundles)
    and board.cast == old board.cast
    and board.lost == old board.lost
  claim only_elects(old board.standings, board.standings, winners)
  claim still_in(board.standings) == still_in(old board.standings) - winners.size

  for winner in winners { board.elect(winner) }
}

// The largest surplus goes first. If there's none, the weakest candidate is eliminated.
fn step_for(order: [Candidate], standings: [Standing], totals: Totals, quota: Thousandths) -> Step {
  proved require totals.candidates.size == standings.size
    and is_strongest_first(order, totals.candidates)
  proved require still_in(standings) > 0
  claim never panics
  claim result != :declare and is_due(result, standings, totals.candidates, quota)

  if order.first_where(it => standings[it] == :elected and totals.votes(it) > quota)
      is some(winner) {
    return :share(winner)
  }

  loser =
    order.last_where(it => standings[it] == :continuing) else panic("nobody is left for a seat")
  :eliminate(loser)
}

// The sort is stable, so a tie keeps the order of the round before, and at first that of the list.
fn strongest_first(totals: Totals, earlier: [Round]) -> List<Candidate> {
  proved require every round in earlier { lists_everyone(round.order, totals.candidates.size) }
  claim never panics
  claim is_strongest_first(result, totals.candidates)

  before = earlier.last()?.order else List.filled_by(totals.candidates.size, it => Size(it))
  prove if earlier.is_empty() { before == range_list(0, totals.candidates.size) }
  before.sorted_by(candidate => -totals.votes(candidate))
}

proof fn continuing_are_counted(order: [Candidate], standings: [Standing]) {
  require lists_everyone(order, standings.size)
  claim order.count(it => standings.get(it) == some(:continuing)) == still_in(standings)
}

// Each winner has a quota of the votes, so there can be only so many of them.
proof fn quotas_add_up(standings: [Standing], tallies: [Tally], quota: Thousandths) {
  require standings.size == tallies.size
  require every at, standing in standings {
    if standing.has_seat() { tallies[at].votes >= quota }
  }

  claim seated(standings) * quota <= tallies.sum(tally => tally.votes)

  if standings.size > 0 {
    last = standings.size - 1
    quotas_add_up(standings[..last], tallies[..last], quota)
  }
}

proof fn is_listed(order: [Candidate], candidates: Size) {
  require lists_everyone(order, candidates)
  claim every candidate in 0..candidates { order.has(candidate) }
  claim order.all_distinct(candidate => candidate)
}
