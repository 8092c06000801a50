// The count, as a board and the rounds that have ended. It takes moves only in their turn.
import ./board { Board, Parcel }
import ./contest { Candidate, Contest, quota_for }
import ./papers { Column, Standing }
import ./round {
  Round, Step, end_round, is_possible, is_record_of, keeps_to_seats, lists_everyone,
  winners_have_quota,
}
import ./votes { Thousandths, one_vote }

pub type OutOfTurn {}

pub type Count {
  pub readonly seats: Size,
  pub readonly quota: Thousandths,
  pub readonly board: Board,
  // The rounds that have ended. The first is the count of first choices.
  pub readonly rounds: List<Round>,
}
  claim @rounds.size > 0 and @quota * (@seats + 1) > @board.cast * one_vote
  claim every round in @rounds {
    keeps_to_seats(round, @seats)
      and is_possible(round.next, round.standings)
      and lists_everyone(round.order, @board.standings.size)
  }
  // While no parcel is waiting, the latest round's record is what lies on the board. Parcels wait
  // only once that round's step has been called.
  claim if @board.has_parcels() {
    is_called(last_of(@rounds), @board.standings, @quota)
  } else {
    is_record_of(last_of(@rounds), @board)
  }
  claim if last_of(@rounds).next != :declare { winners_have_quota(@board, @quota) }

spec fn last_of(rounds: [Round]) -> Round {
  require rounds.size > 0

  rounds[rounds.size - 1]
}

// The step that follows this round has been taken, and nobody else's standing has changed.
spec fn is_called(round: Round, standings: [Standing], quota: Thousandths) -> Bool {
  is_possible(round.next, round.standings) and match round.next {
    :share(winner) => standings == round.standings.with_item_at(winner, :settled(quota))
    :eliminate(loser) => standings == round.standings.with_item_at(loser, :eliminated)
    :declare => false
  }
}

pub fn Count.new(contest: Contest) -> Count {
  quota = quota_for(contest.papers(), contest.seats)
  var board = Board(contest)
  first = end_round(edit board, [], contest.seats, quota)
  Count { seats: contest.seats, quota, board, rounds: [first] }
}

// The count with no more than this many rounds done.
pub fn Count.after(contest: Contest, rounds: Size) -> Count {
  var count = Count(contest)
  while count.rounds.size < rounds and not count.is_over() { count.finish_round() }
  count
}

// Each round after the first takes out one candidate, so there are no more rounds than candidates.
pub fn Count.complete(contest: Contest) -> Count { Count.after(contest, contest.names.size) }

pub fn Count.latest(self) -> read Round { @rounds[@rounds.size - 1] }

// The step that is under way, or else the one that's due.
pub fn Count.step(self) -> Step { @latest().next }

pub fn Count.is_over(self) -> Bool { @step() == :declare }

// Whether the step has been called, and has parcels left to carry.
pub fn Count.is_carrying(self) -> Bool {
  @step().candidate() is some(source) and @board.standings[source].lets_papers_go()
}

// The step that would move this candidate's papers, if they have any to move, whether or not it's
// due.
pub fn Count.step_by(self, candidate: Candidate) -> Step? {
  if @is_over() { return none }
  match @board.standings[candidate] {
    :continuing => :eliminate(candidate)
    :elected if @latest().totals.votes(candidate) > @quota => :share(candidate)
    else => none
  }
}

// In the order of their election.
pub fn Count.winners(self) -> List<Candidate> { @rounds.flat_map(round => round.elected) }

pub fn Count.eliminated(self) -> List<Candidate> {
  @rounds.filter_map(round => if round.next is :eliminate(loser) { some(loser) } else { none })
}

// The round in which papers from this sender reached their column. First choices have no sender.
pub fn Count.round_of_arrival(self, sender: Candidate?) -> Size {
  if sender is none { return 1 }
  2 + (@rounds.find_where(round => round.next.candidate() == sender) else panic("nothing was sent"))
}

// Begins the next round, if this is the step that the rules call for.
pub fn Count.call(edit self, step: Step) {
  claim if fails { identical(self, old self) }

  if step != @step() or @is_carrying() { fail OutOfTurn {} }
  match step {
    // allow(slow-guard): Checking that there's a surplus takes one pass, once for each winner.
    :share(winner) => @board.settle(winner, @quota)
    :eliminate(loser) => @board.eliminate(loser)
    :declare => fail OutOfTurn {}
  }

  if not @board.has_parcels() {
    @rounds.push(end_round(edit @board, @rounds, @seats, @quota))
  }
}

// The round ends with its last parcel.
pub fn Count.carry(edit self, parcel: Parcel, to: Column) {
  claim if fails { identical(self, old self) }

  @board.carry(parcel, to)
  if not @board.has_parcels() {
    @rounds.push(end_round(edit @board, @rounds, @seats, @quota))
  }
}

// Does all that's left of the round that is under way or due.
pub fn Count.finish_round(edit self) {
  // A step that's out of turn has been called already, or there's none left.
  @call(@step()) catch _ {}
  if @is_carrying() {
    @board.carry_all()
    @rounds.push(end_round(edit @board, @rounds, @seats, @quota))
  }
}
