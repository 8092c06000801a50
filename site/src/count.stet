// The count, as a board and the rounds that have ended. It takes moves only in their turn.
import ./board { Board, Parcel }
import ./contest { Candidate, Contest, quota_for }
import ./papers { Column, Standing }
import ./round {
  Round, Step, elects_by_quota, end_round, gone, is_due, is_possible, is_record_of,
  is_strongest_first, keeps_to_seats, seated, still_in, winners_have_quota,
}
import ./votes { Thousandths, one_vote }

pub type OutOfTurn {}

pub type Count {
  pub readonly seats: Size,
  pub readonly quota: Thousandths,
  pub readonly board: Board,
  // The rounds that have ended. The first is the count of first choices.
  pub readonly rounds: List<Round>,
}
  claim @rounds.size > 0 and @quota * (@seats + 1) > @board.cast * one_vote
  // Every round has ended by the rules.
  claim every round in @rounds {
    round.standings.size == @board.standings.size
      and round.totals.cast == @board.cast
      and keeps_to_seats(round, @seats)
      and elects_by_quota(round, @quota)
      and is_due(round.next, round.standings, round.totals.candidates, @quota)
      and is_strongest_first(round.order, round.totals.candidates)
  }
  // While no parcel is waiting, the latest round's record is what lies on the board. Parcels wait
  // only once that round's step has been called.
  claim if @board.has_parcels() {
    is_called(last_of(@rounds), @board.standings, @quota)
  } else {
    is_record_of(last_of(@rounds), @board)
  }
  claim if last_of(@rounds).next != :declare { winners_have_quota(@board, @quota) }
  // Each round after the first takes out one candidate.
  claim gone(@board.standings) == if @board.has_parcels() { @rounds.size } else { @rounds.size - 1 }
  // Those whom the rounds name as elected are just those who have a seat.
  claim @rounds.flat_map(round => round.elected).size == seated(@board.standings)
  claim every candidate: Candidate {
    @rounds.flat_map(round => round.elected).has(candidate)
      == (candidate < @board.standings.size and @board.standings[candidate].has_seat())
  }

spec fn last_of(rounds: [Round]) -> Round {
  require rounds.size > 0

  rounds[rounds.size - 1]
}

// The step that follows this round has been taken, and nobody else's standing has changed.
spec fn is_called(round: Round, standings: [Standing], quota: Thousandths) -> Bool {
  claim if result { gone(standings) == gone(round.standings) + 1 }

  is_possible(round.next, round.standings) and match round.next {
    :share(winner) => standings == round.standings.with_item_at(winner, :settled(quota))
    :eliminate(loser) => standings == round.standings.with_item_at(loser, :eliminated)
    :declare => false
  }
}

// The count is for this contest's seats and quota, and has just its papers on the board.
pub spec fn is_count_of(count: Count, contest: Contest) -> Bool {
  count.seats == contest.seats
    and count.quota == (count.board.cast / (contest.seats + 1) + 1) * one_vote
    and count.board.standings.size == contest.names.size
    and count.board.bundles.size == contest.ballots.size
    and every at, ballot in contest.ballots {
      count.board.bundles[at].ranking == ballot.ranking
        and count.board.bundles[at].papers == ballot.papers
    }
}

// The count has the same papers, seats and quota, and the rounds that had ended are as they were.
spec fn goes_on_from(before: Count, after: Count) -> Bool {
  after.seats == before.seats
    and after.quota == before.quota
    and after.board.cast == before.board.cast
    and after.board.standings.size == before.board.standings.size
    and after.rounds.size >= before.rounds.size
    and (every at, round in before.rounds { identical(after.rounds[at], round) })
    and after.board.bundles.size == before.board.bundles.size
    and every at, bundle in before.board.bundles {
      after.board.bundles[at].ranking == bundle.ranking
        and after.board.bundles[at].papers == bundle.papers
    }
}

pub fn Count.new(contest: Contest) -> Count {
  claim is_count_of(result, contest) and result.rounds.size == 1 and not result.board.has_parcels()

  quota = quota_for(contest.papers(), contest.seats)
  var board = Board(contest)
  first = end_round(edit board, [], contest.seats, quota)
  Count { seats: contest.seats, quota, board, rounds: [first] }
}

// The count with no more than this many rounds done.
pub fn Count.after(contest: Contest, rounds: Size) -> Count {
  claim terminates
  claim is_count_of(result, contest) and not result.board.has_parcels()
  claim result.rounds.size == max(rounds, 1) or (result.rounds.size < rounds and result.is_over())

  var count = Count(contest)
  while count.rounds.size < rounds and not count.is_over() {
    decreases rounds - count.rounds.size

    count.finish_round()
  }

  count
}

// Each round after the first takes out one candidate, so there are no more rounds than candidates.
pub fn Count.complete(contest: Contest) -> Count {
  claim is_count_of(result, contest) and result.is_over()
  claim seated(result.board.standings) == contest.seats

  count = Count.after(contest, contest.names.size)
  proof gone_or_still_in(count.board.standings)
  count
}

proof fn gone_or_still_in(standings: [Standing]) {
  claim gone(standings) + still_in(standings) <= standings.size
}

pub fn Count.latest(self) -> read Round { @rounds[@rounds.size - 1] }

// The step that is under way, or else the one that's due.
pub fn Count.step(self) -> Step { @latest().next }

pub fn Count.is_over(self) -> Bool { @step() == :declare }

// Whether the step has been called, and has parcels left to carry.
pub fn Count.is_carrying(self) -> Bool {
  claim result == @board.has_parcels()

  @step().candidate() is some(source) and @board.standings[source].lets_papers_go()
}

// The step that would move this candidate's papers, if they have any to move, whether or not it's
// due.
pub fn Count.step_by(self, candidate: Candidate) -> Step? {
  if @is_over() { return none }
  match @board.standings[candidate] {
    :continuing => :eliminate(candidate)
    :elected if @latest().totals.votes(candidate) > @quota => :share(candidate)
    else => none
  }
}

// In the order of their election.
pub fn Count.winners(self) -> List<Candidate> {
  claim result.size <= @seats and (result.size == @seats) == @is_over()
  claim every candidate: Candidate {
    result.has(candidate)
      == (candidate < @board.standings.size and @board.standings[candidate].has_seat())
  }

  @rounds.flat_map(round => round.elected)
}

pub fn Count.eliminated(self) -> List<Candidate> {
  @rounds.filter_map(round => if round.next is :eliminate(loser) { some(loser) } else { none })
}

// The round in which papers from this sender reached their column. First choices have no sender.
pub fn Count.round_of_arrival(self, sender: Candidate?) -> Size {
  if sender is none { return 1 }
  2 + (@rounds.find_where(round => round.next.candidate() == sender) else panic("nothing was sent"))
}

// Begins the next round, if this is the step that the rules call for.
pub fn Count.call(edit self, step: Step) {
  claim never panics
  claim succeeds == (step == old @step() and step != :declare and not old @board.has_parcels())
  claim if fails { identical(self, old self) }
  claim goes_on_from(old self, self)
  claim if succeeds {
    @rounds.size == old @rounds.size + if @board.has_parcels() { 0 } else { 1 }
  }

  if step != @step() or @is_carrying() { fail OutOfTurn {} }
  match step {
    // allow(slow-guard): Checking that there's a surplus takes one pass, once for each winner.
    :share(winner) => @board.settle(winner, @quota)
    :eliminate(loser) => @board.eliminate(loser)
    :declare => fail OutOfTurn {}
  }

  if not @board.has_parcels() {
    @rounds.push(end_round(edit @board, @rounds, @seats, @quota))
  }
}

// The round ends with its last parcel.
pub fn Count.carry(edit self, parcel: Parcel, to: Column) {
  claim never panics
  claim succeeds == (old @board.is_waiting(parcel) and to == parcel.next)
  claim if fails { identical(self, old self) }
  claim goes_on_from(old self, self)
  claim if succeeds {
    @rounds.size == old @rounds.size + if @board.has_parcels() { 0 } else { 1 }
  }

  @board.carry(parcel, to)
  if not @board.has_parcels() {
    @rounds.push(end_round(edit @board, @rounds, @seats, @quota))
  }
}

// Does all that's left of the round that is under way or due.
pub fn Count.finish_round(edit self) {
  claim never panics
  claim goes_on_from(old self, self) and not @board.has_parcels()
  claim @rounds.size == old @rounds.size + if old @is_over() { 0 } else { 1 }

  // A step that's out of turn has been called already, or there's none left.
  @call(@step()) catch _ {}
  if @is_carrying() {
    @board.carry_all()
    @rounds.push(end_round(edit @board, @rounds, @seats, @quota))
  }
}
