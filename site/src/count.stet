// The order of the count: who is elected at the end of each round, and whose papers move next.
import ./board { Board, Parcel }
import ./contest { Candidate, Contest, quota_for }
import ./papers { Column, Standing }
import ./totals { Totals, are_totals_of }
import ./votes { Thousandths }

// What follows a round.
pub type Step = share(Candidate) | eliminate(Candidate) | declare

pub fn Step.candidate(self) -> Candidate? {
  match self {
    :share(candidate) | :eliminate(candidate) => candidate
    :declare => none
  }
}

// How things stood at the end of a round. Its lists of candidates have the strongest first.
pub data Round {
  totals: Totals,
  standings: List<Standing>,
  order: List<Candidate>,
  elected: List<Candidate>,
  next: Step,
}

pub fn Round.continuing(self) -> List<Candidate> {
  @order.filter(candidate => @standings[candidate] == :continuing)
}

pub type OutOfTurn {}

pub type Count {
  pub readonly seats: Size,
  pub readonly quota: Thousandths,
  pub readonly board: Board,
  // The rounds that have ended. The first is the count of first choices.
  pub readonly rounds: List<Round>,
}
  claim @rounds.size > 0
  claim is_possible(@rounds[@rounds.size - 1].next, @board.standings)
  // Parcels wait only while a round is under way, and that round lasts until none is left.
  claim @board.has_parcels() == is_called(@rounds[@rounds.size - 1].next, @board.standings)
  // Between rounds, the latest round's record is what lies on the board.
  claim if not @board.has_parcels() { is_record_of(@rounds[@rounds.size - 1], @board) }

spec fn is_possible(step: Step, standings: [Standing]) -> Bool {
  match step {
    :share(winner) => winner < standings.size and standings[winner].has_seat()
    :eliminate(loser) => loser < standings.size and not standings[loser].has_seat()
    :declare => true
  }
}

spec fn is_called(step: Step, standings: [Standing]) -> Bool {
  step.candidate() is some(source)
    and standings.get(source) is some(:eliminated) | some(:settled(_))
}

spec fn is_record_of(round: Round, board: Board) -> Bool {
  are_totals_of(round.totals, board) and round.standings == board.standings
}

pub fn Count.new(contest: Contest) -> Count {
  quota = quota_for(contest.papers(), contest.seats)
  var board = Board(contest), rounds = List<Round>()
  end_round(edit board, edit rounds, contest.seats, quota)
  Count { seats: contest.seats, quota, board, rounds }
}

// The count with no more than this many rounds done.
pub fn Count.after(contest: Contest, rounds: Size) -> Count {
  var count = Count(contest)
  while count.rounds.size < rounds and not count.is_over() { count.finish_round() }
  count
}

// Each round after the first takes out one candidate, so there are no more rounds than candidates.
pub fn Count.complete(contest: Contest) -> Count { Count.after(contest, contest.names.size) }

pub fn Count.latest(self) -> read Round { @rounds[@rounds.size - 1] }

// The step that is under way, or else the one that's due.
pub fn Count.step(self) -> Step { @latest().next }

pub fn Count.is_over(self) -> Bool { @step() == :declare }

// Whether the step has been called, and has parcels left to carry.
pub fn Count.is_carrying(self) -> Bool {
  @step().candidate() is some(source) and @board.standings[source].lets_papers_go()
}

// The step that would move this candidate's papers, if they have any to move, whether or not it's
// due.
pub fn Count.step_by(self, candidate: Candidate) -> Step? {
  if @is_over() { return none }
  match @board.standings[candidate] {
    :continuing => :eliminate(candidate)
    :elected if @latest().totals.votes(candidate) > @quota => :share(candidate)
    else => none
  }
}

// In the order of their election.
pub fn Count.winners(self) -> List<Candidate> { @rounds.flat_map(round => round.elected) }

pub fn Count.eliminated(self) -> List<Candidate> {
  @rounds.filter_map(round => if round.next is :eliminate(loser) { some(loser) } else { none })
}

// The round in which papers from this sender reached their column. First choices have no sender.
pub fn Count.round_of_arrival(self, sender: Candidate?) -> Size {
  if sender is none { return 1 }
  2 + (@rounds.find_where(round => round.next.candidate() == sender) else panic("nothing was sent"))
}

// Begins the next round, if this is the step that the rules call for.
pub fn Count.call(edit self, step: Step) {
  claim if fails { identical(self, old self) }

  if step != @step() or @is_carrying() { fail OutOfTurn {} }
  match step {
    // allow(slow-guard): Checking that there's a surplus takes one pass, once for each winner.
    :share(winner) => @board.settle(winner, @quota)
    :eliminate(loser) => @board.eliminate(loser)
    :declare => fail OutOfTurn {}
  }

  if not @board.has_parcels() { end_round(edit @board, edit @rounds, @seats, @quota) }
}

// The round ends with its last parcel.
pub fn Count.carry(edit self, parcel: Parcel, to: Column) {
  claim if fails { identical(self, old self) }

  @board.carry(parcel, to)
  if not @board.has_parcels() { end_round(edit @board, edit @rounds, @seats, @quota) }
}

// Does all that's left of the round that is under way or due.
pub fn Count.finish_round(edit self) {
  // A step that's out of turn has been called already, or there's none left.
  @call(@step()) catch _ {}
  if @is_carrying() {
    @board.carry_all()
    end_round(edit @board, edit @rounds, @seats, @quota)
  }
}

// It's given a Count's fields, since the Count's claims don't hold again until it's done.
fn end_round(edit board: Board, edit rounds: List<Round>, seats: Size, quota: Thousandths) {
  proved require not board.has_parcels()
  claim not board.has_parcels()
  claim rounds.size == (old rounds).size + 1 and rounds[..rounds.size - 1] == old rounds
  claim is_record_of(rounds[rounds.size - 1], board)
  claim is_possible(rounds[rounds.size - 1].next, board.standings)
  claim not is_called(rounds[rounds.size - 1].next, board.standings)

  totals = Totals(board)
  order = strongest_first(totals, rounds)
  continuing = order.filter(candidate => board.standings[candidate] == :continuing)
  vacancies = seats - board.standings.count(standing => standing.has_seat())
  elected =
    continuing.filter(candidate => totals.votes(candidate) >= quota or continuing.size <= vacancies)
  for winner in elected {
    invariant not board.has_parcels() and are_totals_of(totals, board)

    board.elect(winner)
  }

  standings = board.standings
  next = if elected.size >= vacancies {
    Step.declare
  } else {
    step_for(order, standings, totals, quota)
  }

  rounds.push(Round { totals, standings, order, elected, next })
}

// The largest surplus goes first. If there's none, the weakest candidate is eliminated.
fn step_for(order: [Candidate], standings: [Standing], totals: Totals, quota: Thousandths) -> Step {
  if order.first_where(it => standings[it] == :elected and totals.votes(it) > quota)
      is some(winner) {
    return :share(winner)
  }

  loser =
    order.last_where(it => standings[it] == :continuing) else panic("nobody is left for a seat")
  :eliminate(loser)
}

// The sort is stable, so a tie keeps the order of the round before, and at first that of the list.
fn strongest_first(totals: Totals, earlier: [Round]) -> List<Candidate> {
  before = earlier.last()?.order else List.filled_by(totals.candidates.size, it => Size(it))
  before.sorted_by(candidate => -totals.votes(candidate))
}
