// The order of the count: who is elected at the end of each round, and whose papers move next.
import ./board { Board, Parcel }
import ./contest { Candidate, Contest, quota_for }
import ./papers { Column, Standing }
import ./totals { Totals }
import ./votes { Thousandths }

// What follows a round.
pub type Step = share(Candidate) | eliminate(Candidate) | declare

pub fn Step.candidate(self) -> Candidate? {
  match self {
    :share(candidate) | :eliminate(candidate) => candidate
    :declare => none
  }
}

// How things stood at the end of a round. Its lists of candidates have the strongest first.
pub data Round {
  totals: Totals,
  standings: List<Standing>,
  order: List<Candidate>,
  elected: List<Candidate>,
  next: Step,
}

pub fn Round.continuing(self) -> List<Candidate> {
  @order.filter(candidate => @standings[candidate] == :continuing)
}

pub type OutOfTurn {}

pub type Count {
  pub readonly seats: Size,
  pub readonly quota: Thousandths,
  pub readonly board: Board,
  // The rounds that have ended. The first is the count of first choices.
  pub readonly rounds: List<Round>,
}

pub fn Count.new(contest: Contest) -> Count {
  quota = quota_for(contest.papers(), contest.seats)
  var count = Count { seats: contest.seats, quota, board: Board(contest), rounds: [] }
  count.end_round()
  count
}

// The count with no more than this many rounds done.
pub fn Count.after(contest: Contest, rounds: Size) -> Count {
  var count = Count(contest)
  while count.rounds.size < rounds and not count.is_over() { count.finish_round() }
  count
}

// Each round after the first takes out one candidate, so there are no more rounds than candidates.
pub fn Count.complete(contest: Contest) -> Count { Count.after(contest, contest.names.size) }

pub fn Count.latest(self) -> read Round { @rounds[@rounds.size - 1] }

// The step that is under way, or else the one that's due.
pub fn Count.step(self) -> Step { @latest().next }

pub fn Count.is_over(self) -> Bool { @step() == :declare }

// Whether the step has been called, and has parcels left to carry.
pub fn Count.is_carrying(self) -> Bool {
  @step().candidate() is some(source) and @board.standings[source].lets_papers_go()
}

// The step that would move this candidate's papers, if they have any to move, whether or not it's
// due.
pub fn Count.step_by(self, candidate: Candidate) -> Step? {
  if @is_over() { return none }
  match @board.standings[candidate] {
    :continuing => :eliminate(candidate)
    :elected if @latest().totals.votes(candidate) > @quota => :share(candidate)
    else => none
  }
}

// In the order of their election.
pub fn Count.winners(self) -> List<Candidate> { @rounds.flat_map(round => round.elected) }

pub fn Count.eliminated(self) -> List<Candidate> {
  @rounds.filter_map(round => if round.next is :eliminate(loser) { some(loser) } else { none })
}

// The round in which papers from this sender reached their column. First choices have no sender.
pub fn Count.round_of_arrival(self, sender: Candidate?) -> Size {
  if sender is none { return 1 }
  2 + (@rounds.find_where(round => round.next.candidate() == sender) else panic("nothing was sent"))
}

// Begins the next round, if this is the step that the rules call for.
pub fn Count.call(edit self, step: Step) {
  claim if fails { identical(self, old self) }

  if step != @step() or @is_carrying() { fail OutOfTurn {} }
  match step {
    // allow(slow-guard): Checking that there's a surplus takes one pass, once for each winner.
    :share(winner) => @board.settle(winner, @quota)
    :eliminate(loser) => @board.eliminate(loser)
    :declare => fail OutOfTurn {}
  }

  if not @board.has_parcels() { @end_round() }
}

// The round ends with its last parcel.
pub fn Count.carry(edit self, parcel: Parcel, to: Column) {
  claim if fails { identical(self, old self) }

  @board.carry(parcel, to)
  if not @board.has_parcels() { @end_round() }
}

// Does all that's left of the round that is under way or due.
pub fn Count.finish_round(edit self) {
  // A step that's out of turn has been called already, or there's none left.
  @call(@step()) catch _ {}
  if @is_carrying() {
    @board.carry_all()
    @end_round()
  }
}

fn Count.end_round(edit self) {
  totals = Totals(@board)
  order = strongest_first(totals, @rounds)
  continuing = order.filter(candidate => @board.standings[candidate] == :continuing)
  vacancies = @seats - @board.standings.count(standing => standing.has_seat())
  elected = continuing.filter(
    candidate => totals.votes(candidate) >= @quota or continuing.size <= vacancies
  )
  for winner in elected { @board.elect(winner) }

  next = if elected.size >= vacancies { Step.declare } else { @step_for(order, totals) }
  @rounds.push(Round { totals, standings: @board.standings, order, elected, next })
}

// The largest surplus goes first. If there's none, the weakest candidate is eliminated.
fn Count.step_for(self, order: [Candidate], totals: Totals) -> Step {
  standings = @board.standings
  if order.first_where(it => standings[it] == :elected and totals.votes(it) > @quota)
      is some(winner) {
    return :share(winner)
  }

  loser =
    order.last_where(it => standings[it] == :continuing) else panic("nobody is left for a seat")
  :eliminate(loser)
}

// The sort is stable, so a tie keeps the order of the round before, and at first that of the list.
fn strongest_first(totals: Totals, earlier: [Round]) -> List<Candidate> {
  before = earlier.last()?.order else List.filled_by(totals.candidates.size, it => Size(it))
  before.sorted_by(candidate => -totals.votes(candidate))
}
