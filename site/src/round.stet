// How a round ends: who is elected, and whose papers move next.
import ./board { Board }
import ./contest { Candidate }
import ./papers { Standing }
import ./totals { Totals, are_totals_of }
import ./votes { Thousandths }

// What follows a round.
pub type Step = share(Candidate) | eliminate(Candidate) | declare

pub fn Step.candidate(self) -> Candidate? {
  match self {
    :share(candidate) | :eliminate(candidate) => candidate
    :declare => none
  }
}

// How things stood at the end of a round. Its lists of candidates have the strongest first.
pub data Round {
  totals: Totals,
  standings: List<Standing>,
  order: List<Candidate>,
  elected: List<Candidate>,
  next: Step,
}

pub fn Round.continuing(self) -> List<Candidate> {
  @order.filter(candidate => @standings[candidate] == :continuing)
}

pub spec fn is_possible(step: Step, standings: [Standing]) -> Bool {
  match step {
    :share(winner) => winner < standings.size and standings[winner].has_seat()
    :eliminate(loser) => loser < standings.size and not standings[loser].has_seat()
    :declare => true
  }
}

pub spec fn is_called(step: Step, standings: [Standing]) -> Bool {
  step.candidate() is some(source)
    and standings.get(source) is some(:eliminated) | some(:settled(_))
}

pub spec fn is_record_of(round: Round, board: Board) -> Bool {
  are_totals_of(round.totals, board) and round.standings == board.standings
}

// It's given a Count's fields, since the Count's claims don't hold again until it's done.
pub fn end_round(edit board: Board, edit rounds: List<Round>, seats: Size, quota: Thousandths) {
  proved require not board.has_parcels()
  claim not board.has_parcels()
  claim rounds.size == (old rounds).size + 1 and rounds[..rounds.size - 1] == old rounds
  claim is_record_of(rounds[rounds.size - 1], board)
  claim is_possible(rounds[rounds.size - 1].next, board.standings)
  claim not is_called(rounds[rounds.size - 1].next, board.standings)

  totals = Totals(board)
  order = strongest_first(totals, rounds)
  continuing = order.filter(candidate => board.standings[candidate] == :continuing)
  vacancies = seats - board.standings.count(standing => standing.has_seat())
  elected =
    continuing.filter(candidate => totals.votes(candidate) >= quota or continuing.size <= vacancies)
  for winner in elected {
    invariant not board.has_parcels() and are_totals_of(totals, board)

    board.elect(winner)
  }

  standings = board.standings
  next = if elected.size >= vacancies {
    Step.declare
  } else {
    step_for(order, standings, totals, quota)
  }

  rounds.push(Round { totals, standings, order, elected, next })
}

// The largest surplus goes first. If there's none, the weakest candidate is eliminated.
fn step_for(order: [Candidate], standings: [Standing], totals: Totals, quota: Thousandths) -> Step {
  if order.first_where(it => standings[it] == :elected and totals.votes(it) > quota)
      is some(winner) {
    return :share(winner)
  }

  loser =
    order.last_where(it => standings[it] == :continuing) else panic("nobody is left for a seat")
  :eliminate(loser)
}

// The sort is stable, so a tie keeps the order of the round before, and at first that of the list.
fn strongest_first(totals: Totals, earlier: [Round]) -> List<Candidate> {
  before = earlier.last()?.order else List.filled_by(totals.candidates.size, it => Size(it))
  before.sorted_by(candidate => -totals.votes(candidate))
}
