// The shape of the chart that follows each candidate's total from round to round.
import ./contest { Candidate }
import ./count { Count }
import ./votes { Thousandths }

// A candidate's total in each round, until the one in which they're eliminated.
pub data Run { key candidate: Candidate, totals: List<Thousandths>, is_out: Bool }

pub fn runs_of(count: Count) -> List<Run> {
  count.latest().order.map(candidate => {
    rounds = count.rounds.filter(round => round.standings[candidate] != :eliminated)
    Run {
      candidate,
      totals: rounds.map(round => round.totals.votes(candidate)),
      is_out: rounds.size < count.rounds.size,
    }
  })
}

// Moves labels apart, given where each would like to be from the top down. None ends up below
// `floor`.
pub fn spread(wanted: [F64], gap: F64, floor: F64) -> List<F64> {
  var places = wanted.list()
  for at in 1..places.size { places[at] = max(places[at], places[at - 1] + gap) }
  var lowest = floor
  for at in reverse 0..places.size {
    places[at] = min(places[at], lowest)
    lowest = places[at] - gap
  }

  places
}

expect spread([10.0, 12.0, 50.0], 10.0, 100.0) == [10.0, 20.0, 50.0]
expect spread([90.0, 95.0, 95.0], 10.0, 100.0) == [80.0, 90.0, 100.0]
expect spread([], 10.0, 100.0) == []
