// Sorts the board's papers into what's drawn: the piles in each column.
import ./contest { Candidate }
import ./count { Count }
import ./papers { Column }
import ./votes { Thousandths, Value }

// Papers that reached a column from the same candidate, at the same value. First choices have no
// sender.
pub data Pile { sender: Candidate?, value: Value, papers: Size }

pub fn Pile.worth(self) -> Thousandths { @papers * @value }

// The earliest to arrive is first, and so lies at the bottom.
pub fn piles_in(count: Count, column: Column) -> List<Pile> {
  var sizes = Map<(Candidate?, Value), Size>()
  for bundle in count.board.bundles {
    if bundle.column == column {
      sizes.get_or_insert((bundle.sender, bundle.value), 0) += bundle.papers
    }
  }

  piles = sizes.map(((sender, value), papers) => Pile { sender, value, papers })
  piles.sorted_by(pile => (count.round_of_arrival(pile.sender), -pile.value))
}

// The most votes that any column holds at any time, which sets the scale for drawing them all.
pub fn tallest_column(complete: Count) -> Thousandths {
  tallies = complete.rounds.flat_map(round => round.totals.candidates + [round.totals.exhausted])
  max(tallies.map(tally => tally.votes).max() else 0, complete.quota)
}
