// Sorts the board's papers into what's drawn: the piles in each column, and the parcels to carry.
import ./board { Board, Parcel, parcel_of }
import ./contest { Candidate }
import ./count { Count }
import ./papers { Column }
import ./votes { Thousandths, Value }

// Papers that reached a column from the same candidate, at the same value. First choices have no
// sender.
pub data Pile { sender: Candidate?, value: Value, papers: Size }

pub fn Pile.worth(self) -> Thousandths { @papers * @value }

// The earliest to arrive is first, and so lies at the bottom.
pub fn piles_in(count: Count, column: Column) -> List<Pile> {
  var sizes = Map<(Candidate?, Value), Size>()
  for bundle in count.board.bundles {
    if bundle.column == column {
      sizes.get_or_insert((bundle.sender, bundle.value), 0) += bundle.papers
    }
  }

  piles = sizes.map(((sender, value), papers) => Pile { sender, value, papers })
  piles.sorted_by(pile => (count.round_of_arrival(pile.sender), -pile.value))
}

// The most votes that any column holds at any time, which sets the scale for drawing them all.
pub fn tallest_column(complete: Count) -> Thousandths {
  tallies = complete.rounds.flat_map(round => round.totals.candidates + [round.totals.exhausted])
  max(tallies.map(tally => tally.votes).max() else 0, complete.quota)
}

// A parcel, with its number of papers and the ranking on the one that lies on top.
pub data Waiting { parcel: Parcel, papers: Size, top: List<Candidate> }

// The largest parcel is first. Each has on top the paper that takes the most reading.
pub fn waiting_parcels(board: Board) -> List<Waiting> {
  var found = Map<Parcel, Waiting>()
  for bundle in board.bundles {
    parcel = parcel_of(bundle, board.standings) else continue
    edit waiting = found.get_or_insert(parcel, Waiting { parcel, papers: 0, top: bundle.ranking })
    waiting.papers += bundle.papers
    if depth(bundle.ranking, parcel.next) > depth(waiting.top, parcel.next) {
      waiting.top = bundle.ranking
    }
  }

  found.values().sorted_by(waiting => -waiting.papers)
}

// How many choices have to be passed over to reach this column.
fn depth(ranking: [Candidate], column: Column) -> Size {
  ranking.find_where(choice => column == :candidate(choice)) else ranking.size
}
