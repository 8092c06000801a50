// Sorts the board's papers into what's drawn: the piles in each column, and the parcels to carry.
import ./board { Board, Parcel, parcel_of }
import ./contest { Candidate }
import ./count { Count }
import ./papers { Bundle, Column, Standing, is_next_choice }
import ./votes { Thousandths, Value }

// Papers that reached a column from the same candidate, at the same value. First choices have no
// sender.
pub data Pile { sender: Candidate?, value: Value, papers: Size }

pub fn Pile.worth(self) -> Thousandths { @papers * @value }

spec fn papers_from(bundles: [Bundle], column: Column, sender: Candidate?, value: Value) -> Int {
  bundles.sum(it => if it.sender == sender and it.value == value {
    it.papers_in(column)
  } else {
    0
  })
}

spec fn worth_of(sizes: Map<(Candidate?, Value), Size>) -> Int {
  sizes.entry_list().sum(entry => entry.value * entry.key.1)
}

// The earliest to arrive is first, and so lies at the bottom.
pub fn piles_in(count: Count, column: Column) -> List<Pile> {
  spec bundles = count.board.bundles

  // Each pile has just the papers that its label says, and there's one for each label.
  claim every pile in result {
    0 < pile.papers == papers_from(bundles, column, pile.sender, pile.value)
  }

  claim result.all_distinct(pile => (pile.sender, pile.value))

  // Together they have all of the column's papers, and all of their value.
  claim result.sum(pile => pile.papers) == bundles.sum(bundle => bundle.papers_in(column))
  claim result.sum(pile => pile.papers * pile.value)
    == bundles.sum(bundle => bundle.worth_in(column))

  var sizes = Map<(Candidate?, Value), Size>()
  for at, bundle in count.board.bundles {
    spec done = bundles[..at]

    invariant every label: (Candidate?, Value) {
      (sizes.get(label) else 0) == papers_from(done, column, label.0, label.1)
    }

    invariant every _, papers in sizes { papers > 0 }
    invariant sizes.entry_list().sum(entry => entry.value) == done.sum(it => it.papers_in(column))
    invariant worth_of(sizes) == done.sum(it => it.worth_in(column))

    if bundle.column == column {
      spec before = sizes
      spec had = sizes.get((bundle.sender, bundle.value)) else 0
      sizes.get_or_insert((bundle.sender, bundle.value), 0) += bundle.papers
      proof map_sum_with(
        before.entry_list(),
        (bundle.sender, bundle.value),
        had + bundle.papers,
        entry => entry.value * entry.key.1,
      )
      prove (had + bundle.papers) * bundle.value == had * bundle.value + bundle.worth_in(column)
    }
  }

  piles = sizes.map(((sender, value), papers) => Pile { sender, value, papers })
  prove every at, entry in sizes.entry_list() {
    piles[at].papers * piles[at].value == entry.value * entry.key.1
  }

  prove piles.map(pile => pile.papers * pile.value)
    == sizes.entry_list().map(entry => entry.value * entry.key.1)
  prove piles.sum(pile => pile.papers * pile.value) == worth_of(sizes)
  piles.sorted_by(pile => (count.round_of_arrival(pile.sender), -pile.value))
}

// The most votes that any column holds at any time, which sets the scale for drawing them all.
pub fn tallest_column(complete: Count) -> Thousandths {
  tallies = complete.rounds.flat_map(round => round.totals.candidates + [round.totals.exhausted])
  max(tallies.map(tally => tally.votes).max() else 0, complete.quota)
}

// A parcel, with its number of papers and the ranking on the one that lies on top.
pub data Waiting { parcel: Parcel, papers: Size, top: List<Candidate> }

spec fn papers_of(parcel: Parcel, bundles: [Bundle], standings: [Standing]) -> Int {
  bundles.sum(it => if parcel_of(it, standings) == parcel { it.papers } else { 0 })
}

spec fn has_own_top(waiting: Waiting, board: Board) -> Bool {
  any bundle in board.bundles {
    bundle.ranking == waiting.top and parcel_of(bundle, board.standings) == waiting.parcel
  }
}

// The largest parcel is first. Each has on top the paper that takes the most reading.
pub fn waiting_parcels(board: Board) -> List<Waiting> {
  // Every waiting paper is in just one of them.
  claim every bundle in board.bundles {
    if parcel_of(bundle, board.standings) is some(parcel) {
      any waiting in result { waiting.parcel == parcel }
    }
  }

  claim result.all_distinct(waiting => waiting.parcel)

  // Each has the number of papers that it says, and the paper on top is one of its own.
  claim every waiting in result {
    waiting.papers == papers_of(waiting.parcel, board.bundles, board.standings)
      and has_own_top(waiting, board)
  }

  // So whoever reads the top paper rightly carries the parcel to the right column.
  claim every waiting in result {
    is_next_choice(waiting.top, board.standings, waiting.parcel.next)
  }

  var found = Map<Parcel, Waiting>()
  for at, bundle in board.bundles {
    spec done = board.bundles[..at]

    invariant every it in done {
      if parcel_of(it, board.standings) is some(its) { found.has(its) }
    }

    invariant every other: Parcel {
      (found.get(other)?.papers else 0) == papers_of(other, done, board.standings)
    }

    invariant every label, it in found { it.parcel == label and has_own_top(it, board) }

    parcel = parcel_of(bundle, board.standings) else continue
    edit waiting = found.get_or_insert(parcel, Waiting { parcel, papers: 0, top: bundle.ranking })
    waiting.papers += bundle.papers
    if depth(bundle.ranking, parcel.next) > depth(waiting.top, parcel.next) {
      waiting.top = bundle.ranking
    }
  }

  found.values().sorted_by(waiting => -waiting.papers)
}

// How many choices have to be passed over to reach this column.
fn depth(ranking: [Candidate], column: Column) -> Size {
  ranking.find_where(choice => column == :candidate(choice)) else ranking.size
}
