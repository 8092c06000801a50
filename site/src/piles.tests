import ./helpers { Drawn }

// The last round in which these papers changed column, found by looking at each round's board.
fn last_move(boards: [Board], at: Size) -> Size {
  var round = boards.size
  while round > 1 and boards[round - 1].bundles[at].column == boards[round - 2].bundles[at].column {
    round -= 1
  }

  round
}

test "papers are dated by the round that brought them, and the earliest lie at the bottom" (
  drawn: Drawn,
) {
  contest = drawn.contest()
  count = Count.complete(contest)
  boards = List.filled_by(count.rounds.size, at => Count.after(contest, at + 1).board)
  for at, bundle in count.board.bundles {
    expect count.round_of_arrival(bundle.sender) == last_move(boards, at)
    rounds = piles_in(count, bundle.column).map(pile => count.round_of_arrival(pile.sender))
    expect rounds == rounds.sorted()
  }
}
