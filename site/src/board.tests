import ./contest { Ballot }

const ann = 0
const bob = 1
const cat = 2

fn example() -> Board {
  Board(Contest {
    names: ["Ann", "Bob", "Cat"],
    seats: 2,
    ballots: [
      Ballot { ranking: [ann, bob, cat], papers: 4 },
      Ballot { ranking: [ann], papers: 3 },
      Ballot { ranking: [bob, ann, cat], papers: 2 },
      Ballot { ranking: [cat], papers: 2 },
    ],
  })
}

test "a surplus is shared among all the winner's papers, and the rest is shown as lost" {
  var board = example()
  board.elect(ann)
  board.settle(ann, 4000)

  // 3 votes over 7 papers is 0.428571… each.
  expect board.bundles.map(bundle => bundle.value) == [428, 428, 1000, 1000]
  expect board.lost == 4
}

test "a parcel goes only to its next continuing choice" {
  var board = example()
  board.elect(ann)
  board.eliminate(bob)
  parcel = Parcel { from: bob, next: :candidate(cat), value: 1000 }
  expect board.carry(parcel, :candidate(ann)) fails Refusal.already_elected
  expect board.carry(parcel, :candidate(bob)) fails Refusal.already_eliminated
  expect board.carry(parcel, :exhausted) fails Refusal.not_next_choice

  board.carry(parcel, :candidate(cat))
  expect board.held_by(cat) == 4000 and board.held_by(bob) == 0
  expect board.carry(parcel, :candidate(cat)) fails Refusal.not_waiting
}

test "a winner's papers can't be carried at full value" {
  var board = example()
  board.elect(ann)
  parcel = Parcel { from: ann, next: :candidate(bob), value: 1000 }
  expect board.carry(parcel, :candidate(bob)) fails Refusal.not_waiting
}

test "papers with no choices left are exhausted" {
  var board = example()
  board.eliminate(ann)
  board.carry_all()
  expect board.bundles[0].column == :candidate(bob)
  expect board.bundles[1].column == :exhausted
}
