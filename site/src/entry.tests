import ./count { Count }

fn winners_of(entry: Entry) -> List<Text> {
  contest = entry.contest()
  Count.complete(contest).winners().map(winner => contest.names[winner])
}

test "the samples elect whom a separate program said they would" {
  expect winners_of(book_club) == ["Emma", "Beloved"]
  expect winners_of(harbour) == ["Amara", "Greta", "Dev"]
  expect winners_of(riverside) == ["Silva", "Quinn", "Okafor", "Tuiasosopo"]
}

test "an entry that can't be counted says why" {
  expect Entry { ..harbour, ballots: "Ann > Ann\nBob" }.contest() fails Obstacle.unread_lines
  expect Entry { ..harbour, ballots: "Candidates: Ann, Bob" }.contest() fails Obstacle.no_papers
  expect Entry { ..harbour, ballots: "3 x Ann" }.contest() fails Obstacle.one_candidate
  expect Entry { ..harbour, seats: each(0, 7) }.contest() fails Obstacle.seats(6)
}

fn papers_and_winners(ballots: Str, seats: Int) -> (Size, List<Text>) {
  entry = Entry { title: "", seats, ballots }
  (entry.contest().papers(), winners_of(entry))
}

test "numbers that fall, or that have an x, are still numbers of papers" {
  expect papers_and_winners("4,Ann,Bob\n3,Bob,Ann\n2,Bob", 1) == (9, ["Bob"])
  expect papers_and_winners("1 x Ann\n2 x Bob\n3 x Cat", 1) == (6, ["Cat"])
}

test "a paper that looks like a heading is counted under a list, or if it has arrows" {
  expect papers_and_winners("Candidates: Ann, Bob, Cat, Dan\nAnn,Bob\nCat,Dan\nCat", 1)
    == (3, ["Cat"])
  expect papers_and_winners("Ann > Bob\nCat > Dan\nCat", 1) == (3, ["Cat"])
  expect papers_and_winners("Ann,Bob\nCat,Dan\nCat", 1) fails Obstacle.unread_lines
}
