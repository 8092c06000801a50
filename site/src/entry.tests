import ./count { Count }

fn winners_of(entry: Entry) -> List<Text> {
  contest = entry.contest()
  Count.complete(contest).winners().map(winner => contest.names[winner])
}

test "the samples elect whom a separate program said they would" {
  expect winners_of(book_club) == ["Emma", "Beloved"]
  expect winners_of(harbour) == ["Amara", "Greta", "Dev"]
  expect winners_of(riverside) == ["Silva", "Quinn", "Okafor", "Tuiasosopo"]
}

test "an entry that can't be counted says why" {
  expect Entry { ..harbour, ballots: "Ann > Ann\nBob" }.contest() fails Obstacle.unread_lines
  expect Entry { ..harbour, ballots: "Candidates: Ann, Bob" }.contest() fails Obstacle.no_papers
  expect Entry { ..harbour, ballots: "3 x Ann" }.contest() fails Obstacle.one_candidate
  expect Entry { ..harbour, seats: each(0, 7) }.contest() fails Obstacle.seats(6)
}
