import ./entry { book_club }

const north = Entry { title: "North Ward", seats: 1, ballots: "4 x Ann\n3 x Bob" }

fn work_on(entry: Entry) -> Work { Work { entry, progress: Progress {} } }

test "ballots are my own as soon as they differ from a sample's" {
  edited = Entry { ..book_club, ballots: "{book_club.ballots}Emma" }
  expect Kept(work_on(edited)).last_own() == edited
  expect Kept(work_on(Entry { ..north, ballots: book_club.ballots })).last_own() is none
}

test "my own ballots are saved once, whether or not they're on the table" {
  var kept = Kept(work_on(book_club))
  for entry in [north, book_club, north] {
    if each(true, false) { kept.start(entry) } else { kept.show(work_on(entry)) }
    expect json.encode(kept).count("4 x Ann") == 1
  }
}
