// A contest as a person enters it, and a few to practice on.
import json { Json }
import ./contest { Contest }
import ./reading { Reading, read_ballots }

pub data Entry { title: Text, seats: Int, ballots: Text }
pub Entry is Json

// Why an entry can't be counted.
pub type Obstacle = unread_lines | no_papers | all_rejected | one_candidate | seats(most: Size)

pub fn Entry.contest(self) -> Contest { contest_from(read_ballots(@ballots), @seats) }

pub fn contest_from(reading: Reading, seats: Int) -> Contest {
  if not reading.problems.is_empty() { fail Obstacle.unread_lines }
  if reading.ballots.is_empty() and reading.rejected.is_empty() { fail Obstacle.no_papers }
  if reading.ballots.is_empty() { fail Obstacle.all_rejected }
  if reading.names.size < 2 { fail Obstacle.one_candidate }
  if not (1 <= seats < reading.names.size) { fail Obstacle.seats(reading.names.size - 1) }
  Contest { names: reading.names, seats, ballots: reading.ballots, rejected: reading.rejected }
}

const book_club_ballots: Str = embed "samples/book_club.txt"
const harbour_ballots: Str = embed "samples/harbour.txt"
const riverside_ballots: Str = embed "samples/riverside.txt"

// All three are made up.
pub const book_club = Entry { title: "Book club", seats: 2, ballots: book_club_ballots }
pub const harbour = Entry { title: "Harbour Ward", seats: 3, ballots: harbour_ballots }
pub const riverside = Entry { title: "Riverside Council", seats: 4, ballots: riverside_ballots }
pub const samples: List<Entry> = [book_club, harbour, riverside]
