// Ballot papers as they lie on the table: where they are, what they're worth and where they go
// next.
import json { Json }
import ./contest { Candidate, Papers }
import ./votes { Thousandths, Value }

// The rejected papers stay with the contest, so the board never has any in their column.
pub type Column = candidate(Candidate) | exhausted | rejected
pub Column is Json

pub fn Column.owner(self) -> Candidate? {
  if self is :candidate(candidate) { candidate } else { none }
}

// Its position on the table, where the exhausted and rejected columns come after the candidates'.
pub fn Column.place(self, candidates: Size) -> Size {
  match self {
    :candidate(candidate) => candidate
    :exhausted => candidates
    :rejected => candidates + 1
  }
}

pub fn Column.name(self, names: [Text]) -> Text {
  match self {
    :candidate(candidate) => names[candidate]
    :exhausted => "Exhausted"
    :rejected => "Rejected"
  }
}

// A winner is `settled` once they've kept a quota and let their papers go at a reduced value.
pub type Standing = continuing | elected | settled(kept: Thousandths) | eliminated

pub fn Standing.has_seat(self) -> Bool { self is :elected | :settled(_) }

pub fn Standing.lets_papers_go(self) -> Bool { self is :eliminated | :settled(_) }

pub fn Standing.kept(self) -> Thousandths {
  if self is :settled(kept) { kept } else { 0 }
}

// Papers that are marked alike, and so always travel together. `value` is that of each paper, and
// `sender` is the candidate whom they last left.
pub data Bundle {
  ranking: List<Candidate>,
  papers: Papers,
  value: Value,
  column: Column,
  sender: Candidate? = none,
}

pub fn Bundle.worth(self) -> Thousandths { @papers * @value }

pub fn Bundle.is_with(self, candidate: Candidate) -> Bool { @column == :candidate(candidate) }

pub fn Bundle.papers_with(self, candidate: Candidate) -> Size {
  if @is_with(candidate) { @papers } else { 0 }
}

pub fn Bundle.worth_to(self, candidate: Candidate) -> Thousandths {
  if @is_with(candidate) { @worth() } else { 0 }
}

pub spec fn Bundle.papers_in(self, column: Column) -> Int {
  if @column == column { @papers } else { 0 }
}

pub spec fn Bundle.worth_in(self, column: Column) -> Int {
  if @column == column { @worth() } else { 0 }
}

pub fn is_continuing(standings: [Standing], candidate: Candidate) -> Bool {
  candidate < standings.size and standings[candidate] == :continuing
}

// Whether a paper in this column is with the voter's highest choice who is still in the count, or
// is exhausted because there's nobody left.
pub spec fn is_next_choice(ranking: [Candidate], standings: [Standing], column: Column) -> Bool {
  match column {
    :exhausted => every choice in ranking { standings.get(choice) != some(:continuing) }
    :rejected => false
    :candidate(chosen) => any at in 0..ranking.size {
      ranking[at] == chosen
        and standings.get(chosen) == some(:continuing)
        and every earlier in 0..at { standings.get(ranking[earlier]) != some(:continuing) }
    }
  }
}

pub fn next_choice(ranking: [Candidate], standings: [Standing]) -> Column {
  claim is_next_choice(ranking, standings, result)
  claim if result is :candidate(chosen) { standings.get(chosen) == some(:continuing) }

  for choice in ranking {
    if is_continuing(standings, choice) { return :candidate(choice) }
  }

  :exhausted
}

expect next_choice([2, 0, 1], [:elected, :continuing, :eliminated]) == :candidate(1)
expect next_choice([2, 0], [:settled(1000), :continuing, :eliminated]) == :exhausted
