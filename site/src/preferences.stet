// The numbers that a voter wrote, and how many of them count.
import json { Json }
import ./contest { Candidate }

pub data Preference { number: Int, candidate: Candidate }
pub Preference is Json

// All that's on a paper, in order of number and then of candidate. So papers that are marked alike
// have equal marks.
pub type Marks = List<Preference>

pub fn in_order(marks: [Preference]) -> Marks {
  claim is_permutation(result, marks) and is_in_order(result)

  marks.sorted_by(mark => (mark.number, mark.candidate))
}

spec fn is_in_order(marks: [Preference]) -> Bool {
  every later in 0..marks.size {
    every earlier in 0..later { marks[earlier].number <= marks[later].number }
  }
}

// The mark at this position has the number, and no other does.
spec fn is_only_one(marks: [Preference], at: Int, number: Int) -> Bool {
  0 <= at < marks.size and every other, mark in marks { (mark.number == number) == (other == at) }
}

// The choices before the first number that's skipped or repeated.
pub fn up_to_break(marks: [Preference]) -> List<Candidate> {
  claim if is_in_order(marks) and marks.all(mark => mark.number >= 1) {
    (every at, choice in result {
      is_only_one(marks, at, at + 1) and choice == marks[at].candidate
    }) and every at in 0..marks.size { not is_only_one(marks, at, result.size + 1) }
  }

  var ranking = List<Candidate>()
  for at, mark in marks {
    if mark.number != at + 1 or marks.get(at + 1)?.number == mark.number { break }
    ranking.push(mark.candidate)
  }

  ranking
}

pub fn numbered(ranking: [Candidate]) -> Marks {
  claim result.size == ranking.size
  claim every at, mark in result { mark.number == at + 1 and mark.candidate == ranking[at] }

  List.filled_by(ranking.size, at => Preference { number: at + 1, candidate: ranking[at] })
}
