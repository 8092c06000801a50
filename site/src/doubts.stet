// Some lines can be read in two ways, and only the rest of the text shows that they've been read
// wrongly. A list of the candidates leaves no such doubt.
import ./contest { Candidate }
import ./lines { Mistake, Problem }

// How a line was read.
pub data Taken { line: Size, ranking: List<Candidate>, may_open_with_sign: Bool }

pub fn doubts(lines: [Taken], names: [Text]) -> List<Problem> {
  var surely_named = Set<Candidate>()
  for taken in lines {
    for at, choice in taken.ranking {
      if at > 0 or not taken.may_open_with_sign { _ = surely_named.add(choice) }
    }
  }

  lines.filter_map(taken => {
    first = taken.ranking[0]
    if surely_named.has(first) { return none }
    Problem { line: taken.line, mistake: Mistake.sign_or_name(names[first]) }
  })
}
