// Some lines can be read in two ways, and only the rest of the text shows that they've been read
// wrongly. A list of the candidates leaves no such doubt.
import ./cells { cells_of }
import ./contest { Candidate }
import ./lines { Mistake, Problem }
import ./spelling { key_of }

// How a line was read.
pub data Taken { line: Size, ranking: List<Candidate>, may_open_with_sign: Bool }

// A name such as "SMITH, Ann", whose parts have been read as candidates too.
data Split { name: Text, parts: List<Candidate> }

pub fn doubts(lines: [Taken], names: [Text]) -> List<Problem> {
  surely_named = surely_named_in(lines)
  splits = names.filter_map(name => split_of(name, names))
  lines.filter_map(taken => {
    first = taken.ranking[0]
    mistake = if surely_named.has(first) {
      Mistake.split_name((try splits.first_where(it => has_run(taken.ranking, it.parts))).name)
    } else {
      Mistake.sign_or_name(names[first])
    }

    Problem { line: taken.line, mistake }
  })
}

fn surely_named_in(lines: [Taken]) -> Set<Candidate> {
  var named = Set<Candidate>()
  for taken in lines {
    for at, choice in taken.ranking {
      if at > 0 or not taken.may_open_with_sign { _ = named.add(choice) }
    }
  }

  named
}

fn split_of(name: Str, names: [Text]) -> Split? {
  // Without its quotes this name would be refused, so it can't have been read in parts.
  cells = cells_of(name) catch _ { return none }
  var parts = List<Candidate>()
  for cell in cells {
    if cell.text.is_empty() { continue }
    parts.push(try names.find_where(other => key_of(other) == key_of(cell.text)))
  }

  if parts.size > 1 { Split { name, parts } } else { none }
}

fn has_run(ranking: [Candidate], run: [Candidate]) -> Bool {
  ranking.find(run[0]) is some(start) and ranking[start..].starts_with(run)
}
