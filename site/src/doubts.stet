// Some lines can be read in two ways, and only the rest of the text shows that they've been read
// wrongly.
import ./cells { Cell, cells_of, is_filled }
import ./contest { Candidate }
import ./grids { is_number_above }
import ./lines { Line, listed_in }
import ./mistakes { Mistake, Problem }
import ./rankings { RankingLine }
import ./spelling { key_of }

// How a line was read. Its ranking has every name as it was written, even after a break.
pub data Taken { line: Size, ranking: List<Candidate>, may_open_with_sign: Bool }

// A name such as "SMITH, Ann", whose parts have been read as candidates too.
data Split { name: Text, parts: List<Candidate> }

// A grid's papers, and how many of them have a number in each column that's too high to be a
// preference.
pub type HighNumbers { papers: Size, in_column: List<Size> }

const fewest_row_numbers = 3
const fewest_serial_papers = 3
const zeros = ascii_set("0")

// If these rankings' numbers look like row numbers, the first line that has one is refused.
pub fn row_numbers(rankings: [Line]) -> List<Problem> {
  var first: Size? = none, previous = "", seen = 0
  for line in rankings {
    written = RankingLine(line.text) catch _ { continue }

    // They're compared as digits, since a paper's serial number may not fit an Int.
    number = (written.bare_number() else continue).trim_start_chars(zeros)
    if seen == 0 {
      first = line.number
    } else if (number.size, number) <= (previous.size, previous[..]) {
      return []
    }

    previous = number
    seen += 1
  }

  line = first else return []
  if seen >= fewest_row_numbers { [Problem { line, mistake: :row_numbers }] } else { [] }
}

pub fn HighNumbers.new(columns: Size) -> HighNumbers {
  HighNumbers { papers: 0, in_column: List.filled(columns, 0) }
}

pub fn HighNumbers.add(edit self, row: [Cell]) {
  columns = @in_column.size
  @papers += 1

  // A row that runs past the headings may have its serial number under a candidate's name.
  if row.size > columns and row[columns..].any(is_filled) { return }
  for column, cell in row {
    if is_number_above(cell, columns) { @in_column[column] += 1 }
  }
}

pub fn HighNumbers.first_serial_column(self) -> Size? {
  if @papers < fewest_serial_papers { return none }
  @in_column.find_where(high => 2 * high > @papers)
}

// The first of these rankings is refused if it looks like a heading.
pub fn heading(rankings: [Line]) -> List<Problem> {
  if rankings.size < 2 or rankings[0].is_rejected { return [] }

  // There's no telling who is on a line with an unclosed quote, until it's mended.
  is_heading = is_row_of_strangers(rankings[0], rankings[1..]) catch _ { false }
  if is_heading { [Problem { line: rankings[0].number, mistake: :heading }] } else { [] }
}

// The names on lines that are refused count too, since a heading's can use up the room for theirs.
fn is_row_of_strangers(first: Line, others: [Line]) -> Bool {
  row = RankingLine(first.text)
  if not row.is_row_of_names() { return false }
  keys = row.filled_cells().map(cell => key_of(cell.text))
  var seen = Set<Text>()
  for line in others {
    if listed_in(line.text) is not none { return false }
    for cell in RankingLine(line.text).filled_cells() {
      if seen.add(cell.text) and keys.has(key_of(cell.text)) { return false }
    }
  }

  true
}

// The lines where a times sign may have been read as a name, or one name as several.
pub fn misread_names(lines: [Taken], names: [Text]) -> List<Problem> {
  surely_named = surely_named_in(lines)
  splits = names.filter_map(name => split_of(name, names))
  lines.filter_map(taken => {
    first = taken.ranking[0]
    mistake = if surely_named.has(first) {
      Mistake.split_name((try splits.first_where(it => has_run(taken.ranking, it.parts))).name)
    } else {
      Mistake.sign_or_name(names[first])
    }

    Problem { line: taken.line, mistake }
  })
}

fn surely_named_in(lines: [Taken]) -> Set<Candidate> {
  var named = Set<Candidate>()
  for taken in lines {
    for at, choice in taken.ranking {
      if at > 0 or not taken.may_open_with_sign { _ = named.add(choice) }
    }
  }

  named
}

fn split_of(name: Str, names: [Text]) -> Split? {
  // Without its quotes this name would be refused, so it can't have been read in parts.
  cells = cells_of(name) catch _ { return none }
  var parts = List<Candidate>()
  for cell in cells {
    if cell.text.is_empty() { continue }
    parts.push(try names.find_where(other => key_of(other) == key_of(cell.text)))
  }

  if parts.size > 1 { Split { name, parts } } else { none }
}

fn has_run(ranking: [Candidate], run: [Candidate]) -> Bool {
  ranking.find(run[0]) is some(start) and ranking[start..].starts_with(run)
}
