// Reads pasted ballots. They're either rankings, such as "12 x Ann > Bob", or a spreadsheet's grid,
// which has a row of names and then a row of preference numbers for each paper.
import ./cells { Separator }
import ./contest { Ballot, Candidate, Papers, max_papers }
import ./doubts { HighNumbers, Taken, heading, misread_names, row_numbers }
import ./grids {
  cells_of_row, headings_in, names_above_grid, numbers_in, opens_grid, separator_of_grid,
}
import ./lines { Line, lines_with_content, listed_in }
import ./mistakes { Mistake, Problem }
import ./names { has_stray_mark, names_in }
import ./preferences { Marks, Preference, in_order, up_to_break }
import ./rankings { RankingLine }
import ./spelling { key_of }

pub const max_candidates = 24

// The names and ballots can't be relied on until there are no problems.
pub data Reading {
  names: List<Text>,
  ballots: List<Ballot>,
  // How many of the valid papers had marks after a break.
  cut_short: Size,
  rejected: Map<Marks, Papers>,
  problems: List<Problem>,
}

type Reader {
  names: List<Text> = [],
  // Each name's `key_of`, in the same order.
  keys: List<Text> = [],
  // Once the candidates have been listed, any other name is taken for a slip.
  is_list_closed: Bool = false,
  piles: Map<List<Candidate>, Papers> = Map(),
  rejected: Map<Marks, Papers> = Map(),
  papers: Size = 0,
  cut_short: Size = 0,
}

pub fn read_ballots(text: Str) -> Reading {
  lines = lines_with_content(text)
  var reader = Reader {}
  problems = if opens_grid(lines) { reader.read_grid(lines) } else { reader.read_rankings(lines) }
  ballots = reader.piles.map((ranking, papers) => Ballot { ranking, papers })
  Reading {
    names: reader.names,
    ballots,
    cut_short: reader.cut_short,
    rejected: reader.rejected,
    problems,
  }
}

fn Reader.read_grid(edit self, lines: [Line]) -> List<Problem> {
  top = lines[0]

  // Without its headings, nothing in a grid can be read.
  separator = @read_headings(top) catch mistake { return [Problem { line: top.number, mistake }] }
  var problems = List<Problem>(), high_numbers = HighNumbers(@names.size)
  for line in lines[1..] {
    @read_row(line, separator, edit high_numbers) catch mistake {
      problems.push(Problem { line: line.number, mistake })
    }
  }

  if high_numbers.first_serial_column() is some(column) {
    problems.insert(0, Problem { line: top.number, mistake: :serial_numbers(@names[column]) })
  }

  problems
}

// Returns what parts the cells below them, which is none if any mark does.
fn Reader.read_headings(edit self, line: Line) -> Separator? {
  line.check_opening()
  if listed_in(line.text) is some(list) {
    @list_candidates(names_above_grid(list))
    return none
  }

  separator = separator_of_grid(line.text)
  @list_candidates(headings_in(line.text, separator))
  separator
}

fn Reader.read_row(edit self, line: Line, separator: Separator?, edit high_numbers: HighNumbers) {
  line.check_opening()
  if listed_in(line.text) is some(list) { return @list_candidates(names_above_grid(list)) }
  row = cells_of_row(line.text, separator)
  high_numbers.add(row)
  @add(numbers_in(row, @names.size), 1, line.is_rejected)
}

fn Reader.read_rankings(edit self, lines: [Line]) -> List<Problem> {
  var taken = List<Taken>(), unread = List<Problem>()
  for line in lines {
    @read_ranking(line, edit taken) catch mistake {
      unread.push(Problem { line: line.number, mistake })
    }
  }

  // A list of the candidates leaves no doubt about names, or about a heading.
  if @is_list_closed { return first_for_each_line(row_numbers(lines) + unread) }
  first_for_each_line(misread_names(taken, @names) + row_numbers(lines) + unread + heading(lines))
}

// A line is refused for one reason, which is the first of its problems in this list.
fn first_for_each_line(problems: [Problem]) -> List<Problem> {
  var refused = Set<Size>()
  problems.filter(problem => refused.add(problem.line)).sorted_by(problem => problem.line)
}

fn Reader.read_ranking(edit self, line: Line, edit taken: List<Taken>) {
  line.check_opening()
  if listed_in(line.text) is some(list) { return @list_candidates(names_in(list)) }
  written = RankingLine(line.text)
  copies = written.copies()
  (names, places) = written.choices()
  if not @is_list_closed and names.first_where(it => has_stray_mark(it)) is some(name) {
    fail Mistake.stray_mark(name)
  }

  ranking = @ranking_of(names)
  numbers =
    List.filled_by(ranking.size, at => Preference { number: places[at], candidate: ranking[at] })
  @add(numbers, copies, line.is_rejected)
  taken.push(Taken { line: line.number, ranking, may_open_with_sign: written.may_open_with_sign() })
}

fn Reader.list_candidates(edit self, names: [Text]) {
  if not @names.is_empty() { fail Mistake.late_list }
  _ = @ranking_of(names)
  @is_list_closed = true
}

fn Reader.ranking_of(edit self, names: [Text]) -> List<Candidate> {
  var ranking = List<Candidate>()
  for name in names {
    candidate = @candidate_named(name)
    if ranking.has(candidate) { fail Mistake.repeated(name) }
    ranking.push(candidate)
  }

  ranking
}

fn Reader.candidate_named(edit self, name: Str) -> Candidate {
  if @names.find(name) is some(known) { return known }
  key = key_of(name)
  if @keys.find(key) is some(known) { return known }
  if @is_list_closed { fail Mistake.unknown(name) }
  if @names.size == max_candidates { fail Mistake.too_many_candidates }
  @names.push(name)
  @keys.push(key)
  @names.size - 1
}

fn Reader.add(edit self, numbers: [Preference], copies: Papers, is_rejected: Bool) {
  if @papers + copies > max_papers { fail Mistake.too_many_papers }
  @papers += copies
  marks = in_order(numbers)
  ranking = up_to_break(marks)
  if is_rejected or ranking.is_empty() {
    @rejected[marks] = (@rejected.get(marks).map(papers => Int(papers)) else 0) + copies
  } else {
    @piles[ranking] = (@piles.get(ranking).map(papers => Int(papers)) else 0) + copies
    if ranking.size < marks.size { @cut_short += copies }
  }
}
