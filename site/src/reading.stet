// Reads pasted ballots. They're either rankings, such as "12 x Ann > Bob", or a spreadsheet's grid,
// which has a row of names and then a row of preference numbers for each paper.
import ./cells { Separator, has_only_blanks }
import ./contest { Ballot, Candidate, Papers, max_papers }
import ./doubts { HighNumbers, Taken, doubts, first_row_number, looks_like_heading }
import ./grids {
  cells_of_row, headings_in, names_above_grid, numbers_in, opens_grid, separator_of_grid,
}
import ./lines { Line, lines_with_content, listed_in }
import ./mistakes { Mistake, Problem }
import ./names { has_stray_mark, names_in }
import ./preferences { Marks, Preference, in_order, up_to_break }
import ./rankings { RankingLine }
import ./spelling { as_seen, key_of }

pub const max_candidates = 24

// The names and ballots can't be relied on until there are no problems.
pub data Reading {
  names: List<Text>,
  ballots: List<Ballot>,
  // How many of the valid papers had marks after a break.
  cut_short: Size,
  rejected: Map<Marks, Papers>,
  problems: List<Problem>,
}

type Reader {
  names: List<Text> = [],
  // Each name's `key_of`, in the same order.
  keys: List<Text> = [],
  // Once the candidates have been listed, any other name is taken for a slip.
  is_list_closed: Bool = false,
  // A grid's headings decide what parts the cells below them.
  separator: Separator? = none,
  high_numbers: HighNumbers = HighNumbers(0),
  piles: Map<List<Candidate>, Papers> = Map(),
  rejected: Map<Marks, Papers> = Map(),
  papers: Size = 0,
  cut_short: Size = 0,
  taken: List<Taken> = [],
}

pub fn read_ballots(text: Str) -> Reading {
  lines = lines_with_content(text)
  is_grid = opens_grid(lines)

  // A line is refused for one reason, which is the last that's found.
  var reader = Reader {}, mistakes = Map<Size, Mistake>()
  for line in lines {
    reader.read_line(line, is_grid) catch mistake {
      mistakes[line.number] = mistake

      // Without its headings, nothing in a grid can be read.
      if is_grid and not reader.is_list_closed { break }
    }
  }

  if not is_grid and first_row_number(lines) is some(line) { mistakes[line] = :row_numbers }
  if reader.high_numbers.first_serial_column() is some(column) {
    mistakes[lines[0].number] = :serial_numbers(reader.names[column])
  }

  if not reader.is_list_closed {
    if lines.first() is some(first)
        and not mistakes.has(first.number)
        and looks_like_heading(first, lines[1..]) {
      mistakes[first.number] = :heading
    }

    for doubt in doubts(reader.taken, reader.names) { mistakes[doubt.line] = doubt.mistake }
  }

  problems = mistakes.map((line, mistake) => Problem { line, mistake }).sorted_by(it => it.line)
  ballots = reader.piles.map((ranking, papers) => Ballot { ranking, papers })
  Reading {
    names: reader.names,
    ballots,
    cut_short: reader.cut_short,
    rejected: reader.rejected,
    problems,
  }
}

fn Reader.read_line(edit self, line: Line, is_grid: Bool) {
  text = line.text
  if line.is_rejected {
    if has_only_blanks(text) or listed_in(text) is not none { fail Mistake.nothing_rejected }
  } else if text.trim().starts_with("#") {
    fail Mistake.note_or_paper
  }

  if listed_in(text) is some(names) {
    @list_candidates(if is_grid { names_above_grid(names) } else { names_in(names) })
  } else if is_grid and not @is_list_closed {
    @separator = separator_of_grid(text)
    @list_candidates(headings_in(text, @separator))
  } else if is_grid {
    row = cells_of_row(text, @separator)
    @high_numbers.add(row)
    @add(numbers_in(row, @names.size), 1, line.is_rejected)
  } else {
    written = RankingLine(text)
    copies = written.copies()
    (names, places) = written.choices()
    if not @is_list_closed and names.first_where(it => has_stray_mark(it)) is some(name) {
      fail Mistake.stray_mark(name)
    }

    ranking = @ranking_of(names)
    numbers =
      List.filled_by(ranking.size, at => Preference { number: places[at], candidate: ranking[at] })
    @add(numbers, copies, line.is_rejected)
    @taken.push(Taken {
      line: line.number,
      ranking,
      may_open_with_sign: written.may_open_with_sign(),
    })
  }
}

fn Reader.list_candidates(edit self, names: [Text]) {
  if not @names.is_empty() { fail Mistake.late_list }
  _ = @ranking_of(names)
  @is_list_closed = true
  @high_numbers = HighNumbers(names.size)
}

fn Reader.ranking_of(edit self, names: [Text]) -> List<Candidate> {
  var ranking = List<Candidate>()
  for name in names {
    candidate = @candidate_named(name)
    if ranking.has(candidate) { fail Mistake.repeated(name) }
    ranking.push(candidate)
  }

  ranking
}

fn Reader.candidate_named(edit self, name: Str) -> Candidate {
  if @names.find(name) is some(known) { return known }
  key = key_of(name)
  if @keys.find(key) is some(known) { return known }
  if @is_list_closed { fail Mistake.unknown(name) }
  if @names.size == max_candidates { fail Mistake.too_many_candidates }
  @names.push(name)
  @keys.push(key)
  @names.size - 1
}

fn Reader.add(edit self, numbers: [Preference], copies: Papers, is_rejected: Bool) {
  if @papers + copies > max_papers { fail Mistake.too_many_papers }
  @papers += copies
  marks = in_order(numbers)
  ranking = up_to_break(marks)
  if is_rejected or ranking.is_empty() {
    @rejected[marks] = (@rejected.get(marks).map(papers => Int(papers)) else 0) + copies
  } else {
    @piles[ranking] = (@piles.get(ranking).map(papers => Int(papers)) else 0) + copies
    if ranking.size < marks.size { @cut_short += copies }
  }
}
