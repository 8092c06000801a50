// Reads pasted ballots. They're either rankings, such as "12 x Ann > Bob", or a spreadsheet's grid,
// which has a row of names and then a row of preference numbers for each paper.
import ./cells { Separator }
import ./contest { Ballot, Candidate, Papers, max_papers }
import ./doubts { Taken, doubts, first_row_number, looks_like_heading }
import ./lines {
  Line, Mistake, Problem, has_only_blanks, headings_in, is_note, is_row_of_numbers, lines_in,
  listed_in, may_open_with_sign, names_above_grid, names_in, order_of_numbers, separator_of_grid,
  split_copies,
}
import ./spelling { as_seen, key_of }

pub const max_candidates = 24

// The names and ballots can't be relied on until there are no problems.
pub data Reading { names: List<Text>, ballots: List<Ballot>, problems: List<Problem> }

type Reader {
  names: List<Text> = [],
  // Each name's `key_of`, in the same order.
  keys: List<Text> = [],
  // Once the candidates have been listed, any other name is taken for a slip.
  is_list_closed: Bool = false,
  // A grid's headings decide what parts the cells below them.
  separator: Separator? = none,
  piles: Map<List<Candidate>, Papers> = Map(),
  papers: Size = 0,
  taken: List<Taken> = [],
}

pub fn read_ballots(text: Str) -> Reading {
  lines = lines_with_content(text)
  is_grid = lines.get(1) is some(second) and is_row_of_numbers(second.text)

  // A line is refused for one reason, which is the last that's found.
  var reader = Reader {}, mistakes = Map<Size, Mistake>()
  for line in lines {
    reader.read_line(line.text, line.number, is_grid) catch mistake {
      mistakes[line.number] = mistake

      // Without its headings, nothing in a grid can be read.
      if is_grid and not reader.is_list_closed { break }
    }
  }

  if not is_grid and first_row_number(lines) is some(line) { mistakes[line] = :row_numbers }
  if not reader.is_list_closed {
    if lines.first() is some(first)
        and not mistakes.has(first.number)
        and looks_like_heading(first, lines[1..]) {
      mistakes[first.number] = :heading
    }

    for doubt in doubts(reader.taken, reader.names) { mistakes[doubt.line] = doubt.mistake }
  }

  problems = mistakes.map((line, mistake) => Problem { line, mistake }).sorted_by(it => it.line)
  ballots = reader.piles.map((ranking, papers) => Ballot { ranking, papers })
  Reading { names: reader.names, ballots, problems }
}

fn lines_with_content(text: Str) -> List<Line> {
  lines = lines_in(text)
  List
    .filled_by(lines.size, at => Line { number: at + 1, text: as_seen(lines[at]) })
    .filter(line => not has_only_blanks(line.text) and not is_note(line.text))
}

fn Reader.read_line(edit self, line: Str, number: Size, is_grid: Bool) {
  if line.trim().starts_with("#") { fail Mistake.note_or_paper }
  if listed_in(line) is some(names) {
    @list_candidates(if is_grid { names_above_grid(names) } else { names_in(names) })
  } else if is_grid and not @is_list_closed {
    @separator = separator_of_grid(line)
    @list_candidates(headings_in(line, @separator))
  } else if is_grid {
    @add(order_of_numbers(line, @separator, @names.size), 1)
  } else {
    (copies, names) = split_copies(line)
    ranking = @ranking_of(names_in(names))
    @add(ranking, copies)
    @taken.push(Taken { line: number, ranking, may_open_with_sign: may_open_with_sign(line) })
  }
}

fn Reader.list_candidates(edit self, names: [Text]) {
  if not @names.is_empty() { fail Mistake.late_list }
  _ = @ranking_of(names)
  @is_list_closed = true
}

fn Reader.ranking_of(edit self, names: [Text]) -> List<Candidate> {
  var ranking = List<Candidate>()
  for name in names {
    candidate = @candidate_named(name)
    if ranking.has(candidate) { fail Mistake.repeated(name) }
    ranking.push(candidate)
  }

  ranking
}

fn Reader.candidate_named(edit self, name: Str) -> Candidate {
  if @names.find(name) is some(known) { return known }
  key = key_of(name)
  if @keys.find(key) is some(known) { return known }
  if @is_list_closed { fail Mistake.unknown(name) }
  if @names.size == max_candidates { fail Mistake.too_many_candidates }
  @names.push(name)
  @keys.push(key)
  @names.size - 1
}

fn Reader.add(edit self, ranking: List<Candidate>, copies: Papers) {
  if @papers + copies > max_papers { fail Mistake.too_many_papers }
  @piles[ranking] = (@piles.get(ranking).map(papers => Int(papers)) else 0) + copies
  @papers += copies
}

pub fn explain(mistake: Mistake) -> Text {
  match mistake {
    :no_names => "There are no names here."
    :not_a_name(text) => "“{text}” isn't a name. Write a line like 12 x Ann > Bob."
    :note_or_paper =>
      "Put a space after the # to make this a note, or quotes round a name that begins with #."
    :sign_or_name(name) =>
      "Is “{name}” a candidate? If so, list the candidates first. If not, write 12 x Ann > Bob."
    :split_name(name) => "{name} is one name on another line, so put quotes round it here too."
    :row_numbers => "These look like row numbers. Remove them, or write 12 x for several papers."
    :heading => "This looks like a heading. Remove it, or else list the candidates first."
    :unclosed_quote => "A name opens with a quote, and has none to close it."
    :mixed_separators => "These names are parted by more than one kind of mark. Put quotes round a name that holds a comma, as in \"SMITH, Ann\"."
    :equal_ranks => "Choices can't be ranked equally. Put > between them."
    :repeated(name) => "{name} appears twice."
    :unknown(name) => "{name} isn't in the list of candidates."
    :late_list => "The candidates can be listed only once, above the papers."
    :blank_heading => "Each column needs a candidate's name at its top."
    :uncertain_column =>
      "It isn't clear whose columns these numbers are in. Part them by one kind of mark."
    :bad_numbers => "Number the choices 1, 2, 3 and so on, with no gaps or repeats."
    :too_many_cells => "There's a number here with no candidate above it."
    :no_copies => "The number of papers has to be at least 1."
    :too_many_papers => "The table holds at most {max_papers.with_commas()} papers."
    :too_many_candidates => "The table holds at most {max_candidates} candidates."
  }
}
