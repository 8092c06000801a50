// The parts of a line such as "12 x Ann > Bob".
import ./cells {
  Cell, cells_of_ranking, digits, is_filled, starts_with_quote, starts_with_separator,
}
import ./contest { Papers }
import ./mistakes { Mistake }
import ./names { names_parted_alike }

// What may stand between a number and the names. An x or a × is `times`, and a * or a : is `loose`,
// since it could follow a row number too.
type Sign = times | loose

// The text is its `number`, which may have no digits, then any sign, and then the `rest`.
pub type RankingLine { text: Str, number: Str, sign: Sign?, rest: Str }

// It fails if a quote that isn't closed hides whether an x is a sign.
pub fn RankingLine.new(line: Str) -> RankingLine {
  text = line.trim()
  after_number = text.trim_start_chars(digits)
  number = text[..text.size - after_number.size]
  if not number.is_empty() and split_sign(after_number.trim_start()) is some((sign, rest)) {
    return RankingLine { text, number, sign, rest }
  }

  RankingLine { text, number, sign: none, rest: after_number }
}

fn split_sign(text: Str) -> (Sign, Str)? {
  if text.strip_prefix("×") is some(rest) { return (:times, rest) }
  if text.starts_with("*") or text.starts_with(":") { return (:loose, text[1..]) }

  // An x may also begin a name, or be one.
  rest = text.strip_prefix("x") else try text.strip_prefix("X")
  if not (rest.starts_with(" ") or starts_with_quote(rest)) { return none }
  if is_filled(cells_of_ranking(rest)[0]) { (:times, rest) } else { none }
}

// The number of papers, as in "12 x Ann", "12: Ann" or "12, Ann".
pub fn RankingLine.copies(self) -> Papers {
  if @number.is_empty() { return 1 }
  is_set_off =
    @sign is not none or @rest.is_empty() or @rest[0] == ' ' or starts_with_separator(@rest)
  if not is_set_off { fail Mistake.not_a_name(cells_of_ranking(@text)[0].text) }
  copies = @number.to_int() else fail Mistake.too_many_papers
  if copies == 0 { fail Mistake.no_copies }
  Papers.of(copies) else fail Mistake.too_many_papers
}

// The names in a ranking, each with its place from 1. Those that are joined by = share a place.
pub fn RankingLine.choices(self) -> (List<Text>, List<Int>) {
  cells = cells_of_ranking(@rest)
  var places = List<Int>(), place = 1
  for at, cell in cells {
    is_tied = cell.ended_by == :equals
    if is_tied and not (is_filled(cell) and is_filled(cells[at + 1])) { fail Mistake.stray_equals }
    if not is_filled(cell) { continue }
    places.push(place)
    if not is_tied { place += 1 }
  }

  (names_parted_alike(cells), places)
}

// The cells that would hold the names, whether or not they can all be names.
pub fn RankingLine.filled_cells(self) -> List<Cell> { cells_of_ranking(@rest).filter(is_filled) }

// In "12,x,Ann", the x is read as the first choice, but may be a times sign. An arrow after it
// would show that it's a name.
pub fn RankingLine.may_open_with_sign(self) -> Bool {
  if @number.is_empty() or @sign is not none { return false }
  first = cells_of_ranking(@rest).first_where(is_filled) else return false
  first.text.cut(' ').0 is "x" | "X" | "×" | "*" | ":" and first.ended_by != :arrow
}

// Its digits, unless an x or a × shows that they're a number of papers.
pub fn RankingLine.bare_number(self) -> Str? {
  if @number.is_empty() or @sign == :times { none } else { @number }
}

// Two or more names with no number of papers, parted as a spreadsheet's cells are.
pub fn RankingLine.is_row_of_names(self) -> Bool {
  places = @filled_cells().filter(cell => cell.ended_by != :equals)
  @number.is_empty() and places.size >= 2 and places[0].ended_by != :arrow
}
