// The parts of a line such as "12 x Ann > Bob".
import ./cells {
  Cell, cells_of_ranking, digits, is_filled, starts_with_quote, starts_with_separator,
}
import ./contest { Papers }
import ./mistakes { Mistake }
import ./names { names_parted_alike }

// The digits that a line begins with, and what follows them.
fn split_number(line: Str) -> (Str, Str) {
  text = line.trim()
  rest = text.trim_start_chars(digits)
  (text[..text.size - rest.size], rest)
}

fn after_times_sign(text: Str) -> Str? {
  for sign in ["×", "*", ":"] {
    if text.strip_prefix(sign) is some(rest) { return rest }
  }

  // An x may also begin a name, or be one.
  rest = text.strip_prefix("x") else try text.strip_prefix("X")
  if not (rest.starts_with(" ") or starts_with_quote(rest)) { return none }
  if is_filled(cells_of_ranking(rest)[0]) { rest } else { none }
}

// Takes the number of papers off the front of a line, as in "12 x Ann", "12: Ann" or "12, Ann".
pub fn split_copies(line: Str) -> (Papers, Str) {
  (number, rest) = split_number(line)
  if number.is_empty() { return (1, rest) }

  names = after_times_sign(rest.trim_start()) else rest
  if names == rest and not (rest.is_empty() or rest[0] == ' ' or starts_with_separator(rest)) {
    fail Mistake.not_a_name(cells_of_ranking(line.trim())[0].text)
  }

  if number.to_int() == 0 { fail Mistake.no_copies }
  copies = Papers.of(number.to_int() else fail Mistake.too_many_papers)
  (copies else fail Mistake.too_many_papers, names)
}

// The names in a ranking, each with its place from 1. Those that are joined by = share a place.
pub fn choices_in(line: Str) -> (List<Text>, List<Int>) {
  cells = cells_of_ranking(line)
  var places = List<Int>(), place = 1
  for at, cell in cells {
    is_tied = cell.ended_by == :equals
    if is_tied and not (is_filled(cell) and is_filled(cells[at + 1])) { fail Mistake.stray_equals }
    if not is_filled(cell) { continue }
    places.push(place)
    if not is_tied { place += 1 }
  }

  (names_parted_alike(cells), places)
}

// In "12,x,Ann", the x is read as the first choice, but may be a times sign. An arrow after it
// would show that it's a name.
pub fn may_open_with_sign(line: Str) -> Bool {
  (number, rest) = split_number(line)
  if number.is_empty() or after_times_sign(rest.trim_start()) is not none { return false }
  first = cells_of_ranking(rest).first_where(is_filled) else return false
  first.text.cut(' ').0 is "x" | "X" | "×" | "*" | ":" and first.ended_by != :arrow
}

// The digits that a line begins with, unless an x or a × shows that they're a number of papers.
pub fn bare_number(line: Str) -> Str? {
  (number, rest) = split_number(line)
  if number.is_empty() { return none }
  after = rest.trim_start()
  if after.starts_with("*") or after.starts_with(":") { return number }
  if (after_times_sign(after) catch _ { return none }) is none { number } else { none }
}

// Two or more names with no number of papers, parted as a spreadsheet's cells are.
pub fn is_row_of_names(line: Str) -> Bool {
  cells = cells_of_ranking(line) catch _ { return false }
  filled = cells.filter(cell => is_filled(cell) and cell.ended_by != :equals)
  split_number(line).0.is_empty() and filled.size >= 2 and filled[0].ended_by != :arrow
}

// The cells that would hold a ranking's names, whether or not they can all be names.
pub fn cells_after_number(line: Str) -> List<Cell> {
  (number, rest) = split_number(line)
  cells_of_ranking(
    if number.is_empty() { rest } else { after_times_sign(rest.trim_start()) else rest }
  ).filter(is_filled)
}
