// The parts of one line of pasted ballots.
import ./cells {
  Cell, Separator, cells_of, cells_of_ranking, starts_with_quote, starts_with_separator,
}
import ./contest { Papers }
import ./preferences { Preference }
import ./spelling { key_of }

pub type Mistake =
  | no_names
  | not_a_name(Text)
  | stray_mark(Text)
  | note_or_paper
  | sign_or_name(Text)
  | split_name(Text)
  | row_numbers
  | heading
  | serial_numbers(Text)
  | unclosed_quote
  | mixed_separators
  | stray_equals
  | nothing_rejected
  | repeated(Text)
  | unknown(Text)
  | late_list
  | blank_heading
  | uncertain_column
  | bad_numbers
  | too_many_cells
  | no_copies
  | too_many_papers
  | too_many_candidates

// Lines count from 1. If one begins with "Rejected:", its text is what follows that.
pub data Line { number: Size, text: Text, is_rejected: Bool }
pub data Problem { line: Size, mistake: Mistake }

const digits = ascii_set("0123456789")
const hashes = ascii_set("#")
const parts_of_number = ascii_set("0123456789.,")

// A line ends at LF, at CR LF or at CR alone, as it does in the form's field.
pub fn lines_in(text: Str) -> List<Text> {
  text.replace("\r\n", "\n").replace("\r", "\n").lines().map(line => line.text())
}

// A note begins with # and a space, or is nothing but those marks.
pub fn is_note(line: Str) -> Bool {
  text = line.trim()
  rest = text.trim_start_chars(hashes)
  rest != text and (rest.is_empty() or rest.starts_with(" "))
}

fn after_label(line: Str, key: Str) -> Str? {
  (label, rest) = line.cut(':')
  if rest is not none and key_of(label) == key { rest } else { none }
}

pub fn Line.new(number: Size, text: Str) -> Line {
  paper = after_label(text, "rejected")
  Line { number, text: paper else text, is_rejected: paper is not none }
}

// What follows "Candidates:", if the line begins with that.
pub fn listed_in(line: Str) -> Str? { after_label(line, "candidates") }

// The names in a list of candidates.
pub fn names_in(line: Str) -> List<Text> { names_parted_alike(cells_of(line)) }

// The names in a ranking, each with its place from 1. Those that are joined by = share a place.
pub fn choices_in(line: Str) -> (List<Text>, List<Int>) {
  cells = cells_of_ranking(line)
  var places = List<Int>(), place = 1
  for at, cell in cells {
    is_tied = cell.ended_by == :equals
    if is_tied and not (is_filled(cell) and is_filled(cells[at + 1])) { fail Mistake.stray_equals }
    if not is_filled(cell) { continue }
    places.push(place)
    if not is_tied { place += 1 }
  }

  (names_parted_alike(cells), places)
}

fn names_parted_alike(cells: [Cell]) -> List<Text> {
  names = names_among(cells)

  // A separator before the first name or after the last doesn't part any.
  first = cells.find_where(is_filled) else panic("there is a name")
  last = cells.find_last_where(is_filled) else panic("there is a name")
  if is_mixed(cells[first..last]) { fail Mistake.mixed_separators }
  names
}

pub fn is_filled(cell: Cell) -> Bool { not cell.text.is_empty() }

// An = goes with any other mark.
fn is_mixed(cells: [Cell]) -> Bool {
  first = cells.first_where(cell => cell.ended_by != :equals) else return false
  cells.any(cell => cell.ended_by != :equals and cell.ended_by != first.ended_by)
}

fn has_blank_before_text(cells: [Cell]) -> Bool {
  cells.find_last_where(is_filled) is some(last) and not cells[..last].all(is_filled)
}

fn names_among(cells: [Cell]) -> List<Text> {
  names = cells.filter(is_filled).map(cell => cell.text)
  if names.is_empty() { fail Mistake.no_names }
  for name in names {
    // This is what stops "1,200 x Ann" from being one paper for someone called "200 x Ann".
    if name[0] is '0'..='9' | '-' | '+' | '.' { fail Mistake.not_a_name(name) }

    // This candidate's papers would be passed over wherever the name began a line.
    if is_note(name) { fail Mistake.not_a_name(name) }
    if name.has('=') { fail Mistake.stray_equals }
  }

  names
}

// A label, a note or a number of papers that's out of place would be read as part of a name.
pub fn has_stray_mark(name: Str) -> Bool {
  name.has(':') or (name.has('#') and name.words().list().has("#")) or ends_in_copies(name)
}

// As in "Bob x 12" or "Bob ×12".
fn ends_in_copies(name: Str) -> Bool {
  if name.trim_end_chars(digits) == name { return false }
  before = name.trim_end_chars(parts_of_number).trim_end()
  [" x", " X", " ×"].any(sign => before.ends_with(sign))
}

// The digits that a line begins with, and what follows them.
fn split_number(line: Str) -> (Str, Str) {
  text = line.trim()
  rest = text.trim_start_chars(digits)
  (text[..text.size - rest.size], rest)
}

// Takes the number of papers off the front of a line, as in "12 x Ann", "12: Ann" or "12, Ann".
pub fn split_copies(line: Str) -> (Papers, Str) {
  (number, rest) = split_number(line)
  if number.is_empty() { return (1, rest) }

  names = after_times_sign(rest.trim_start()) else rest
  if names == rest and not (rest.is_empty() or rest[0] == ' ' or starts_with_separator(rest)) {
    fail Mistake.not_a_name(cells_of_ranking(line.trim())[0].text)
  }

  if number.to_int() == 0 { fail Mistake.no_copies }
  copies = Papers.of(number.to_int() else fail Mistake.too_many_papers)
  (copies else fail Mistake.too_many_papers, names)
}

fn after_times_sign(text: Str) -> Str? {
  for sign in ["×", "*", ":"] {
    if text.strip_prefix(sign) is some(rest) { return rest }
  }

  // An x may also begin a name, or be one.
  rest = text.strip_prefix("x") else try text.strip_prefix("X")
  if not (rest.starts_with(" ") or starts_with_quote(rest)) { return none }
  if is_filled(cells_of_ranking(rest)[0]) { rest } else { none }
}

// In "12,x,Ann", the x is read as the first choice, but may be a times sign. An arrow after it
// would show that it's a name.
pub fn may_open_with_sign(line: Str) -> Bool {
  (number, rest) = split_number(line)
  if number.is_empty() or after_times_sign(rest.trim_start()) is not none { return false }
  first = cells_of_ranking(rest).first_where(is_filled) else return false
  first.text.cut(' ').0 is "x" | "X" | "×" | "*" | ":" and first.ended_by != :arrow
}

// The digits that a line begins with, unless an x or a × shows that they're a number of papers.
pub fn bare_number(line: Str) -> Str? {
  (number, rest) = split_number(line)
  if number.is_empty() { return none }
  after = rest.trim_start()
  if after.starts_with("*") or after.starts_with(":") { return number }
  if (after_times_sign(after) catch _ { return none }) is none { number } else { none }
}

// Two or more names with no number of papers, parted as a spreadsheet's cells are.
pub fn is_row_of_names(line: Str) -> Bool {
  cells = cells_of_ranking(line) catch _ { return false }
  filled = cells.filter(cell => is_filled(cell) and cell.ended_by != :equals)
  split_number(line).0.is_empty() and filled.size >= 2 and filled[0].ended_by != :arrow
}

// The cells that would hold a ranking's names, whether or not they can all be names.
pub fn cells_after_number(line: Str) -> List<Cell> {
  (number, rest) = split_number(line)
  cells_of_ranking(
    if number.is_empty() { rest } else { after_times_sign(rest.trim_start()) else rest }
  ).filter(is_filled)
}

pub fn has_only_blanks(line: Str) -> Bool {
  not (cells_of(line) catch _ { return false }).any(is_filled)
}

pub fn is_row_of_numbers(line: Str) -> Bool {
  (cells_of(line) catch _ { return false }).all(cell => cell.text.trim_chars(digits).is_empty())
}

// The one separator that parts a grid's cells, given its heading row. It's none if any of them
// does.
pub fn separator_of_grid(line: Str) -> Separator? {
  cells = cells_of(line)
  [Separator.tab, :semicolon].first_where(it => cells.any(cell => cell.ended_by == it))
}

pub fn headings_in(line: Str, separator: Separator?) -> List<Text> {
  cells = cells_of(line.trim_end(), only: separator)

  // A blank heading would shift every number after it to the wrong candidate.
  if not cells.all(is_filled) { fail Mistake.blank_heading }
  names_among(cells)
}

// A list of candidates may stand in place of a grid's headings.
pub fn names_above_grid(line: Str) -> List<Text> {
  if has_blank_before_text(cells_of(line)) { fail Mistake.blank_heading }
  names_in(line)
}

// The cells of a grid's row, such as "2,,1".
pub fn cells_of_row(line: Str, separator: Separator?) -> List<Cell> {
  cells = cells_of(line.trim_end(), only: separator)

  // A tab beside a comma may end a blank cell, or may only line the row up.
  if is_mixed(cells[..cells.size - 1]) and has_blank_before_text(cells) {
    fail Mistake.uncertain_column
  }

  cells
}

// A serial number may not fit an Int.
pub fn is_number_above(cell: Cell, limit: Size) -> Bool {
  if cell.text.to_int() is some(number) { return number > limit }
  is_filled(cell) and cell.text.trim_chars(digits).is_empty()
}

// The numbers in a grid's row. A 0 is no mark.
pub fn numbers_in(cells: [Cell], candidates: Size) -> List<Preference> {
  var marks = List<Preference>()
  for candidate, cell in cells {
    if not is_filled(cell) { continue }
    if candidate >= candidates { fail Mistake.too_many_cells }
    number = cell.text.to_int() else fail Mistake.bad_numbers
    if number < 0 { fail Mistake.bad_numbers }
    if number > 0 { marks.push(Preference { number, candidate }) }
  }

  marks
}
