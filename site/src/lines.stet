// The parts of one line of pasted ballots.
import unicode
import ./contest { Candidate, Papers }

pub type Mistake =
  | no_names
  | not_a_name(Text)
  | equal_ranks
  | repeated(Text)
  | unknown(Text)
  | late_list
  | blank_heading
  | bad_numbers
  | too_many_cells
  | no_copies
  | too_many_papers
  | too_many_candidates

const separators = ascii_set(">,;\t")
const digits = ascii_set("0123456789")
const quotes = ascii_set("\"")

pub fn cells_of(line: Str) -> List<Text> {
  line.split_in(separators).map(cell => unicode.trim(unicode.trim(cell).trim_chars(quotes)))
}

pub fn names_in(line: Str) -> List<Text> {
  names = cells_of(line).filter(cell => not cell.is_empty())
  if names.is_empty() { fail Mistake.no_names }
  for name in names {
    // This is what stops "1,200 x Ann" from being one paper for someone called "200 x Ann".
    if name[0] is '0'..='9' | '-' | '+' | '.' { fail Mistake.not_a_name(name) }
    if name.has('=') { fail Mistake.equal_ranks }
  }

  names
}

// Takes the number of papers off the front of a line, as in "12 x Ann", "12: Ann" or "12, Ann".
pub fn split_copies(line: Str) -> (Papers, Str) {
  text = line.trim()
  rest = text.trim_start_chars(digits)
  number = text[..text.size - rest.size]
  if number.is_empty() { return (1, text) }

  names = after_times_sign(rest.trim_start()) else rest
  if names == rest and rest.get(0) is some(next) and next != ' ' and not separators.has(next) {
    fail Mistake.not_a_name(cells_of(text)[0])
  }

  if number.to_int() == 0 { fail Mistake.no_copies }
  copies = Papers.of(number.to_int() else fail Mistake.too_many_papers)
  (copies else fail Mistake.too_many_papers, names)
}

fn after_times_sign(text: Str) -> Str? {
  for sign in ["×", "*", ":"] {
    if text.strip_prefix(sign) is some(rest) { return rest }
  }

  // An x may also begin a name, or be one.
  rest = text.strip_prefix("x ") else try text.strip_prefix("X ")
  if cells_of(rest)[0].is_empty() { none } else { rest }
}

pub fn is_row_of_numbers(line: Str) -> Bool {
  cells_of(line).all(cell => cell.trim_chars(digits).is_empty())
}

// Turns a grid's row, such as "2,,1", into a ranking.
pub fn order_of_numbers(line: Str, candidates: Size) -> List<Candidate> {
  var marks = List<(Int, Candidate)>()
  for candidate, cell in cells_of(line) {
    if cell.is_empty() { continue }
    if candidate >= candidates { fail Mistake.too_many_cells }
    marks.push((cell.to_int() else fail Mistake.bad_numbers, candidate))
  }

  marks.sort()
  for at, mark in marks {
    if mark.0 != at + 1 { fail Mistake.bad_numbers }
  }

  marks.map(mark => mark.1)
}
