// What can be a candidate's name, in a ranking, a list of candidates or a grid's headings.
import ./cells { Cell, cells_of, digits, is_filled, is_mixed }
import ./lines { is_note }
import ./mistakes { Mistake }

const parts_of_number = ascii_set("0123456789.,")

// The names in a list of candidates.
pub fn names_in(line: Str) -> List<Text> { names_parted_alike(cells_of(line)) }

pub fn names_parted_alike(cells: [Cell]) -> List<Text> {
  names = names_among(cells)

  // A separator before the first name or after the last doesn't part any.
  first = cells.find_where(is_filled) else panic("there is a name")
  last = cells.find_last_where(is_filled) else panic("there is a name")
  if is_mixed(cells[first..last]) { fail Mistake.mixed_separators }
  names
}

pub fn names_among(cells: [Cell]) -> List<Text> {
  names = cells.filter(is_filled).map(cell => cell.text)
  if names.is_empty() { fail Mistake.no_names }
  for name in names {
    // This is what stops "1,200 x Ann" from being one paper for someone called "200 x Ann".
    if name[0] is '0'..='9' | '-' | '+' | '.' { fail Mistake.not_a_name(name) }

    // This candidate's papers would be passed over wherever the name began a line.
    if is_note(name) { fail Mistake.not_a_name(name) }
    if name.has('=') { fail Mistake.stray_equals }
  }

  names
}

// A label, a note or a number of papers that's out of place would be read as part of a name.
pub fn has_stray_mark(name: Str) -> Bool {
  name.has(':') or (name.has('#') and name.words().list().has("#")) or ends_in_copies(name)
}

// As in "Bob x 12" or "Bob ×12".
fn ends_in_copies(name: Str) -> Bool {
  if name.trim_end_chars(digits) == name { return false }
  before = name.trim_end_chars(parts_of_number).trim_end()
  [" x", " X", " ×"].any(sign => before.ends_with(sign))
}
