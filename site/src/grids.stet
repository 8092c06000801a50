// The parts of a spreadsheet's grid: a row of names, and then a row of numbers for each paper.
import ./cells { Cell, Separator, cells_of, digits, has_only_blanks, is_filled, is_mixed }
import ./lines { Line }
import ./mistakes { Mistake }
import ./names { names_among, names_in }
import ./preferences { Preference }

// A grid's first paper is a row of numbers. A "Rejected:" with nothing after it is no paper.
pub fn opens_grid(lines: [Line]) -> Bool {
  if lines.is_empty() or lines[0].is_rejected { return false }
  lines[1..].first_where(it => not has_only_blanks(it.text)) is some(row)
    and is_row_of_numbers(row.text)
}

fn is_row_of_numbers(line: Str) -> Bool {
  (cells_of(line) catch _ { return false }).all(cell => cell.text.trim_chars(digits).is_empty())
}

// The one separator that parts a grid's cells, given its heading row. It's none if any of them
// does.
pub fn separator_of_grid(line: Str) -> Separator? {
  cells = cells_of(line)
  [Separator.tab, :semicolon].first_where(it => cells.any(cell => cell.ended_by == it))
}

pub fn headings_in(line: Str, separator: Separator?) -> List<Text> {
  cells = cells_of(line.trim_end(), only: separator)

  // A blank heading would shift every number after it to the wrong candidate.
  if not cells.all(is_filled) { fail Mistake.blank_heading }
  names_among(cells)
}

// A list of candidates may stand in place of a grid's headings.
pub fn names_above_grid(line: Str) -> List<Text> {
  if has_blank_before_text(cells_of(line)) { fail Mistake.blank_heading }
  names_in(line)
}

fn has_blank_before_text(cells: [Cell]) -> Bool {
  cells.find_last_where(is_filled) is some(last) and not cells[..last].all(is_filled)
}

// The cells of a grid's row, such as "2,,1".
pub fn cells_of_row(line: Str, separator: Separator?) -> List<Cell> {
  cells = cells_of(line.trim_end(), only: separator)

  // A tab beside a comma may end a blank cell, or may only line the row up.
  if is_mixed(cells[..cells.size - 1]) and has_blank_before_text(cells) {
    fail Mistake.uncertain_column
  }

  cells
}

// A serial number may not fit an Int.
pub fn is_number_above(cell: Cell, limit: Size) -> Bool {
  if cell.text.to_int() is some(number) { return number > limit }
  is_filled(cell) and cell.text.trim_chars(digits).is_empty()
}

// The numbers in a grid's row. A 0 is no mark.
pub fn numbers_in(cells: [Cell], candidates: Size) -> List<Preference> {
  var marks = List<Preference>()
  for candidate, cell in cells {
    if not is_filled(cell) { continue }
    if candidate >= candidates { fail Mistake.too_many_cells }
    number = cell.text.to_int() else fail Mistake.bad_numbers
    if number < 0 { fail Mistake.bad_numbers }
    if number > 0 { marks.push(Preference { number, candidate }) }
  }

  marks
}
