// Cuts a line of pasted ballots into cells, at the marks that are outside quotes.
import unicode
import ./mistakes { Mistake }
import ./spelling { is_dash }

pub type Separator = arrow | comma | semicolon | tab | equals

// The last cell of a line has no separator after it.
pub data Cell { text: Text, ended_by: Separator? }

// Both begin with the byte 0xe2.
const other_arrows: List<Text> = ["›", "→"]
const quotes = ascii_set("\"")
pub const digits = ascii_set("0123456789")

// An = is ordinary text here. With `only`, so are the other separators.
pub fn cells_of(line: Str, only: Separator? = none) -> List<Cell> {
  if only is some(separator) { return cut_at(line, [separator]) }
  cut_at(line, [:arrow, :comma, :semicolon, :tab])
}

// In a ranking, an = parts names too.
pub fn cells_of_ranking(line: Str) -> List<Cell> { cut_at(line, Separator.all) }

pub fn is_filled(cell: Cell) -> Bool { not cell.text.is_empty() }

pub fn has_only_blanks(line: Str) -> Bool {
  not (cells_of(line) catch _ { return false }).any(is_filled)
}

// An = goes with any other mark.
pub fn is_mixed(cells: [Cell]) -> Bool {
  first = cells.first_where(cell => cell.ended_by != :equals) else return false
  cells.any(cell => cell.ended_by != :equals and cell.ended_by != first.ended_by)
}

fn cut_at(line: Str, separators: [Separator]) -> List<Cell> {
  var cells = List<Cell>(), rest = line
  loop {
    (text, ending) = first_cell(rest, separators)
    cells.push(Cell { text, ended_by: ending?.separator })
    rest = rest[(ending?.end else return cells)..]
  }
}

// A separator, and the bytes that it takes up.
data Found { separator: Separator, start: Size, end: Size }

fn first_cell(text: Str, separators: [Separator]) -> (Text, Found?) {
  ending = find_separator(text, 0, separators)
  plain = unicode.trim(text[..ending?.start else text.size])
  if quoting_of(plain) is some(quoting) {
    opening = text.find_bytes(quoting.opening) else panic("the cell begins with a quote")
    start = opening + quoting.opening.size
    closing = closing_quote(text, start, quoting)
    if quoting == :curly and text[start..closing].contains("“") { fail Mistake.unclosed_quote }
    end = closing + quoting.closing.size
    next = find_separator(text, end, separators)
    if unicode.trim(text[end..next?.start else text.size]).is_empty() {
      doubled = quoting.closing.repeat(2)
      return (unicode.trim(text[start..closing]).replace(doubled, quoting.closing), next)
    }

    // In `"Ann > "Bob"`, the quote that seems to close one name opens another.
    if next != ending { fail Mistake.unclosed_quote }
  }

  // A pair of quotes belongs to the name, as in `Robert "Bob"`. An odd one at its end is a slip.
  is_paired = plain.bytes.count(byte => byte == '"') % 2 == 0
  (if is_paired { plain } else { unicode.trim(plain.trim_chars(quotes)) }, ending)
}

table Quoting | opening: Str | closing: Str {
  straight    | "\""         | "\""
  curly       | "“"          | "”"
}

fn quoting_of(text: Str) -> Quoting? { Quoting.all.first_where(it => text.starts_with(it.opening)) }

pub fn starts_with_quote(text: Str) -> Bool { quoting_of(text) is not none }

// Two quotes together stand for one, and close nothing.
fn closing_quote(text: Str, from: Size, quoting: Quoting) -> Size {
  quote = quoting.closing
  var at = from
  loop {
    at += text[at..].find_bytes(quote) else fail Mistake.unclosed_quote
    if not text[at + quote.size..].starts_with(quote) { return at }
    at += 2 * quote.size
  }
}

fn find_separator(text: Str, from: Size, separators: [Separator]) -> Found? {
  for at in from..text.size {
    (separator, size) = separator_at(text, at) else continue
    if not separators.has(separator) { continue }

    // Any dashes straight before a > are part of the arrow.
    dashes = if text[at] == '>' {
      unicode.split_suffix_where(text[from..at], is_dash).1
    } else {
      ""
    }

    return Found { separator, start: at - dashes.size, end: at + size }
  }

  none
}

// The separator that begins at this byte, and its size.
fn separator_at(text: Str, at: Size) -> (Separator, Size)? {
  match text[at] {
    '>' => (:arrow, 1)
    ',' => (:comma, 1)
    ';' => (:semicolon, 1)
    '\t' => (:tab, 1)
    '=' => (:equals, 1)
    0xe2 => (:arrow, (try other_arrows.first_where(it => text[at..].starts_with(it))).size)
    else => none
  }
}

pub fn starts_with_separator(text: Str) -> Bool {
  find_separator(text, 0, Separator.all)?.start == 0
}
