// Cuts a line of pasted ballots into cells, at the marks that are outside quotes.
import unicode
import ./lines { Mistake }

pub type Separator = arrow | comma | semicolon | tab

// The last cell of a line has no separator after it.
pub data Cell { text: Text, ended_by: Separator? }

// The last two begin with the byte 0xe2.
const long_arrows: List<Text> = ["->", "›", "→"]
const quotes = ascii_set("\"")

// With `only`, the other separators are ordinary text.
pub fn cells_of(line: Str, only: Separator? = none) -> List<Cell> {
  var cells = List<Cell>(), rest = line
  loop {
    (text, ending) = first_cell(rest, only)
    cells.push(Cell { text, ended_by: ending?.separator })
    rest = rest[(ending?.end else return cells)..]
  }
}

// A separator, and the bytes that it takes up.
data Found { separator: Separator, start: Size, end: Size }

fn first_cell(text: Str, only: Separator?) -> (Text, Found?) {
  ending = find_separator(text, 0, only)
  plain = unicode.trim(text[..ending?.start else text.size])
  if plain.starts_with("\"") {
    opening = text.find('"') else panic("the cell begins with a quote")
    closing = closing_quote(text, opening)
    next = find_separator(text, closing, only)
    if unicode.trim(text[closing + 1..next?.start else text.size]).is_empty() {
      return (unicode.trim(text[opening + 1..closing]).replace("\"\"", "\""), next)
    }

    // In `"Ann > "Bob"`, the quote that seems to close one name opens another.
    if next != ending { fail Mistake.unclosed_quote }
  }

  (unicode.trim(plain.trim_chars(quotes)), ending)
}

// Two quotes together stand for one, and close nothing.
fn closing_quote(text: Str, opening: Size) -> Size {
  var at = opening + 1
  loop {
    at += text[at..].find('"') else fail Mistake.unclosed_quote
    if text.get(at + 1) != '"' { return at }
    at += 2
  }
}

fn find_separator(text: Str, from: Size, only: Separator?) -> Found? {
  for start in from..text.size {
    (separator, size) = separator_at(text, start) else continue
    if only is none or only == separator { return Found { separator, start, end: start + size } }
  }

  none
}

// The separator that begins at this byte, and its size.
fn separator_at(text: Str, at: Size) -> (Separator, Size)? {
  match text[at] {
    '>' => (:arrow, 1)
    ',' => (:comma, 1)
    ';' => (:semicolon, 1)
    '\t' => (:tab, 1)
    '-' | 0xe2 => (:arrow, (try long_arrows.first_where(it => text[at..].starts_with(it))).size)
    else => none
  }
}

pub fn starts_with_separator(text: Str) -> Bool {
  not text.is_empty() and separator_at(text, 0) is not none
}
