// Text that's copied from elsewhere can differ in ways that nobody can see. None of them should
// make another candidate.
import unicode

const keycap = "\u{fe0f}\u{20e3}"

// Leaves out what's invisible, and makes every kind of space a plain one. Tabs part cells, so they
// stay.
pub fn as_seen(line: Str) -> Text {
  if line.is_ascii() { return line }
  var seen = "", previous: Char = ' '
  for (at, character) in unicode.char_indices(line) {
    if not unicode.is_default_ignorable(character) {
      previous = if character.is_space() and character != '\t' { ' ' } else { character }
      seen.push_char(previous)
    } else if changes_drawing_of(previous, character) or line[at..].starts_with(keycap) {
      seen.push_char(character)
    }
  }

  seen
}

// Joiners and variation selectors change how the letter or picture before them is drawn, so a name
// keeps them. After anything that could be one of a line's own marks, they would only hide it.
fn changes_drawing_of(previous: Char, invisible: Char) -> Bool {
  is_mark = previous is 'x' | 'X' | '×' | '›' | '→' | '“' | '”'
    or is_dash(previous)
    or (previous <= '\u{7f}' and not unicode.is_letter(previous))
  not is_mark and invisible is '\u{200c}' | '\u{200d}' | '\u{fe00}'..='\u{fe0f}'
}

// Hyphens count too, and so does the minus sign, which looks the same.
pub fn is_dash(character: Char) -> Bool {
  unicode.category(character) == :dash_punctuation or character == '−'
}

// Names that have the same key are one candidate's.
pub fn key_of(name: Str) -> Text {
  var key = "", is_on_i = false
  for character in unicode.nfd(unicode.name_key(name)).chars {
    if unicode.is_default_ignorable(character) { continue }
    if unicode.mark_category(character) is none { is_on_i = character is 'i' | 'ı' }
    match character {
      // In Turkish, the capital of ı is I, and that of i is an I with this dot above it.
      'ı' => key.push('i')
      '\u{307}' if is_on_i => {}
      '’' | '‘' | '‛' | 'ʼ' => key.push('\'')
      else => key.push_char(character)
    }
  }

  unicode.words(key).join(" ")
}

expect as_seen("\u{200e}Ann\u{a0}Lee\t❤\u{fe0f}") == "Ann Lee\t❤\u{fe0f}"
expect key_of("Ann  O’Neil") == key_of("ann o'neil") and key_of("Jo Ann") != key_of("Joann")
