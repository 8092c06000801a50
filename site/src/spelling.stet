// Text that's copied from elsewhere can differ in ways that nobody can see. None of them should
// make another candidate.
import unicode

// Leaves out what's invisible, and makes every kind of space a plain one. Tabs part cells, so they
// stay.
pub fn as_seen(line: Str) -> Text {
  if line.is_ascii() { return line }
  var seen = ""
  for character in line.chars {
    if character.is_space() and character != '\t' {
      seen.push(' ')
    } else if not is_invisible(character) {
      seen.push_char(character)
    }
  }

  seen
}

// Joiners and variation selectors change how the letters beside them are drawn.
fn is_invisible(character: Char) -> Bool {
  unicode.is_default_ignorable(character)
    and character is not '\u{200c}' | '\u{200d}' | '\u{fe00}'..='\u{fe0f}'
}

// Names that have the same key are one candidate's.
pub fn key_of(name: Str) -> Text {
  unicode.name_key(unicode.words(name).join(" ").replace("’", "'"))
}

expect as_seen("\u{200e}Ann\u{a0}Lee\t❤\u{fe0f}") == "Ann Lee\t❤\u{fe0f}"
expect key_of("Ann  O’Neil") == key_of("ann o'neil") and key_of("Jo Ann") != key_of("Joann")
