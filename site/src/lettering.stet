// About how wide a name is in bold type, in ems, so that room can be made before it's drawn.
import unicode

pub fn ems_of(text: Str) -> F64 {
  var ems = 0.0
  for letter in unicode.graphemes(text) { ems += ems_of_letter(letter[0]) }
  ems
}

// A line can break at a space, or after a hyphen.
pub fn widest_word(names: [Text]) -> F64 {
  var widest = 0.0
  for name in names {
    for word in name.replace("-", "- ").words() { widest = max(widest, ems_of(word)) }
  }

  widest
}

// A letter outside ASCII is taken to be as wide as it's tall.
table ems_of_letter(first_byte: u8) -> F64 {
  'i' or 'j' or 'l' or 'I' or ' ' or ',' or '.' => 0.3
  'm' or 'w' or 'M' or 'W' or '@' or '%' => 0.95
  'a'..='z'                              => 0.6
  0..=127                                => 0.73
  else                                   => 1.0
}

expect ems_of("Wil") < ems_of("WWW") and ems_of("e\u{301}") == ems_of("e")
expect widest_word(["LI, Mary-Margaret", "MACDONALD, Aileen"]) == ems_of("MACDONALD,")
