// Names a character for people, in a report or in an error.

// The code comes first, since many costly characters are invisible or look like cheap ones.
pub fn describe(character: Char) -> Text {
  code = "U+{Int(character).hex(4).upper_ascii()}"
  if character.is_unsafe_to_print() { code } else { "{code} {character}" }
}

test describe {
  'ũ'      => "U+0169 ũ"
  '\u{1b}' => "U+001B"
}
