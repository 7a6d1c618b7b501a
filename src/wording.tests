import ./samples { gsm_tables, letters, small_tables }

fn measure(text: Str) -> Measure { gsm_tables().measure(text) }

test "the supplied tables have GSM's 127 basic characters and its 10 extension characters" {
  widths = gsm_tables().widths
  expect widths.count((_, width) => width == 1) == 127
  expect widths.count((_, width) => width == 2) == 10
  expect measure("Habari! Salio: £5 @ é\n[€]").encoding == :gsm
  expect measure(each("`", "\t", "ç", "’", "ũ")).encoding == :unicode
}

// GSM 03.38's default alphabet, in the standard's rows of 16, without its escape code.
const gsm_rows: List<Text> = [
  "@£$¥èéùìòÇ\nØø\rÅå",
  "Δ_ΦΓΛΩΠΨΣΘΞÆæßÉ",
  ` !"#¤%&'()*+,-./`,
  "0123456789:;<=>?",
  "¡ABCDEFGHIJKLMNO",
  "PQRSTUVWXYZÄÖÑÜ§",
  "¿abcdefghijklmno",
  "pqrstuvwxyzäöñüà",
]

test "the supplied tables have the standard's own characters" {
  widths = gsm_tables().widths
  expect gsm_rows.join("").chars.all(character => widths.get(character) == 1)
  expect ("\u{c}" + `^{}\[~]|€`).chars.all(character => widths.get(character) == 2)
}

test "one curly quote turns one part into three" {
  expect measure(letters(159) + "'")
    == Measure { encoding: :gsm, parts: 1, plain_parts: 1, costly_characters: [] }
  expect measure(letters(159) + "’")
    == Measure { encoding: :unicode, parts: 3, plain_parts: 1, costly_characters: ['’'] }
}

test "an unusual character isn't blamed if it adds no part" {
  expect measure(letters(69) + "ũ").costly_characters.is_empty()
  expect measure(letters(158) + "€").costly_characters.is_empty()
  expect measure(letters(159) + "€").costly_characters == ['€']
}

test "an emoji takes two units, which stay in one part" {
  expect measure(letters(68) + "😀").parts == 1
  expect measure(letters(69) + "😀").parts == 2
  expect measure(letters(65) + "😀" + letters(67)).parts == 2
  expect measure(letters(66) + "😀" + letters(66)).parts == 3
}

test "in a Unicode text, an extension character is blamed only if it would cost a part too" {
  expect measure(letters(100) + "€ĩĩ").costly_characters == ['ĩ']
  expect measure(letters(157) + "€ĩĩ").costly_characters == ['€', 'ĩ']
}

test "a character can't be in both tables" {
  capacity = Capacity { single: 4, per_part: 3 }
  expect Tables.new(TablesFile {
    basic: "ab",
    extension: "cb",
    gsm: capacity,
    unicode: capacity,
  }) fails InBothTables { character: 'b' }
}

// ## A model, with tables so small that short texts need several parts

table Letter | text: Str | gsm_units: Str | unicode_units: Str {
  basic      | "a"       | "."            | "."
  extension  | "€"       | "<>"           | "."
  unlisted   | "ũ"       | "?"            | "."
  emoji      | "😀"      | "?"            | "<>"
}

// Writes out the units, takes a part's worth at a time, and steps back from the middle of a pair.
fn model_parts(text: [Letter]) -> Int {
  gsm_units = text.map(letter => letter.gsm_units).join("")
  unicode_units = text.map(letter => letter.unicode_units).join("")
  (units, single, per_part) = if gsm_units.has('?') {
    (unicode_units, 4, 3)
  } else {
    (gsm_units, 7, 5)
  }

  if units.size <= single { return 1 }

  var parts = 0, at = 0
  while at < units.size {
    at += per_part
    if units.get(at) == '>' { at -= 1 }
    parts += 1
  }

  parts
}

test "parts agree with the model, and replacing the blamed characters saves them all" (
  text: List<Letter>,
) {
  measured = small_tables(extension: "€").measure(text.map(letter => letter.text).join(""))
  expect measured.parts == model_parts(text)
  expect measured.plain_parts == model_parts(text.map(_ => Letter.basic))

  blamed = measured.costly_characters.map(character => "{character}")
  reworded = text.map(letter => if blamed.has(letter.text) { Letter.basic } else { letter })
  expect model_parts(reworded) == measured.plain_parts
  expect blamed.is_empty() == (measured.parts == measured.plain_parts)
}
