import ./billing { Price }
import ./samples { gsm_tables, letters, sample_replacements, sent, small_tables }

fn advice_for(text: Str, billed_parts: u16? = none, price: Price = 0.80) -> Rewording? {
  needed = gsm_tables().measure(text).parts
  message = Message {
    ..sent("m1", text, 1h, ["1"]),
    billed_parts: billed_parts else u16(needed),
    price_per_part: price,
  }

  advise(message, needed, sample_replacements(), gsm_tables())
}

test "characters are named once each, in order of code point" {
  expect advice_for("”’“" + letters(100) + "’”")
    == Rewording { characters: ['’', '“', '”'], parts: 1, saving: 0.80 }
}

test "an extension character is replaced only if that saves a further part" {
  expect advice_for(letters(100) + "’[") == Rewording { characters: ['’'], parts: 1, saving: 0.80 }
  expect advice_for(letters(158) + "’[")
    == Rewording { characters: ['[', '’'], parts: 1, saving: 1.60 }

  // EUR is longer than €, so replacing it would cost a part.
  expect advice_for(letters(157) + "’€") == Rewording { characters: ['’'], parts: 1, saving: 1.60 }
}

test "a text that stays Unicode can still save a part" {
  expect advice_for(letters(100) + "’🎉") is none
  expect advice_for(letters(68) + "\u{200b}🎉")
    == Rewording { characters: ['\u{200b}'], parts: 1, saving: 0.80 }
}

test "only parts that were both billed and needed are saved, and only if they cost something" {
  text = letters(150) + "’"
  expect advice_for(text, billed_parts: each(3, 4, 65_535))?.saving == 1.60
  expect advice_for(text, billed_parts: 2)?.saving == 0.80
  expect advice_for(text, billed_parts: each(0, 1)) is none
  expect advice_for(text, price: 0) is none
}

test "nobody is told to delete their whole text" {
  expect advice_for("\u{200b}".repeat(71)) is none
  expect advice_for("", billed_parts: 2) is none
}

// ## A model, with tables so small that short texts need several parts

// A letter that the file doesn't list is its own replacement.
table Letter   | text: Str | replacement: Str | is_in_tables: Bool {
  basic        | "a"       | "a"              | true
  kept_wide    | "|"       | "|"              | true
  shortened    | "["       | "a"              | true
  lengthened   | "€"       | "aaa"            | true
  deleted_wide | "^"       | ""               | true
  kept_unicode | "🎉"      | "🎉"             | false
  straightened | "’"       | "a"              | false
  spelled_out  | "…"       | "aaa"            | false
  deleted      | "ũ"       | ""               | false
}

fn model_tables() -> Tables { small_tables(extension: "|[€^") }

fn Letter.is_listed(self) -> Bool { @replacement != @text }

fn model_replacements() -> Replacements {
  entries = Letter.all.filter(letter => letter.is_listed()).map(letter => {
    json.object().put("from", letter.text).put("to", letter.replacement).finish()
  })

  replacements.parse("[{entries.join(",")}]", model_tables())
}

// Writes out README.md's three wordings, and takes the first of those with the fewest parts.
fn model(text: [Letter], billed: Int, price: Price) -> Rewording? {
  listed = Letter.all.filter(letter => letter.is_listed() and text.has(letter))
  choices: List<List<Letter>> = [[], listed.filter(letter => not letter.is_in_tables), listed]

  var wordings = List<(List<Letter>, Size)>()
  for replaced in choices {
    wording = text
      .map(letter => if replaced.has(letter) { letter.replacement } else { letter.text })
      .join("")
    if replaced.is_empty() or not wording.is_empty() {
      wordings.push((replaced, model_tables().measure(wording).parts))
    }
  }

  (replaced, parts) = try wordings.min_by(wording => wording.1)
  saved_parts = min(billed, wordings[0].1) - parts
  if saved_parts <= 0 or price == 0 { return none }

  characters = replaced.map(letter => letter.text).join("").char_list().sorted()
  Rewording { characters, parts, saving: price * saved_parts }
}

test "advice agrees with the model" (letters: List<Letter>, billed_parts: u8, price: Price) {
  text = letters.map(letter => letter.text).join("")
  message = Message { ..sent("m1", text, 1h, ["1"]), billed_parts, price_per_part: price }
  expect advise(message, model_tables().measure(text).parts, model_replacements(), model_tables())
    == model(letters, billed_parts, price)
}
