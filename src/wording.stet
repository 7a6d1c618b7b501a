// Works out from the character tables how many parts a text needs, and which of its characters are
// to blame if that's more than its length calls for.
import json { Json }
import ./splitting { Capacity, Width, count_parts, is_fewest }

// The tables as their file gives them. Each character of `basic` takes one unit, and each of
// `extension` takes two. A text with any other character goes as Unicode (UTF-16).
pub data TablesFile { basic: Text, extension: Text, gsm: Capacity, unicode: Capacity }
pub TablesFile is Json

pub type Tables { widths: Map<Char, Width>, gsm: Capacity, unicode: Capacity }

pub data InBothTables { character: Char }

pub fn Tables.new(file: TablesFile) -> Tables {
  claim fails == file.extension.char_list().any(character => file.basic.char_list().has(character))

  // A basic character takes one unit, an extension character takes two, and no other is listed.
  claim if succeeds {
    result.gsm == file.gsm and result.unicode == file.unicode and every character: Char {
      (result.widths.get(character) == 1) == file.basic.char_list().has(character)
        and (result.widths.get(character) == 2) == file.extension.char_list().has(character)
    }
  }

  basic = file.basic.char_list()
  extension = file.extension.char_list()

  var widths = Map<Char, Width>()
  for at, character in basic {
    invariant every c: Char { widths.has(c) == basic[..at].has(c) and widths.get(c) != 2 }

    widths[character] = 1
  }

  for at, character in extension {
    invariant every c: Char {
      (widths.get(c) == 1) == basic.has(c) and (widths.get(c) == 2) == extension[..at].has(c)
    }

    if widths.get(character) == 1 { fail InBothTables { character } }
    widths[character] = 2
  }

  Tables { widths, gsm: file.gsm, unicode: file.unicode }
}

pub fn Tables.has(self, character: Char) -> Bool { @widths.has(character) }

pub fn Tables.is_basic(self, character: Char) -> Bool { @widths.get(character) == 1 }

pub type Encoding = gsm | unicode
pub Encoding is Json

pub data Measure {
  encoding: Encoding,
  parts: Size,
  plain_parts: Size,              // what the text would need if all its characters were basic
  costly_characters: List<Char>,  // with basic ones in their place, it would need `plain_parts`
}

// UTF-16 writes a character beyond U+FFFF, such as most emoji, as a pair of units.
fn unicode_width(character: Char) -> Width {
  if Int(character) > 0xffff { 2 } else { 1 }
}

// Every character of the text is in one of the tables.
pub spec fn Tables.lists(self, text: Str) -> Bool {
  every character in text.chars { @widths.has(character) }
}

// The fewest parts that carry the text. In GSM an extension character takes two units, and in
// Unicode one that's beyond U+FFFF does.
pub spec fn Tables.needs(self, text: Str, parts: Int) -> Bool {
  @characters_need(text.chars.remaining(), parts)
}

pub spec fn Tables.characters_need(self, characters: [Char], parts: Int) -> Bool {
  if every character in characters { @widths.has(character) } {
    is_fewest(parts, characters.map(c => Width(if @widths.get(c) == 2 { 2 } else { 1 })), @gsm)
  } else {
    is_fewest(parts, characters.map(c => Width(if Int(c) >= 0x1_0000 { 2 } else { 1 })), @unicode)
  }
}

// The fewest parts that would carry as many basic characters.
pub spec fn Tables.needs_if_plain(self, text: Str, parts: Int) -> Bool {
  is_fewest(parts, text.chars.remaining().map(_ => Width(1)), @gsm)
}

// With a basic character in place of each blamed one, the text would go in GSM, in at most `parts`.
spec fn Tables.fits_without(self, blamed: [Char], text: Str, parts: Int) -> Bool {
  characters = text.chars.remaining()
  widths = characters.map(c => Width(if @widths.get(c) == 2 and not blamed.has(c) { 2 } else { 1 }))
  every c in characters { blamed.has(c) or @widths.has(c) }
    and any count: Size { count <= parts and is_fewest(count, widths, @gsm) }
}

// The text has each blamed character, none of them is basic, and replacing them saves every part
// that the wording added.
pub spec fn Tables.explains(self, blamed: [Char], text: Str, plain_parts: Int) -> Bool {
  blamed.all_distinct(c => c)
    and every c in blamed { text.chars.remaining().has(c) and @widths.get(c) != 1 }
    and @fits_without(blamed, text, plain_parts)
}

pub fn Tables.measure(self, text: Str) -> Measure {
  claim (result.encoding == :gsm) == @lists(text)
  claim @needs(text, result.parts)
  claim @needs_if_plain(text, result.plain_parts)
  claim result.costly_characters.is_empty() == (result.parts <= result.plain_parts)
  claim if result.parts > result.plain_parts {
    @explains(result.costly_characters, text, result.plain_parts)
  }

  characters = text.char_list()
  plain_parts = count_parts(List.filled(characters.size, Width(1)), @gsm)

  // The parts that it would need with a basic character for each one that the tables lack.
  gsm_parts = count_parts(characters.map(character => @widths.get(character) else 1), @gsm)
  is_gsm = characters.all(character => @widths.has(character))
  parts = if is_gsm { gsm_parts } else { count_parts(characters.map(unicode_width), @unicode) }

  var costly = Set<Char>()
  if parts > plain_parts {
    for at, character in characters {
      invariant every c: Char {
        costly.has(c)
          == (characters[..at].has(c)
            and (not @widths.has(c) or (@widths.get(c) == 2 and gsm_parts > plain_parts)))
      }

      is_costly = match @widths.get(character) {
        none => true
        some(width) => width == 2 and gsm_parts > plain_parts
      }

      if is_costly { costly.add(character) }
    }
  }

  costly_characters = costly.keys()

  // With the blamed characters replaced, the text is either plain, or has only extension characters
  // that add no part.
  prove every c: Char { costly_characters.has(c) == costly.has(c) }
  prove costly_characters.all_distinct(c => c)
  spec plain = characters.map(_ => Width(1))
  spec listed = characters.map(c => Width(if @widths.get(c) == 2 { 2 } else { 1 }))
  spec reworded = characters.map(
    c => Width(if @widths.get(c) == 2 and not costly_characters.has(c) { 2 } else { 1 })
  )
  prove is_fewest(plain_parts, plain, @gsm)
  prove is_fewest(gsm_parts, listed, @gsm)
  prove if parts > plain_parts and gsm_parts > plain_parts { reworded == plain }
  prove if gsm_parts <= plain_parts or parts <= plain_parts { reworded == listed }
  prove if costly_characters.is_empty() { reworded == listed }
  prove if listed == plain { gsm_parts == plain_parts }
  prove if parts > plain_parts {
    every c in characters { costly_characters.has(c) or @widths.has(c) }
  }

  Measure { encoding: if is_gsm { :gsm } else { :unicode }, parts, plain_parts, costly_characters }
}
