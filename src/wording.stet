// Works out from the character tables how many parts a text needs, and which of its characters are
// to blame if that's more than its length calls for.
import json { Json }
import ./splitting { Capacity, Width }

// The tables as their file gives them. Each character of `basic` takes one unit, and each of
// `extension` takes two. A text with any other character goes as Unicode (UTF-16).
pub data TablesFile { basic: Text, extension: Text, gsm: Capacity, unicode: Capacity }
pub TablesFile is Json

pub type Tables { widths: Map<Char, Width>, gsm: Capacity, unicode: Capacity }

pub data InBothTables { character: Char }

pub fn Tables.new(file: TablesFile) -> Tables {
  var widths = Map<Char, Width>()
  for character in file.basic.chars { widths[character] = 1 }
  for character in file.extension.chars {
    if widths.get(character) == 1 { fail InBothTables { character } }
    widths[character] = 2
  }

  Tables { widths, gsm: file.gsm, unicode: file.unicode }
}

pub type Encoding = gsm | unicode
pub Encoding is Json

pub data Measure {
  encoding: Encoding,
  parts: Size,
  plain_parts: Size,              // what the text would need if all its characters were basic
  costly_characters: List<Char>,  // with basic ones in their place, it would need `plain_parts`
}

// UTF-16 writes a character beyond U+FFFF, such as most emoji, as a pair of units.
fn unicode_width(character: Char) -> Width {
  if Int(character) > 0xffff { 2 } else { 1 }
}

fn count_parts(widths: [Width], capacity: Capacity) -> Size {
  splitting.split(widths, capacity).size
}

pub fn Tables.measure(self, text: Str) -> Measure {
  characters = text.char_list()
  plain_parts = count_parts(List.filled(characters.size, Width(1)), @gsm)

  // The parts that it would need with a basic character for each one that the tables lack.
  gsm_parts = count_parts(characters.map(character => @widths.get(character) else 1), @gsm)
  is_gsm = characters.all(character => @widths.has(character))
  parts = if is_gsm { gsm_parts } else { count_parts(characters.map(unicode_width), @unicode) }

  var costly = Set<Char>()
  if parts > plain_parts {
    for character in characters {
      is_costly = match @widths.get(character) {
        none => true
        some(width) => width == 2 and gsm_parts > plain_parts
      }

      if is_costly { costly.add(character) }
    }
  }

  Measure {
    encoding: if is_gsm { :gsm } else { :unicode },
    parts,
    plain_parts,
    costly_characters: costly.keys(),
  }
}
