// The replacements file, which says what may be written in place of a character that isn't basic.
import json { Json, RawJson }
import ./wording { Tables }

const max_replacement_length = 20  // in characters

pub type Replacements { by_character: Map<Char, List<Char>> = Map() }

pub table Problem   | message: Str {
  bad_shape         | `it must have a string "from", a string "to" and nothing else`
  not_one_character | `"from" must be one character`
  from_is_basic     | `"from" is a basic character`
  listed_twice      | `"from" is listed twice`
  to_is_too_long    | `"to" has more than 20 characters`
  to_is_not_basic   | `"to" has a character that isn't basic`
}

// `number` counts from 1, and `character` is the entry's `from`, if that's one character.
pub data BadEntry { number: Int, character: Char?, problem: Problem }

data Entry is Json { from: Text, to: Text }

pub fn Replacements.get(self, character: Char) -> [Char]? { @by_character.get(character) }

pub fn Replacements.has(self, character: Char) -> Bool { @by_character.has(character) }

// `from` is one character that isn't basic, and `to` is up to 20 that are.
spec fn is_allowed(from: [Char], to: [Char], tables: Tables) -> Bool {
  from.size == 1
    and not tables.is_basic(from[0])
    and to.size <= 20
    and every character in to { tables.is_basic(character) }
}

fn Replacements.add(edit self, entry: Entry, tables: Tables) {
  claim succeeds
    == (is_allowed(entry.from.char_list(), entry.to.char_list(), tables)
      and not (old self).has(entry.from.char_list()[0]))
  claim if succeeds {
    every c: Char {
      if entry.from.char_list().has(c) {
        @get(c) is some(to) and to == entry.to.char_list()
      } else {
        @get(c) == (old self).get(c)
      }
    }
  }

  [from] = entry.from.char_list() else fail Problem.not_one_character
  if tables.is_basic(from) { fail Problem.from_is_basic }
  if @has(from) { fail Problem.listed_twice }

  to = entry.to.char_list()
  if to.size > max_replacement_length { fail Problem.to_is_too_long }
  if not to.all(character => tables.is_basic(character)) { fail Problem.to_is_not_basic }
  @by_character[from] = to
}

data Named is Json { from: Char }

// Each entry is decoded by itself, so that one with the wrong shape can still be named.
pub fn parse(file: [u8], tables: Tables) -> Replacements {
  var replacements = Replacements {}
  for at, item in json.decode<List<RawJson>>(file) {
    character = json.try_decode<Named>(item.text())?.from
    entry = json.decode_strict<Entry>(item.text()) catch _ {
      fail BadEntry { number: at + 1, character, problem: :bad_shape }
    }

    replacements.add(entry, tables) catch problem {
      fail BadEntry { number: at + 1, character, problem }
    }
  }

  replacements
}
