// Says which of a message's characters to replace, and what that would save.
import json { Json }
import ./billing { Shillings }
import ./message { Message }
import ./replacements { Replacements }
import ./wording { Tables }

// This leaves out the reworded text, which a report has no business showing.
pub data Rewording {
  characters: List<Char>,  // those to replace, in order of code point
  parts: Size,             // what the text would need then
  saving: Shillings,
}

pub Rewording is Json

// Which of the listed characters a rewording replaces. The earlier is preferred on a tie.
type Scope = outside_tables | all_listed

// The characters are those of the text that are in the scope, each once and in order of code point.
spec fn is_scope(
  characters: [Char],
  text: Str,
  scope: Scope,
  replacements: Replacements,
  tables: Tables,
) -> Bool {
  every j in 0..characters.size {
    every i in 0..j { characters[i] < characters[j] }
  }
    and every c: Char {
      characters.has(c)
        == (text.chars.remaining().has(c)
          and replacements.has(c)
          and not (scope == :outside_tables and tables.has(c)))
    }
}

// The text, with exactly these characters replaced.
spec fn replaced(text: Str, characters: [Char], replacements: Replacements) -> [Char] {
  text.chars.remaining()
    .flat_map(c => if characters.has(c) and replacements.get(c) is some(to) { to } else { [c] })
}

// With exactly its characters replaced, the text isn't empty, and needs exactly its parts. Those
// are fewer than were needed and than were billed, and the saving is the price of the difference.
pub spec fn is_real(
  advice: Rewording,
  message: Message,
  needed_parts: Size,
  replacements: Replacements,
  tables: Tables,
) -> Bool {
  reworded = replaced(message.text, advice.characters, replacements)
  reworded.size > 0
    and tables.characters_need(reworded, advice.parts)
    and advice.parts < needed_parts
    and advice.parts < message.billed_parts
    and advice.saving
      == message.price_per_part * (min(Int(message.billed_parts), needed_parts) - advice.parts)
    and advice.saving > 0
}

// The scope's rewording is empty, or it doesn't beat the advice. With no advice, it saves nothing.
spec fn is_no_better(
  scope: Scope,
  advice: Rewording?,
  message: Message,
  needed_parts: Size,
  replacements: Replacements,
  tables: Tables,
) -> Bool {
  any characters: List<Char> {
    reworded = replaced(message.text, characters, replacements)
    is_scope(characters, message.text, scope, replacements, tables)
      and (reworded.size == 0 or any parts: Size {
        tables.characters_need(reworded, parts) and match advice {
          some(chosen) => parts > chosen.parts
            or (parts == chosen.parts and (scope == :all_listed or characters == chosen.characters))
          none =>
            parts >= min(Int(message.billed_parts), needed_parts) or message.price_per_part == 0
        }
      })
  }
}

// The advice is real, is one of the two rewordings, and has the fewest parts.
pub spec fn is_best(
  advice: Rewording?,
  message: Message,
  needed_parts: Size,
  replacements: Replacements,
  tables: Tables,
) -> Bool {
  opaque
  is_no_better(:outside_tables, advice, message, needed_parts, replacements, tables)
    and is_no_better(:all_listed, advice, message, needed_parts, replacements, tables)
    and if advice is some(chosen) {
      is_real(chosen, message, needed_parts, replacements, tables) and any scope: Scope {
        is_scope(chosen.characters, message.text, scope, replacements, tables)
      }
    }
}

fn in_scope(text: Str, scope: Scope, replacements: Replacements, tables: Tables) -> List<Char> {
  claim is_scope(result, text, scope, replacements, tables)

  var characters = text.char_list().filter(character => {
    replacements.has(character) and (scope == :all_listed or not tables.has(character))
  })

  characters.sort()
  characters.dedup()
  characters
}

fn reword(text: Str, characters: [Char], replacements: Replacements) -> List<Char> {
  claim result == replaced(text, characters, replacements)

  chosen = Set.of(characters)
  var reworded = List<Char>()
  for character in text.char_list() {
    if chosen.has(character) and replacements.get(character) is some(to) {
      reworded.extend(to)
    } else {
      reworded.push(character)
    }
  }

  reworded
}

// Returns none if the scope's rewording is empty, or saves nothing.
fn try_scope(
  scope: Scope,
  message: Message,
  needed_parts: Size,
  replacements: Replacements,
  tables: Tables,
) -> Rewording? {
  proved require tables.needs(message.text, needed_parts)
  claim is_no_better(scope, result, message, needed_parts, replacements, tables)
  claim if result is some(advice) {
    is_real(advice, message, needed_parts, replacements, tables)
      and is_scope(advice.characters, message.text, scope, replacements, tables)
  }

  characters = in_scope(message.text, scope, replacements, tables)
  prove if characters.is_empty() {
    replaced(message.text, characters, replacements) == message.text.chars.remaining()
  }

  if characters.is_empty() { return none }

  reworded = reword(message.text, characters, replacements)
  if reworded.is_empty() { return none }

  text = Text.from_chars(reworded)
  prove text.char_list() == reworded
  parts = tables.measure(text).parts
  prove tables.characters_need(reworded, parts)

  // Parts that were billed but not needed are the overcharge, so they aren't saved here too.
  saving = message.price_per_part * (min(Int(message.billed_parts), needed_parts) - parts)
  if saving > 0 { Rewording { characters, parts, saving } } else { none }
}

// Returns none if no rewording saves anything. `needed_parts` is for the text as it was sent.
pub fn advise(
  message: Message,
  needed_parts: Size,
  replacements: Replacements,
  tables: Tables,
) -> Rewording? {
  proved require tables.needs(message.text, needed_parts)
  claim is_best(result, message, needed_parts, replacements, tables)

  first = try_scope(:outside_tables, message, needed_parts, replacements, tables)
  second = try_scope(:all_listed, message, needed_parts, replacements, tables) else return first
  if first is some(advice) and advice.parts <= second.parts { first } else { second }
}
