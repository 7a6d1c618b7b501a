// Says which of a message's characters to replace, and what that would save.
import json { Json }
import ./billing { Shillings }
import ./message { Message }
import ./replacements { Replacements }
import ./wording { Tables }

// This leaves out the reworded text, which a report has no business showing.
pub data Rewording {
  characters: List<Char>,  // those to replace, in order of code point
  parts: Size,             // what the text would need then
  saving: Shillings,
}

pub Rewording is Json

// Which of the listed characters a rewording replaces. The earlier is preferred on a tie.
type Scope = outside_tables | all_listed

// The characters of the text that are in the scope, each once and in order of code point.
fn in_scope(text: Str, scope: Scope, replacements: Replacements, tables: Tables) -> List<Char> {
  var characters = text.char_list().filter(character => {
    replacements.has(character) and (scope == :all_listed or not tables.has(character))
  })

  characters.sort()
  characters.dedup()
  characters
}

fn reword(text: Str, characters: [Char], replacements: Replacements) -> List<Char> {
  chosen = Set.of(characters)
  var reworded = List<Char>()
  for character in text.char_list() {
    if chosen.has(character) and replacements.get(character) is some(to) {
      reworded.extend(to)
    } else {
      reworded.push(character)
    }
  }

  reworded
}

// Returns none if no rewording saves anything. `needed_parts` is for the text as it was sent.
pub fn advise(
  message: Message,
  needed_parts: Size,
  replacements: Replacements,
  tables: Tables,
) -> Rewording? {
  // Parts that were billed beyond these are the overcharge, which rewording mustn't claim too.
  fairly_billed = min(Int(message.billed_parts), needed_parts)

  var best: Rewording? = none
  for scope in Scope.all {
    characters = in_scope(message.text, scope, replacements, tables)
    if characters.is_empty() { continue }

    reworded = reword(message.text, characters, replacements)
    if reworded.is_empty() { continue }

    parts = tables.measure(Text.from_chars(reworded)).parts
    saving = message.price_per_part * (fairly_billed - parts)
    if saving > (best?.saving else 0) { best = Rewording { characters, parts, saving } }
  }

  best
}
