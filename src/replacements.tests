import ./samples { gsm_tables, letters, ready_replacements }

fn read(file: Str) -> Replacements { parse(file, gsm_tables()) }

fn read_entry(from: Str, to: Str) -> Replacements { read(json.encode([Entry { from, to }])) }

test "a file may be empty, delete a character, and replace an extension character or an emoji" {
  expect read("[]") == Replacements {}

  listed = read(`
    [{"from": "\u200b", "to": ""}, {"to": "EUR", "from": "€"}, {"from": "\ud83c\udf89", "to": "!"}]
    `)
  expect listed.by_character
    == Map.of_pairs([('\u{200b}', []), ('€', "EUR".char_list()), ('🎉', "!".char_list())])
}

test "a replacement may have 20 characters, however many bytes they take" {
  expect read_entry("’", "é".repeat(20)).has('’')
  expect read_entry("’", letters(21)) fails BadEntry { problem: :to_is_too_long, .. }
}

test "only a character that isn't basic is replaced, and only by basic ones" {
  expect read_entry("é", "e") fails BadEntry { number: 1, character: 'é', problem: :from_is_basic }
  expect read_entry("’", each("a€", "‘", "’")) fails BadEntry {
    number: 1,
    character: '’',
    problem: :to_is_not_basic,
  }
}

test "from is one code point" {
  expect read_entry(each("", "’’", "u\u{303}", "🇰🇪"), "") fails BadEntry {
    number: 1,
    character: none,
    problem: :not_one_character,
  }
}

test "the first bad entry is the one that's named" {
  expect read(
    `[{"from": "’", "to": ""}, {"from": "\u2019", "to": ""}, {"from": "…"}]`
  ) fails BadEntry { number: 2, character: '’', problem: :listed_twice }
}

test "an entry of the wrong shape is named by its from" {
  rest = each(
    "",
    `, "to": null`,
    `, "to": 1`,
    `, "to": ["a"]`,
    `, "to": "\ud800"`,
    `, "to": "a", "to": "a"`,
    `, "to": "a", "note": ""`,
    `, "To": "a"`,
  )
  expect read(`[{"from": "’"` + rest + `}]`) fails BadEntry {
    number: 1,
    character: '’',
    problem: :bad_shape,
  }
}

test "an entry with no such from has only its number" {
  entry = each(`null`, `"’"`, `["’", "a"]`, `{"to": "a"}`, `{"from": 8217, "to": "a"}`)
  expect read("[{entry}]") fails BadEntry { number: 1, character: none, problem: :bad_shape }
}

test "a file that isn't one JSON list is refused" {
  expect read(each("", "null", "[", "[] []", "[,]", `{"from": "’", "to": "'"}`)) fails json.Error {
    ..,
  }
}

test "the ready file for GSM has these replacements, and no others" {
  expected: List<(Char, Str)> = [
    ('\u{2018}', "'"),
    ('\u{2019}', "'"),
    ('\u{201c}', `"`),
    ('\u{201d}', `"`),
    ('\u{2013}', "-"),
    ('\u{2014}', "-"),
    ('\u{2026}', "..."),
    ('\u{a0}', " "),
    ('\u{200b}', ""),
    ('\u{129}', "i"),
    ('\u{169}', "u"),
    ('\u{128}', "I"),
    ('\u{168}', "U"),
  ]
  expect parse(ready_replacements, gsm_tables()).by_character
    == Map.of(expected, ((from, to)) => (from, to.char_list()))
}
