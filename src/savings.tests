import ./samples { audit_day, letters, sample_replacements, sent }

// Each ending follows 100 letters, in a message that was billed for two parts.
fn findings_for(endings: [Str]) -> List<Finding> {
  messages = endings.map(ending => sent("m", letters(100) + ending, 1h, ["1", "2"]))
  audit_day(messages, [], sample_replacements()).findings
}

fn row(characters: Str, messages: Size, amount: Shillings) -> Tally {
  Tally { characters: characters.char_list(), messages, amount }
}

test "the largest saving comes first, and ties go by the lists of code points" {
  expect saved(findings_for(["“", "”’", "’", "…", "“’", "……", ""])) == [
    row("…", 2, 1.60),
    row("’", 1, 0.80),
    row("’“", 1, 0.80),
    row("’”", 1, 0.80),
    row("“", 1, 0.80),
  ]
}

test "what's left counts under just the characters that the file lacks, in any order in the text" {
  findings = findings_for(["🎉’ũ", "ũ🎉ũ", "🎉", "\u{ff21}", "’"])
  expect unreplaced(findings, sample_replacements())
    == [row("ũ🎉", 2, 1.60), row("\u{ff21}", 1, 0.80), row("🎉", 1, 0.80)]
}

test "a character that the file lacks isn't listed if the saving covers the wording" {
  // With the spaces deleted, these go from three parts to one, and from four to one.
  messages = [
    sent("m1", "🎉" + "\u{200b}".repeat(140), 1h, ["1", "2", "3"]),
    sent("m2", "🎉" + "\u{200b}".repeat(200), 1h, ["1", "2", "3", "4"]),
  ]
  findings = audit_day(messages, [], sample_replacements()).findings
  expect findings.map(finding => finding.charges.wording_cost) == [1.60, 1.60]
  expect saved(findings) == [row("\u{200b}", 2, 4.00)]
  expect unreplaced(findings, sample_replacements()).is_empty()
}
