import ./billing { Charges }
import ./delivery { Outcome, ReportedTry }
import ./message { Message }
import ./report_rows { has_row }
import ./samples {
  audit_day, letters, receipt, sample_messages, sample_receipts, sample_replacements, sent,
  unknown_word_receipt,
}

test "the whole report" {
  expect write(audit_day(sample_messages(), sample_receipts()), lists_messages: true) == """
    Deliveries and charges (KES)
    Customer  Messages  Whole  Partial  Failed  Unresolved  Billed  Overcharge  Wording
    duka             2      0        0       1           1  2.4000      0.8000   0.0000
    shule            2      1        1       0           0  4.0000      0.0000   2.4000
    (all)            4      1        1       1           1  6.4000      0.8000   2.4000

    Overcharges
    Customer  Message  Parts billed  Parts needed  Overcharge
    duka      m3                  2             1      0.8000

    Characters that cost extra
    Customer  Character   Messages  Wording
    shule     U+2019 ’           2   2.4000
    shule     U+1F600 😀         1   1.6000

    Messages
    Customer  Message  Outcome     Encoding  Arrived  Wording
    shule     m1       whole       unicode       2/2   0.8000
    shule     m2       partial     unicode       1/3   1.6000
    duka      m3       failed      gsm           0/2   0.0000
    duka      m4       unresolved  gsm           0/1   0.0000

    Receipts that fit no part: 1
    Receipts that fit several parts or tries, and weren't used: 0

    """
}

// Every number in it differs from the others, so none can be printed in another's place.
fn finding_with(outcome: Outcome) -> Finding {
  Finding {
    id: "m1",
    customer: "duka",
    outcome,
    encoding: :unicode,
    needed_parts: 4,
    expected_parts: 6,
    delivered_parts: 2,
    billed_parts: 7,
    charges: Charges { billed: 0.0007, overcharge: 0.0003, wording_cost: 0.0001 },
    costly_characters: ['ũ'],
    tries: [],
  }
}

test "each of a message's numbers is in its own column, however small its overcharge" {
  text = write(Audit { findings: [finding_with(:partial)] }, lists_messages: true)
  expect has_row(text, "duka m1 7 4 0.0003")
  expect has_row(text, "duka U+0169 ũ 1 0.0001")
  expect has_row(text, "duka m1 partial unicode 2/6 0.0001")
}

test "the parts that were never sent come between the overcharges and the costly characters" {
  tries = [1, 3, 5, 3].map(number => ReportedTry { number, state: :failed })
  report = Audit { findings: [Finding { ..finding_with(:unresolved), tries }] }
  expect write(report, lists_messages: false).contains("""
    duka      m1                  7             4      0.0003

    Messages with parts that were never sent
    Customer  Message  Parts billed  Parts expected  Parts sent
    duka      m1                  7               6           3

    Characters that cost extra
    """)
}

test "each total is in its own column" {
  counts: List<(Outcome, Size)> = [(:whole, 1), (:partial, 2), (:failed, 3), (:unresolved, 4)]
  findings = counts.flat_map(((outcome, count)) => List.filled(count, finding_with(outcome)))
  text = write(Audit { findings }, lists_messages: false)
  expect has_row(text, "duka 10 1 2 3 4 0.0070 0.0030 0.0010")
  expect has_row(text, "(all) 10 1 2 3 4 0.0070 0.0030 0.0010")
}

test "each kind of unused receipt has its own count" {
  report = audit_day(
    [sent("m1", "hi", 1h, ["1"]), sent("m2", "hi", 1h, ["1"])],
    [receipt("1", 1h), receipt("7", 1h), receipt("8", 1h), receipt("1", 1h), receipt("9", 1h)],
  )
  expect write(report, lists_messages: false).ends_with("""
    Receipts that fit no part: 3
    Receipts that fit several parts or tries, and weren't used: 2

    """)
}

test "a quiet day says so" {
  text = write(audit_day([], []), lists_messages: false)
  expect text.contains("\nOvercharges: none\n\nCharacters that cost extra: none\n\nReceipts")
}

test "with no notes on the carrier, the report ends with its last table" {
  receipts = sample_receipts() + [unknown_word_receipt("1", 1h, "BUFFRED")]
  report = audit_day(sample_messages(), receipts, each(none, some(sample_replacements())))
  lists_messages = each(false, true)
  expect write(Audit { ..report, carrier_notes: none }, lists_messages)
    == write(report, lists_messages).cut_text("\nStatus words").0
}

test "advice adds two tables after the costly characters, and changes nothing else" {
  tables = """
    What rewording would save
    Customer  Replace together  Messages  Saving
    shule     U+2019 ’                 1  0.8000
    (all)                              1  0.8000

    Characters that have no replacement
    Customer  Characters  Messages  Wording left
    shule     U+1F600 😀         1        1.6000
    (all)                        1        1.6000
    """
  report = audit_day(sample_messages(), sample_receipts(), sample_replacements())
  plain = write(audit_day(sample_messages(), sample_receipts()), lists_messages: true)
  expect write(report, lists_messages: true)
    == plain.replace("\nMessages\n", "\n{tables}\n\nMessages\n")
}

type ScriptSize = Int where 1 <= it <= 600
type DrawnScripts = List<ScriptSize> where 1 <= it.size <= 4

test "however many characters have no replacement, each is shown or counted, and no line is long" (
  sizes: DrawnScripts,
) {
  alphabet = List.filled_by(600, i => Char.of(u32(0x4e00 + i)) else panic("that's Chinese"))
  messages = List.filled_by(sizes.size, i => {
    text = letters(100) + alphabet[..sizes[i]].reversed().map(character => "{character}").join("")
    Message { ..sent("m{i}", text, 1h, ["{i}"], customer: "c{i}"), billed_parts: 20 }
  })

  report = write(audit_day(messages, [], sample_replacements()), lists_messages: false)
  for line in report.lines() { expect line.char_count() <= 100 }

  unreplaced = report.cut_text("no replacement\n").1 else panic("it has that table")
  for i, size in sizes {
    shown = alphabet[..min(size, 5)].map(describe).join(", ")
    more: Text = if size > 5 { " and {size - 5} more" } else { "" }
    expect unreplaced.lines()[i + 1].split_text("  ").filter(cell => not cell.is_blank())[1].trim()
      == shown + more
  }
}

test "the characters to replace together are all named, however many" {
  message = sent("m1", letters(151) + "’“”…\u{200b}[]", 1h, ["1", "2", "3"])
  text = write(audit_day([message], [], sample_replacements()), lists_messages: false)
  named = "[]\u{200b}’“”…".char_list().map(describe).join(", ")
  expect has_row(text, "duka {named} 1 1.6000")
}

test "a day with no messages has no advice, and says so" {
  expect write(audit_day([], [], sample_replacements()), lists_messages: false).contains(
    "\nWhat rewording would save: none\n\nCharacters that have no replacement: none\n\nReceipts"
  )
}

test "nothing that a customer writes can control the terminal" {
  message = sent("m\u{1b}", letters(100) + "\u{1b}", 1h, ["1", "2", "3"], customer: "\u{1b}[2J")
  text = write(audit_day([message], []), lists_messages: true)
  expect text.contains("U+001B") and not text.contains("\u{1b}")

  advised = write(audit_day([message], [], sample_replacements()), lists_messages: false)
  expect advised.count("U+001B") == 2 and not advised.contains("\u{1b}")
}

test "nor can a status word, and it can't add a line" {
  report = audit_day([], [unknown_word_receipt("1", 1h, "\u{1b}[2J\nA\u{202e}")])
  expect has_row(write(report, lists_messages: false), "\u{fffd}[2J\u{fffd}A\u{fffd} 1")
}
