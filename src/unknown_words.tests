import ./audit { Audit }
import ./samples { audit_day, sent, unknown_word_receipt }

fn counted_words(report: Audit) -> List<UnknownWord> {
  report.carrier_notes?.unknown_words else panic("an audit has notes on the carrier")
}

test "an unknown word from beside the day counts only if it fits one of the day's parts" {
  messages = [sent("old", "hi", -1m, ["1", "2"]), sent("new", "hi", 1m, ["1"])]
  receipts = [
    unknown_word_receipt("1", -1m, "fits both"),
    unknown_word_receipt("1", -1m - 1us, "too early"),
    unknown_word_receipt("2", -1m, "fits the old one"),
    unknown_word_receipt("2", 0s, "dated in the day"),
    unknown_word_receipt("9", 24h, "fits nothing"),
  ]
  expect counted_words(audit_day(messages, receipts)).map(entry => entry.word)
    == ["dated in the day", "fits both"]
}

test "unknown words are in order of code point, and count as often as they're listed" {
  words: List<Text> = ["😀", "a", "\u{ff21}", "Z", "", "a", "ab", "é"]
  report = audit_day([], words.map(word => unknown_word_receipt("1", 1h, word)))
  expect counted_words(report).map(entry => "{entry.word}{entry.receipts}")
    == ["1", "Z1", "a2", "ab1", "é1", "\u{ff21}1", "😀1"]
}
