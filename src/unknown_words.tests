import ./audit { Audit }
import ./samples { audit_day, sent, strange_receipt }

fn strange_words(report: Audit) -> List<UnknownStatus> {
  report.carrier_notes?.unknown_statuses else panic("an audit has notes on the carrier")
}

test "a strange word from beside the day counts only if it fits one of the day's parts" {
  messages = [sent("old", "hi", -1m, ["1", "2"]), sent("new", "hi", 1m, ["1"])]
  receipts = [
    strange_receipt("1", -1m, "fits both"),
    strange_receipt("1", -1m - 1us, "too early"),
    strange_receipt("2", -1m, "fits the old one"),
    strange_receipt("2", 0s, "dated in the day"),
    strange_receipt("9", 24h, "fits nothing"),
  ]
  expect strange_words(audit_day(messages, receipts)).map(entry => entry.status)
    == ["dated in the day", "fits both"]
}

test "strange words are in order of code point, and count as often as they're listed" {
  words: List<Text> = ["😀", "a", "\u{ff21}", "Z", "", "a", "ab", "é"]
  report = audit_day([], words.map(word => strange_receipt("1", 1h, word)))
  expect strange_words(report).map(entry => "{entry.status}{entry.receipts}")
    == ["1", "Z1", "a2", "ab1", "é1", "\u{ff21}1", "😀1"]
}
