import ./fake_http { answering, page_json }
import ./samples { receipt, sample_day, unknown_word_receipt }

fn read_one(word: Str) -> List<Receipt> {
  item = `{"id":"7","submitted_at":"2027-01-08T01:00:00+03:00","status":"WORD"}`
  carrier = Carrier { api: web.Client { site: web.site("https://carrier.example") } }
  var http = answering([page_json([item.replace("WORD", word)])])
  with Http = edit http { carrier.receipts([sample_day()]) }
}

test "only DELIVRD means delivered" {
  expect read_one("DELIVRD") == [receipt("7", 1h, :delivered)]
  for word in ["UNDELIV", "EXPIRED", "REJECTD", "DELETED"] {
    expect read_one(word) == [receipt("7", 1h, :failed)]
  }

  for word in ["ENROUTE", "ACCEPTD", "UNKNOWN"] {
    expect read_one(word) == [receipt("7", 1h, :interim)]
  }
}

test "a word that we don't know isn't guessed at" {
  word = each("SENT", "delivrd", "Undeliv", "DELIVRD ", "DELIVRDX", "")
  expect read_one(word) == [unknown_word_receipt("7", 1h, word)]
}
