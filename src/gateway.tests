import json
import ./fake_http { answering, page_json }
import ./samples { sample_day, sent }

fn page(messages: [Message], next: Str? = none) -> Text {
  page_json(messages.map(message => json.encode(message)), next)
}

fn read(edit http: web.FakeHttp, days: Size = 1) -> List<Message> {
  gateway = Gateway { api: web.Client { site: web.site("https://gateway.example") } }
  with Http = edit http {
    gateway.messages(List.filled_by(days, day => sample_day(later: day)))
  }
}

fn refusal(bodies: [Text]) -> Text {
  var http = answering(bodies)
  _ = read(edit http) catch e { return e.operator_message() }
  "accepted"
}

test "every page is read, even past an empty one, and a message on two pages is returned twice" {
  a = sent("a", "hi", 1h, ["1"])
  b = sent("b", "hi", 2h, ["2"])
  var http = answering([page([a], "x&y"), page([], "z"), page([a, b])])
  expect read(edit http) == [a, a, b]
  expect http.sent[1].url.ends_with("&cursor=x%26y")
}

test "pages that never end are refused" {
  expect refusal([page([], "x"), page([], "y"), page([], "x")]).contains("circle")
}

test "the lists for two periods are joined, with each listing as it came" {
  later = sent("a", "hi", 1h, ["1", "2"])
  earlier = Message { ..later, tries: [later.tries[0]] }
  b = sent("b", "hi", 25h, ["3"])
  var http = answering([page([earlier]), page([later, b])])
  expect read(edit http, days: 2) == [earlier, later, b]
}

test "two messages with one id are both returned, from one page or from two lists" {
  first = sent("a", "hi", 1h, ["1"])
  reworded = sent("a", "ho", 1h, ["1"])
  next_day = sent("a", "hi", 25h, ["1"])
  var http = answering([page([first, reworded]), page([next_day])])
  expect read(edit http, days: 2) == [first, reworded, next_day]
}

test "a message that makes no sense is refused" {
  good = page([sent("a", "hi", 1h, ["1"])])
  expect refusal([good]) == "accepted"
  expect refusal([good.replace(`"number":1`, `"number":2`)]).contains("above part_count")
  expect refusal([good.replace("0.8", "-0.8")]).contains("price_per_part")
  expect refusal([good.replace("0.8000", "0.80001")]).contains("price_per_part")
  expect refusal([`{}`]).contains("items")
}

test "a number may reach its limit, but not pass it" {
  (field, usual, last_good, first_bad) = each(
    ("number", "1", "1", "0"),
    ("part_count", "1", "255", "256"),
    ("billed_parts", "1", "65535", "65536"),
    ("billed_parts", "1", "0", "-1"),
    ("price_per_part", "0.8000", "1000", "1000.0001"),
    ("price_per_part", "0.8000", "0", "-0.0001"),
  )
  good = page([sent("a", "hi", 1h, ["1"])])
  key = "\"{field}\":"
  expect refusal([good.replace(key + usual, key + last_good)]) == "accepted"
  expect refusal([good.replace(key + usual, key + first_bad)]).contains(field)
}
