import ./message { SentPart }
import ./samples { sent }

// A message whose entries have these identifiers, a character for each.
fn with_parts(carrier_ids: Str) -> Message {
  base = sent("a", "hi", 1h, ["1"])
  parts = carrier_ids.char_list().map(id => SentPart { ..base.parts[0], carrier_id: "{id}" })
  Message { ..base, parts }
}

fn fullest_of(listings: [Message]) -> List<Message> {
  var versions = Versions.new()
  versions.add_all(listings)
  versions.fullest
}

test "the fuller listing is used, in the place of the first" {
  (less, more) = each(("", "x"), ("y", "xy"), ("yx", "xyz"), ("x", "xx"), ("xy", "xy"))
  other = sent("b", "hi", 2h, ["1"])
  expect fullest_of([with_parts(less), other, with_parts(more), with_parts(less)])
    == [with_parts(more), other]
  expect fullest_of([with_parts(more), other, with_parts(less), with_parts(less)])
    == [with_parts(more), other]
}

test "a message counts once if it's listed alike, or has gained its second part" {
  a = sent("a", "hi", 1h, ["1"])
  b = sent("b", "hi", 2h, ["2"])
  expect fullest_of([a, a, b]) == [a, b]

  later = sent("a", "hi", 1h, ["1", "2"])
  earlier = Message { ..later, parts: [later.parts[0]] }
  expect fullest_of([earlier, later, b]) == [later, b]
}

fn refusal(listings: [Message]) -> Text {
  _ = fullest_of(listings) catch e { return e.operator_message() }
  "accepted"
}

test "two messages with one id are refused, and the id is named" {
  other = each(sent("a", "ho", 1h, ["1"]), sent("a", "hi", 25h, ["1"]))
  expect refusal([sent("a", "hi", 1h, ["1"]), other]).contains("two versions of message a")
}

test "parts that were changed, dropped or only reordered are refused" {
  (a, b) = each(("x", "y"), ("x", "yz"), ("xx", "xy"), ("xx", "xyz"), ("xy", "yx"))
  expect fullest_of([with_parts(a), with_parts(b)]) fails error.Error { .. }
  expect fullest_of([with_parts(b), with_parts(a)]) fails error.Error { .. }
}

test "a fuller listing doesn't excuse two that contradict each other" {
  var listings: List<Message> = [with_parts("x"), with_parts("y")]
  listings.insert(each(0..3), with_parts("xy"))
  expect fullest_of(listings) fails error.Error { .. }
}

test "a listing that gains a part can't change anything else" {
  more = with_parts("xy")
  changed = each(
    Message { ..more, customer: "shule" },
    Message { ..more, accepted_at: more.accepted_at + 1us },
    Message { ..more, text: "ho" },
    Message { ..more, price_per_part: 5 },
    Message { ..more, billed_parts: 2 },
    Message { ..more, part_count: 2 },
  )
  expect fullest_of([with_parts("x"), changed]) fails error.Error { .. }
}
