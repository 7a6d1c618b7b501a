import ./message { ListedTry }
import ./samples { sent }

// A message whose entries have these identifiers, a character for each.
fn with_tries(carrier_ids: Str) -> Message {
  base = sent("a", "hi", 1h, ["1"])
  tries = carrier_ids.char_list().map(id => ListedTry { ..base.tries[0], carrier_id: "{id}" })
  Message { ..base, tries }
}

fn fullest_of(listings: [Message]) -> List<Message> {
  var versions = Versions.new()
  versions.add_all(listings)
  versions.fullest
}

test "the fuller listing is used, in the place of the first" {
  (less, more) = each(("", "x"), ("y", "xy"), ("yx", "xyz"), ("x", "xx"), ("xy", "xy"))
  other = sent("b", "hi", 2h, ["1"])
  expect fullest_of([with_tries(less), other, with_tries(more), with_tries(less)])
    == [with_tries(more), other]
  expect fullest_of([with_tries(more), other, with_tries(less), with_tries(less)])
    == [with_tries(more), other]
}

test "a message counts once if it's listed alike, or has gained its second part" {
  a = sent("a", "hi", 1h, ["1"])
  b = sent("b", "hi", 2h, ["2"])
  expect fullest_of([a, a, b]) == [a, b]

  later = sent("a", "hi", 1h, ["1", "2"])
  earlier = Message { ..later, tries: [later.tries[0]] }
  expect fullest_of([earlier, later, b]) == [later, b]
}

fn refusal(listings: [Message]) -> Text {
  _ = fullest_of(listings) catch e { return e.operator_message() }
  "accepted"
}

test "two messages with one id are refused, and the id is named" {
  other = each(sent("a", "ho", 1h, ["1"]), sent("a", "hi", 25h, ["1"]))
  expect refusal([sent("a", "hi", 1h, ["1"]), other]).contains("two versions of message a")
}

test "parts that were changed, dropped or only reordered are refused" {
  (a, b) = each(("x", "y"), ("x", "yz"), ("xx", "xy"), ("xx", "xyz"), ("xy", "yx"))
  expect fullest_of([with_tries(a), with_tries(b)]) fails error.Error { .. }
  expect fullest_of([with_tries(b), with_tries(a)]) fails error.Error { .. }
}

test "a fuller listing doesn't excuse two that contradict each other" {
  var listings: List<Message> = [with_tries("x"), with_tries("y")]
  listings.insert(each(0..3), with_tries("xy"))
  expect fullest_of(listings) fails error.Error { .. }
}

test "a listing that gains a part can't change anything else" {
  more = with_tries("xy")
  changed = each(
    Message { ..more, customer: "shule" },
    Message { ..more, accepted_at: more.accepted_at + 1us },
    Message { ..more, text: "ho" },
    Message { ..more, price_per_part: 5 },
    Message { ..more, billed_parts: 2 },
    Message { ..more, part_count: 2 },
  )
  expect fullest_of([with_tries("x"), changed]) fails error.Error { .. }
}
