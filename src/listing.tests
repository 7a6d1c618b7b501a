import ./fake_http { answering, page_json }
import ./message { Message }
import ./samples { sample_day, sent }

fn read<T: Json + Copy + Owned>(edit http: web.FakeHttp) -> List<T> {
  api = web.Client { site: web.site("https://server.example") }
  with Http = edit http { read_all<T>(api, "/items", sample_day()) }
}

// A page that has one item, or a run of pages that have none.
type Pages = with_item | few_empty(Few) | many_empty(Many)
type Few = Int where 1 <= it <= 3
type Many = Int where 97 <= it <= 101
type DrawnList = List<Pages> where it.size <= 5

table Ending | members: Str {
  null_next  | `,"next":null`
  no_next    | ""
  other_name | `,"next_cursor":"1"`
  other_null | `,"Next":null`
  not_cursor | `,"next":false`
}

test "a list is read exactly if it says that it ends, with no hundred empty pages before that" (
  drawn: DrawnList,
  last_has_item: Bool,
  ending: Ending,
) {
  // This has a character for each page but the last, which is a dot if it's empty.
  shape = drawn
    .map(pages => match pages {
      :with_item => "i"
      :few_empty(count) => ".".repeat(count)
      :many_empty(count) => ".".repeat(count)
    })
    .join("")

  var bodies = List.filled_by(shape.size, at => {
    "\{\"items\":[{if shape[at] == 'i' { "7" } else { "" }}],\"next\":\"{at}\"\}"
  })

  bodies.push("\{\"items\":[{if last_has_item { "7" } else { "" }}]{ending.members}\}")

  var http = answering(bodies)
  items: List<Int>? = read<Int>(edit http) catch _ { none }
  if shape.find_bytes(".".repeat(100)) is some(at) {
    expect items is none and http.sent.size == at + 100
  } else if ending == :null_next {
    expect items == List.filled(shape.count("i") + Int(last_has_item), 7)
  } else {
    expect items is none and http.sent.size == bodies.size
  }
}

// Why a page with these items is refused, as a list of messages.
fn refusal(items: [Text]) -> Text {
  var http = answering([page_json(items)])
  _ = read<Message>(edit http) catch e { return e.operator_message() }
  "accepted"
}

type Field =
  | customer
  | accepted_at
  | text
  | price_per_part
  | billed_parts
  | part_count
  | parts
  | number
  | carrier_id
  | submitted_at

// What's put in place of a member's name. The member's own value goes to one that isn't read.
table Damage | members: Str {
  missing    | `"other":`
  null_value | `"NAME":null,"other":`
  wrong_type | `"NAME":{},"other":`
  twice      | `"NAME":1,"NAME":`
}

type Position = Int where 0 <= it < 3

test "whatever is wrong with a record, the error has that field, and its id and no other's" (
  field: Field,
  damage: Damage,
  position: Position,
  is_id_last: Bool,
) {
  var items = List.filled_by(3, i => json.encode(sent("id-{i}", "hi", 1h, ["1"])))
  id = "\"id\":\"id-{position}\""
  if is_id_last {
    items[position] = items[position].replace(id + ",", "").replace("]}", "],{id}\}")
  }

  items[position] =
    items[position].replace("\"{field.name}\":", damage.members.replace("NAME", field.name))

  reason = refusal(items)
  expect reason.contains("items[{position}].") and reason.contains(field.name)
  for i in 0..3 { expect reason.contains("id-{i}") == (i == position) }
}

test "a record with no id that's a string is still refused, by its place" {
  good = json.encode(sent("a", "hi", 1h, ["1"]))
  expect refusal([good, good.replace(`"id":"a"`, `"id":7`)]).starts_with("items[1].id: ")
  expect refusal([good, good.replace(`"id":"a",`, ""), "7"]).starts_with("items[1].id: ")
  expect refusal([good, "null"]).starts_with("items[1]: ")
}

test "a record whose fields don't fit together is named, and its id can't control the terminal" {
  bad = json.encode(sent("a\u{1b}[2J", "hi", 1h, ["1"])).replace(`"number":1`, `"number":2`)
  expect refusal([bad])
    == `record "a\x1b[2J": items[0]: has a part whose number is above part_count`
}

test "a page is asked for as JSON" {
  var http = answering([`{"items":[7],"next":null}`])
  expect read<Int>(edit http) == [7]
  expect http.sent[0].header("accept") == "application/json"
}

type Setback = rate_limit | asked_to_wait | unreadable_wait | unavailable | timed_out

fn reply_for(setback: Setback) -> web.SendResult {
  match setback {
    :rate_limit => web.reply(429)
    :asked_to_wait => web.reply(429, headers: [("Retry-After", "3")])
    :unreadable_wait => web.reply(429, headers: [("retry-after", "soon")])
    :unavailable => web.reply(503)
    :timed_out => :timed_out
  }
}

// Reads one page with retries, after these answers. Returns whether it came, and the count of
// tries.
fn read_after(answers: List<web.SendResult>) -> (Bool, Int) {
  var http = web.FakeHttp { replies: answers + [web.reply(200, `{"items":[7],"next":null}`)] }
  api = with_retries(web.Client { site: web.site("https://server.example") })
  items: List<Int>? = with Http = edit http {
    read_all<Int>(api, "/items", sample_day()) catch _ { none }
  }

  (items == [7], http.sent.size)
}

type Setbacks = List<Setback> where it.size <= 9

test "a call ends at its fourth failure, not counting a 429 with no Retry-After" (
  setbacks: Setbacks,
) {
  counted = List.filled_by(setbacks.size, i => i).filter(i => setbacks[i] != :rate_limit)
  expected = if counted.get(3) is some(fourth) {
    (false, fourth + 1)
  } else {
    (true, setbacks.size + 1)
  }

  expect read_after(setbacks.map(reply_for)) == expected
}

test "other failures among a rate limit's answers don't give a call more than 20 tries" (
  others: List<(u8, Setback)>,
) {
  var setbacks = List.filled(30, Setback.rate_limit)
  for (at, setback) in others { setbacks[at % 20] = setback }
  (has_come, tries) = read_after(setbacks.map(reply_for))
  expect not has_come and tries <= 20
}

test "a Retry-After is obeyed, unless it asks for many minutes" {
  started = Clock.now()
  expect read_after([web.reply(429, headers: [("retry-after", "100")])]) == (true, 2)
  expect Clock.now() - started >= 100s
  expect read_after([web.reply(429, headers: [("retry-after", "600")])]) == (false, 1)
}
