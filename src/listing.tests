import ./samples { midnight }

// A page that has one item, or a run of pages that have none.
type Pages = with_item | few_empty(Few) | many_empty(Many)
type Few = Int where 1 <= it <= 3
type Many = Int where 97 <= it <= 101
type DrawnList = List<Pages> where it.size <= 5

table Ending | members: Str {
  null_next  | `,"next":null`
  no_next    | ""
  other_name | `,"next_cursor":"1"`
  other_null | `,"Next":null`
  not_cursor | `,"next":false`
}

test "a list is read exactly if it says that it ends, with no hundred empty pages before that" (
  drawn: DrawnList,
  last_has_item: Bool,
  ending: Ending,
) {
  // This has a character for each page but the last, which is a dot if it's empty.
  shape = drawn
    .map(pages => match pages {
      :with_item => "i"
      :few_empty(count) => ".".repeat(count)
      :many_empty(count) => ".".repeat(count)
    })
    .join("")

  var bodies = List.filled_by(shape.size, at => {
    "\{\"items\":[{if shape[at] == 'i' { "7" } else { "" }}],\"next\":\"{at}\"\}"
  })

  bodies.push("\{\"items\":[{if last_has_item { "7" } else { "" }}]{ending.members}\}")

  var http = web.FakeHttp { replies: bodies.map(body => web.reply(200, body)) }
  api = web.Client { site: web.site("https://server.example") }
  items: List<Int>? = with Http = edit http {
    read_all<Int>(api, "/items", Period { start: midnight(), end: midnight() + 24h }) catch _ {
      none
    }
  }

  if shape.find_bytes(".".repeat(100)) is some(at) {
    expect items is none and http.sent.size == at + 100
  } else if ending == :null_next {
    expect items == List.filled(shape.count("i") + Int(last_has_item), 7)
  } else {
    expect items is none and http.sent.size == bodies.size
  }
}
