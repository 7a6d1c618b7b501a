// Reads a list from a server, a page at a time. The gateway and the carrier page in the same way.
import error
import json { Json, RawJson }
import system
import web
import ./patience { Patience }
import ./period { Period }

// `next` is none if it's missing, and some(none) if it's null.
data Page<T> { items: List<T>, next: Text?? }
Page<T: Json> is Json

const max_empty_pages = 100  // in a row

// Reading changes nothing, so a call that fails can simply be made again. A 429 with no Retry-After
// is left to `Patience`.
pub fn with_retries(api: web.Client) -> web.Client {
  retry = web.Retry { first_delay: 1s, statuses: [429, 500, 502, 503, 504] }
  web.Client { ..api, timeout: 30s, retry }
}

// No list has been given up so far, and no page.
pub spec fn nothing_failed() -> Bool { read_all never failed and read_page never failed }

// This asks as `get_json` does, but keeps the response, in which a bad record can then be found.
fn read_page<T: Json + Owned>(api: web.Client, url: Url) -> Page<T> {
  claim if succeeds { web.Client.request never failed }
  claim if succeeds {
    any web.Response.parse_json<Page<T>>(_) returned page { identical(page, result) }
  }

  response = with web.Http = Patience.new() {
    api.request(url, web.Request {
      headers: [("accept", "application/json")],
      decompress: true,
      allow_close_delimited: true,
    })
  }

  response.parse_json<Page<T>>() catch e { fail bad_record<T>(response.body) else e }
}

data UnreadItems is Json { items: List<RawJson> }
data Named is Json { id: Text }

// Says what's wrong with the page's first bad record, if it has one whose id is a string.
fn bad_record<T: Json + Owned>(body: [u8]) -> error.Error? {
  page = json.decode<UnreadItems>(body) catch _ { return none }
  for at, item in page.items {
    _ = item.decode<T>() catch e {
      named = try json.try_decode<Named>(item.text())
      field: Text = if e.path.is_empty() { "" } else { ".{e.path}" }
      return error.other("record {named.id}: items[{at}]{system.unquoted_line(field)}: {e.reason}")
    }
  }

  none
}

// Returns the items of every page, or fails.
pub fn read_all<T: Json + Copy + Owned>(api: web.Client, path: Url, period: Period) -> List<T> {
  proved require period.is_writable()
  claim if succeeds { read_page never failed }
  claim if succeeds { last read_page<T> returned page and page.next is some(none) }

  first_page: Url = "{path}?from={period.start}&to={period.end}"
  var items = List<T>(), cursor: Text? = none, cursors = Set<Text>(), empty_pages = 0
  loop {
    page = read_page<T>(api, first_page.add_query_param("cursor", cursor))
    empty_pages = if page.items.is_empty() { empty_pages + 1 } else { 0 }
    items.append(take page.items)

    given = page.next else fail error.other("a page has no \"next\", so there may be more")
    next = given else return items
    if empty_pages == max_empty_pages {
      fail error.other("it sent {max_empty_pages} empty pages in a row")
    }

    if cursors.has(next) { fail error.other("its pages go round in a circle") }
    cursors.add(next)
    cursor = next
  }
}
