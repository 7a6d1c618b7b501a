// Reads a list from a server, a page at a time. The gateway and the carrier page in the same way.
import error
import json { Json }
import web
import ./period { Period }

// `next` is none if it's missing, and some(none) if it's null.
data Page<T> { items: List<T>, next: Text?? }
Page<T: Json> is Json

const max_empty_pages = 100  // in a row

// Reading changes nothing, so a call that fails can simply be made again.
pub fn with_retries(api: web.Client) -> web.Client {
  retry = web.Retry { first_delay: 1s, statuses: [429, 500, 502, 503, 504] }
  web.Client { ..api, timeout: 30s, retry }
}

// No list has been given up so far, and no page.
pub spec fn nothing_failed() -> Bool { read_all never failed and web.Client.get_json never failed }

// Returns the items of every page, or fails.
pub fn read_all<T: Json + Copy + Owned>(api: web.Client, path: Url, period: Period) -> List<T> {
  claim if succeeds { web.Client.get_json never failed }
  claim if succeeds {
    last web.Client.get_json<Page<T>> returned page and page.next is some(none)
  }

  first_page: Url = "{path}?from={period.start}&to={period.end}"
  var items = List<T>(), cursor: Text? = none, cursors = Set<Text>(), empty_pages = 0
  loop {
    page = api.get_json<Page<T>>(first_page.add_query_param("cursor", cursor))
    empty_pages = if page.items.is_empty() { empty_pages + 1 } else { 0 }
    items.append(take page.items)

    given = page.next else fail error.other("a page has no \"next\", so there may be more")
    next = given else return items
    if empty_pages == max_empty_pages {
      fail error.other("it sent {max_empty_pages} empty pages in a row")
    }

    if cursors.has(next) { fail error.other("its pages go round in a circle") }
    cursors.add(next)
    cursor = next
  }
}
