// Reads a list from a server, a page at a time. The gateway and the carrier page in the same way.
import error
import json { Json }
import web
import ./period { Period }

data Page<T> { items: List<T>, next: Text? }
Page<T: Json> is Json

// Reading changes nothing, so a call that fails can simply be made again.
pub fn with_retries(api: web.Client) -> web.Client {
  retry = web.Retry { first_delay: 1s, statuses: [429, 500, 502, 503, 504] }
  web.Client { ..api, timeout: 30s, retry }
}

// Returns the items of every page, or fails.
pub fn read_all<T: Json + Owned>(api: web.Client, path: Url, period: Period) -> List<T> {
  claim if succeeds { web.Client.get_json never failed }
  claim if succeeds {
    any web.Client.get_json<Page<T>>(_, _) returned page { page.next is none }
  }

  first_page: Url = "{path}?from={period.start}&to={period.end}"
  var items = List<T>(), cursor: Text? = none, cursors = Set<Text>()
  loop {
    page = api.get_json<Page<T>>(first_page.add_query_param("cursor", cursor))
    items.append(take page.items)
    next = page.next else return items
    if cursors.has(next) { fail error.other("its pages go round in a circle") }
    cursors.add(next)
    cursor = next
  }
}
