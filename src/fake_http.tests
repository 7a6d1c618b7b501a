// Pages as both servers write them, and a fake Http that gives them out.
import json
import web

pub fn page_json(items: [Text], next: Str? = none) -> Text {
  cursor = if next is some(given) { json.quote(given) } else { "null" }
  `{"items":[` + items.join(",") + `],"next":` + cursor + "}"
}

pub fn answering(bodies: [Text]) -> web.FakeHttp {
  web.FakeHttp { replies: bodies.map(body => web.reply(200, body)) }
}
