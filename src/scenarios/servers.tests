// Fakes of the gateway's server and the carrier's.
import json
import time
import server/scenarios { FakeResponse, PeerRequest, Peers }
import ../delivery { Status }
import ../fake_http { page_json }
import ../matching { Receipt }
import ../message { Message }
import ../period { Period }
import ../samples { midnight, sample_messages, sample_receipts }

// A message that's sent while the command runs, once the servers have answered so many calls.
pub data Latecomer { after_calls: Int, message: Message, receipt: Receipt }

// A call that's answered with 429, and no Retry-After, for so long from its first try.
pub data RateLimit { lasts: Duration, delay_ms: Int = 0, tries: List<Moment> = [] }

pub shared type Servers {
  pub messages: List<Message>,
  pub receipts: List<Receipt>,
  pub scripts: Map<Text, List<Text>> = Map(),  // what a server says before it turns to its records
  pub latecomer: Latecomer? = none,
  pub limits: Map<Int, RateLimit> = Map(),  // by how many calls were answered before
  pub calls: Int = 0,
  pub asked: List<Period> = [],
}

pub const page_size = 3

table carrier_word(status: Status) -> Str {
  :interim   => "ENROUTE"
  :delivered => "DELIVRD"
  :failed    => "UNDELIV"
}

pub fn said(id: Str, word: Str, after: Duration = 10h) -> Text {
  json.object().put("id", id).put("submitted_at", midnight() + after).put("status", word).finish()
}

fn receipt_json(listed: Receipt) -> Text {
  word = listed.unknown_word else carrier_word(listed.status)
  said(listed.carrier_id, word, listed.submitted_at - midnight())
}

fn page(items: [Text], request: PeerRequest) -> FakeResponse {
  first = (request.query.get("cursor") else "0").to_int() else panic("we made the cursor")
  end = min(first + page_size, items.size)
  FakeResponse { body: page_json(items[first..end], if end < items.size { "{end}" } else { none }) }
}

fn time_asked(request: PeerRequest, name: Str) -> Moment {
  time.parse(request.query.get(name) else "") else panic("a request has both times, in RFC 3339")
}

pub Servers is Peers {
  fn respond(edit self, request: PeerRequest) -> FakeResponse {
    // Neither server ever sees the other's token.
    expect request.header("authorization") == "Bearer {request.peer}-token"

    if edit @limits.get(@calls) is some(limit) {
      limit.tries.push(request.at)
      if request.at - limit.tries[0] < limit.lasts {
        return FakeResponse { status: 429, delay_ms: limit.delay_ms }
      }
    }

    if @latecomer is some(late) and late.after_calls == @calls {
      @messages.push(late.message)
      @receipts.push(late.receipt)
    }

    @calls += 1
    asked = Period { start: time_asked(request, "from"), end: time_asked(request, "to") }
    @asked.push(asked)
    if edit @scripts.get(request.peer) is some(script) and not script.is_empty() {
      return FakeResponse { body: script.remove(0) }
    }

    match (request.peer[..], request.route) {
      ("gateway", ["GET", "messages"]) => {
        found = @messages.filter(message => {
          asked.has(message.accepted_at)
            or message.tries.any(tried => asked.has(tried.submitted_at))
        })

        page(found.map(message => json.encode(message)), request)
      }
      ("carrier", ["GET", "receipts"]) => {
        page(@receipts.filter(listed => asked.has(listed.submitted_at)).map(receipt_json), request)
      }
      else => FakeResponse { status: 404 }
    }
  }
}

// Has the carrier list these receipts in each of the next three runs.
pub fn Servers.carrier_says(edit self, receipts: [Text]) {
  @scripts["carrier"] = List.filled(3, page_json(receipts))
}

// Has the gateway list each of the messages on a page of its own, as one list.
pub fn Servers.gateway_pages(edit self, messages: [Message]) {
  @scripts["gateway"] = List.filled_by(messages.size, i => {
    page_json([json.encode(messages[i])], if i + 1 < messages.size { "{i}" } else { none })
  })
}

// Has the gateway answer each of its next lists with one of the messages.
pub fn Servers.gateway_lists(edit self, messages: [Message]) {
  @scripts["gateway"] = messages.map(message => page_json([json.encode(message)]))
}

pub fn with_sample_day() -> Servers {
  Servers { messages: sample_messages(), receipts: sample_receipts() }
}
