// The gateway's own server, which keeps the messages that it has sent.
import error
import web
import ./listing
import ./message { Message }
import ./period { Period }

pub type Gateway { api: web.Client }

pub fn from_env() -> Gateway {
  Gateway { api: listing.with_retries(web.from_env(url: "GATEWAY_URL", bearer: "GATEWAY_TOKEN")) }
}

// Returns each message that was accepted in the period, or had a part submitted in it.
pub fn Gateway.messages(self, period: Period) -> List<Message> {
  claim if succeeds { result.all_distinct(message => message.id) }
  claim if succeeds {
    any listing.read_all<Message>(_, _, asked) returned listed {
      asked == period
        and every message in listed { result.has(message) }
        and every message in result { listed.has(message) }
    }
  }

  without_repeats(listing.read_all<Message>(@api, "/messages", period))
}

// Pages can overlap while the gateway is adding to the list. A message that was read twice would be
// billed twice, and its two copies would compete for its receipts.
fn without_repeats(take listed: List<Message>) -> List<Message> {
  claim fails == any a in old listed {
    any b in old listed { a.id == b.id and a != b }
  }

  claim if succeeds {
    result.all_distinct(message => message.id)
      and every message in old listed { result.has(message) }
      and every message in result { (old listed).has(message) }
  }

  var messages = List<Message>(), positions = Map<Text, Size>()
  for i, message in take listed {
    invariant every id, at in positions { at < messages.size and messages[at].id == id }
    invariant every at, kept in messages {
      positions.get(kept.id) is some(found) and found == at and (old listed).has(kept)
    }

    invariant every done in (old listed)[..i] { messages.has(done) }

    if positions.get(message.id) is some(at) {
      if messages[at] != message {
        fail error.other("it sent two versions of message {message.id}")
      }
    } else {
      positions[message.id] = messages.size
      messages.push(message)
    }
  }

  messages
}
