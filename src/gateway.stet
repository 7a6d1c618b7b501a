// The gateway's own server, which keeps the messages that it has sent.
import error
import web
import ./listing
import ./message { Message }
import ./period { Period }

pub type Gateway { api: web.Client }

pub fn from_env() -> Gateway {
  Gateway { api: listing.with_retries(web.from_env(url: "GATEWAY_URL", bearer: "GATEWAY_TOKEN")) }
}

// Returns each message that was accepted in one of the periods, or had a part submitted in one.
pub fn Gateway.messages(self, periods: [Period]) -> List<Message> {
  claim if succeeds { result.all_distinct(message => message.id) }
  claim if succeeds {
    every at in 0..periods.size { has_all_listed(result, periods, at) }
  }

  claim if succeeds {
    every message in result { was_listed(message) }
  }

  var messages = List<Message>(), seen = Set<(Text, Moment)>()
  for at, period in periods {
    invariant every key in seen {
      any kept in messages { kept.id == key.0 and kept.accepted_at == key.1 }
    }

    invariant if at == 0 { seen.is_empty() }
    invariant every done in 0..at { has_all_listed(messages, periods, done) }

    // A message that's being sent may have gained parts since it was listed for another period.
    var listed = listing.read_all<Message>(@api, "/messages", period)
    listed.retain(message => not seen.has((message.id, message.accepted_at)))
    seen.extend(listed.map(message => (message.id, message.accepted_at)))
    messages.append(listed)
    prove has_all_listed(messages, periods, at)
  }

  without_repeats(messages)
}

// The period was read, and `messages` has each message that was listed for it. After the first
// period, that may be as it was listed earlier.
spec fn has_all_listed(messages: [Message], periods: [Period], at: Int) -> Bool {
  any listing.read_all<Message>(_, _, asked) returned listed {
    asked == periods[at] and every message in listed {
      if at == 0 {
        messages.has(message)
      } else {
        any kept in messages {
          kept.id == message.id and kept.accepted_at == message.accepted_at
        }
      }
    }
  }
}

pub spec fn was_listed(message: Message) -> Bool {
  any listing.read_all<Message>(_, _, _) returned listed { listed.has(message) }
}

// Pages can overlap while the gateway is adding to the list. A message that was read twice would be
// billed twice, and its two copies would compete for its receipts.
fn without_repeats(take listed: List<Message>) -> List<Message> {
  claim fails == any a in old listed {
    any b in old listed { a.id == b.id and a != b }
  }

  claim if succeeds {
    result.all_distinct(message => message.id)
      and every message in old listed { result.has(message) }
      and every message in result { (old listed).has(message) }
  }

  var messages = List<Message>(), positions = Map<Text, Size>()
  for i, message in take listed {
    invariant every id, at in positions { at < messages.size and messages[at].id == id }
    invariant every at, kept in messages {
      positions.get(kept.id) is some(found) and found == at and (old listed).has(kept)
    }

    invariant every done in (old listed)[..i] { messages.has(done) }

    if positions.get(message.id) is some(at) {
      if messages[at] != message {
        fail error.other("it sent two versions of message {message.id}")
      }
    } else {
      positions[message.id] = messages.size
      messages.push(message)
    }
  }

  messages
}
