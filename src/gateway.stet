// The gateway's own server, which keeps the messages that it has sent.
import web
import ./listing
import ./message { Message }
import ./period { Period }

pub type Gateway { api: web.Client }

pub fn from_env() -> Gateway {
  Gateway { api: listing.with_retries(web.from_env(url: "GATEWAY_URL", bearer: "GATEWAY_TOKEN")) }
}

// Returns each message that was accepted in one of the periods, or had a part submitted in one, as
// often as it was listed.
pub fn Gateway.messages(self, periods: [Period]) -> List<Message> {
  proved require every period in periods { period.is_writable() }
  claim if succeeds { listing.nothing_failed() }
  claim if succeeds {
    every period in periods { was_read(period) }
  }

  claim if succeeds {
    every message: Message { result.has(message) == was_listed(message) }
  }

  var messages = List<Message>()
  for period in periods {
    messages.append(listing.read_all<Message>(@api, "/messages", period))
  }

  messages
}

spec fn was_read(period: Period) -> Bool {
  any listing.read_all<Message>(_, _, asked) returned _ { asked == period }
}

pub spec fn was_listed(message: Message) -> Bool {
  any listing.read_all<Message>(_, _, _) returned listed { listed.has(message) }
}
