// The gateway's own server, which keeps the messages that it has sent.
import error
import web
import ./listing
import ./message { Message }
import ./period { Period }

pub type Gateway { api: web.Client }

pub fn from_env() -> Gateway {
  Gateway { api: listing.with_retries(web.from_env(url: "GATEWAY_URL", bearer: "GATEWAY_TOKEN")) }
}

// Returns each message that was accepted in the period, or had a part submitted in it.
pub fn Gateway.messages(self, period: Period) -> List<Message> {
  without_repeats(listing.read_all<Message>(@api, "/messages", period))
}

// Pages can overlap while the gateway is adding to the list. A message that was read twice would be
// billed twice, and its two copies would compete for its receipts.
fn without_repeats(take listed: List<Message>) -> List<Message> {
  var messages = List<Message>(), positions = Map<Text, Size>()
  for message in take listed {
    if positions.get(message.id) is some(at) {
      if messages[at] != message {
        fail error.other("it sent two versions of message {message.id}")
      }
    } else {
      positions[message.id] = messages.size
      messages.push(message)
    }
  }

  messages
}
