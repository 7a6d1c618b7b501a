// Decides what to ask the two servers, so that every part of a period's messages can be settled.
import error
import ./carrier { Carrier }
import ./gateway { Gateway }
import ./matching { Receipt, Tolerance }
import ./message { Message }
import ./period { Period }

pub data Records { messages: List<Message>, receipts: List<Receipt> }

pub data Unreadable { source: Text, reason: error.Error }

// A message that's accepted just before midnight is submitted just after it. Asking for a little
// more than is known to be needed nearly always saves a second round.
const slack: Duration = 1h

// `span` is the time in which the parts that we care about were submitted.
fn read_span(gateway: Gateway, carrier: Carrier, span: Period, tolerance: Tolerance) -> Records {
  // The receipts are read first. Otherwise one could arrive for a part that we haven't heard of,
  // and be taken for that of an earlier part with the same identifier.
  receipts = carrier.receipts(span.widened(tolerance)) catch reason {
    fail Unreadable { source: "the carrier's receipts", reason }
  }

  // A receipt may be a tolerance away from our part, and a rival part as far again from the
  // receipt.
  messages = gateway.messages(span.widened(tolerance * 2)) catch reason {
    fail Unreadable { source: "the gateway's messages", reason }
  }

  Records { messages, receipts }
}

// Returns the period's messages, each receipt that could be about one of their parts, and each
// other message that such a receipt could be about.
pub fn gather(gateway: Gateway, carrier: Carrier, period: Period, tolerance: Tolerance) -> Records {
  var span = period.widened(slack)
  loop {
    records = read_span(gateway, carrier, span, tolerance)

    var needed = span
    for message in records.messages {
      if not period.has(message.accepted_at) { continue }
      for sent in message.parts {
        if span.has(sent.submitted_at) { continue }
        needed.start = min(needed.start, sent.submitted_at - slack)
        needed.end = max(needed.end, sent.submitted_at + slack)
      }
    }

    if needed == span { return records }
    span = needed
  }
}
