// Decides what to ask the two servers, so that every part of a period's messages can be settled.
import error
import ./carrier { Carrier }
import ./gateway { Gateway }
import ./matching { Receipt, Tolerance }
import ./message { Message }
import ./period { Period }

pub data Records { messages: List<Message>, receipts: List<Receipt> }

pub data Unreadable { source: Text, reason: error.Error }

// A message that's accepted just before midnight is submitted just after it. Asking for a little
// more than is known to be needed nearly always saves a second round.
const slack: Duration = 1h

// `span` is the time in which the parts that we care about were submitted.
fn read_span(gateway: Gateway, carrier: Carrier, span: Period, tolerance: Tolerance) -> Records {
  // The receipts are read first. Otherwise one could arrive for a part that we haven't heard of,
  // and be taken for that of an earlier part with the same identifier.
  claim before Gateway.messages(_, _) { Carrier.receipts returned _ }
  claim if succeeds {
    any Carrier.receipts(_, asked) returned receipts {
      asked == span.widened(tolerance) and receipts == result.receipts
    }
      and any Gateway.messages(_, asked) returned messages {
        asked == span.widened(tolerance * 2) and messages == result.messages
      }
  }

  receipts = carrier.receipts(span.widened(tolerance)) catch reason {
    fail Unreadable { source: "the carrier's receipts", reason }
  }

  // A receipt may be a tolerance away from our part, and a rival part as far again from the
  // receipt.
  messages = gateway.messages(span.widened(tolerance * 2)) catch reason {
    fail Unreadable { source: "the gateway's messages", reason }
  }

  Records { messages, receipts }
}

// `asked` takes in the period, the submission of each part of the period's messages, and all that's
// within `margin` of those. Its end is excluded, so that has to be a microsecond later still.
pub spec fn reaches(asked: Period, margin: Duration, period: Period, messages: [Message]) -> Bool {
  asked.start <= period.start - margin
    and period.end + margin <= asked.end
    and every message in messages {
      if period.start <= message.accepted_at < period.end {
        every sent in message.parts {
          asked.start <= sent.submitted_at - margin
            and sent.submitted_at + 1us + margin <= asked.end
        }
      }
    }
}

// Returns the period's messages, each receipt that could be about one of their parts, and each
// other message that such a receipt could be about.
pub fn gather(gateway: Gateway, carrier: Carrier, period: Period, tolerance: Tolerance) -> Records {
  // Both lists come from one round, so the receipts were read before the messages.
  claim if succeeds { last read_span returned records and records == result }
  claim if succeeds {
    any Carrier.receipts(_, asked) returned receipts {
      receipts == result.receipts and reaches(asked, tolerance, period, result.messages)
    }
  }

  claim if succeeds {
    any Gateway.messages(_, asked) returned messages {
      messages == result.messages and reaches(asked, tolerance * 2, period, result.messages)
    }
  }

  var span = period.widened(slack)
  loop {
    invariant span.start <= period.start and period.end <= span.end

    records = read_span(gateway, carrier, span, tolerance)

    var needed = span
    for m, message in records.messages {
      invariant needed.start <= span.start and span.end <= needed.end
      invariant reaches(needed, 0s, period, records.messages[..m])

      if not period.has(message.accepted_at) { continue }
      for p, sent in message.parts {
        invariant reaches(needed, 0s, period, records.messages[..m])
        invariant every done in message.parts[..p] {
          needed.start <= done.submitted_at and done.submitted_at + 1us <= needed.end
        }

        if span.has(sent.submitted_at) { continue }
        needed.start = min(needed.start, sent.submitted_at - slack)
        needed.end = max(needed.end, sent.submitted_at + slack)
      }
    }

    if needed == span { return records }
    span = needed
  }
}
