// Decides what to ask the two servers, so that every part of a period's messages can be settled.
import error
import ./carrier { Carrier }
import ./gateway { Gateway, was_listed }
import ./listing
import ./matching { Receipt, Tolerance }
import ./message { Message, contradict, is_fuller }
import ./period { Period, covers, merged }
import ./versions { Versions }

pub data Records { messages: List<Message>, receipts: List<Receipt> }

pub data Unreadable { source: Text, reason: error.Error }

// A message that's accepted just before midnight is submitted just after it. Asking for a little
// more than is known to be needed nearly always saves a second round.
const slack: Duration = 1h

// RFC 3339 can write the times of the widest request that's made for the span.
fn can_ask_for(span: Period, tolerance: Tolerance) -> Bool {
  span.is_writable() and span.widened(tolerance * 2).is_writable()
}

// `gather` can only be called for such a period.
pub fn can_gather(period: Period, tolerance: Tolerance) -> Bool {
  can_ask_for(period.widened(slack), tolerance)
}

// What to ask a server for: the spans and all that's within `margin` of them, with no time twice.
// The period's own stretch comes first, so that its messages keep the gateway's order.
fn around(spans: [Period], margin: Duration, period: Period) -> List<Period> {
  claim surrounds(result, spans, margin)
  claim if every span in spans { span.widened(margin).is_writable() } {
    every asked in result { asked.is_writable() }
  }

  merged(spans.map(span => span.widened(margin))).sorted_by(span => not span.has(period.start))
}

spec fn surrounds(asked: [Period], spans: [Period], margin: Duration) -> Bool {
  every span in spans { covers(asked, span.start - margin, span.end + margin) }
}

// `spans` are the times in which the parts that we care about were submitted.
fn read_spans(
  gateway: Gateway,
  carrier: Carrier,
  period: Period,
  spans: [Period],
  tolerance: Tolerance,
) -> Records {
  proved require every span in spans { can_ask_for(span, tolerance) }

  // The receipts are read first. Otherwise one could arrive for a part that we haven't heard of,
  // and be taken for that of an earlier part with the same identifier.
  claim before Gateway.messages(_, _) { Carrier.receipts returned _ }
  claim if succeeds {
    any Carrier.receipts(_, asked) returned receipts {
      surrounds(asked, spans, tolerance) and receipts == result.receipts
    }
      and any Gateway.messages(_, asked) returned messages {
        surrounds(asked, spans, tolerance * 2) and messages == result.messages
      }
  }

  receipts = carrier.receipts(around(spans, tolerance, period)) catch reason {
    fail Unreadable { source: "the carrier's receipts", reason }
  }

  // A receipt may be a tolerance away from our part, and a rival part as far again from the
  // receipt.
  messages = gateway.messages(around(spans, tolerance * 2, period)) catch reason {
    fail Unreadable { source: "the gateway's messages", reason }
  }

  Records { messages, receipts }
}

// `asked` takes in the period, the time of each try of the period's messages, and all that's
// within `margin` of those. An end is excluded, so that has to be a microsecond later still.
pub spec fn reaches(
  asked: [Period],
  margin: Duration,
  period: Period,
  messages: [Message],
) -> Bool {
  covers(asked, period.start - margin, period.end + margin) and every message in messages {
    if period.start <= message.accepted_at < period.end {
      every tried in message.tries {
        covers(asked, tried.submitted_at - margin, tried.submitted_at + 1us + margin)
      }
    }
  }
}

// Returns the period's messages, each receipt that could be about one of their parts, and each
// other message that such a receipt could be about.
pub fn gather(gateway: Gateway, carrier: Carrier, period: Period, tolerance: Tolerance) -> Records {
  proved require can_gather(period, tolerance)
  claim if succeeds { listing.nothing_failed() }

  // The receipts come from the last round, so they were read before its messages.
  claim if succeeds {
    last read_spans returned records and records.receipts == result.receipts
  }

  claim if succeeds {
    any Carrier.receipts(_, asked) returned receipts {
      receipts == result.receipts and reaches(asked, tolerance, period, result.messages)
    }
  }

  claim if succeeds {
    any Gateway.messages(_, asked) returned _ {
      reaches(asked, tolerance * 2, period, result.messages)
    }
  }

  // Each message is there once, as its fullest listing on any page of any list.
  claim if succeeds { result.messages.all_distinct(message => message.id) }
  claim if succeeds {
    every kept in result.messages { was_listed(kept) }
  }

  claim if succeeds {
    every listed: Message {
      if was_listed(listed) {
        any kept in result.messages { kept == listed or is_fuller(kept, listed) }
      }
    }
  }

  // No report rests on two listings that contradict each other.
  claim if succeeds {
    every a: Message {
      every b: Message { not (was_listed(a) and was_listed(b) and contradict(a, b)) }
    }
  }

  // A part may be scheduled for weeks later, or dated by a clock that was reset. It then gets a
  // span of its own, so that the traffic in between isn't read.
  var spans: List<Period> = [period.widened(slack)], versions = Versions.new()
  loop {
    invariant covers(spans, period.start, period.end)
    invariant every span in spans { can_ask_for(span, tolerance) }
    invariant every message: Message { versions.has(message) == was_listed(message) }

    Records { messages, receipts } = read_spans(gateway, carrier, period, spans, tolerance)
    versions.add_all(messages) catch reason {
      fail Unreadable { source: "the gateway's messages", reason }
    }

    missed = missed_spans(spans, period, versions.fullest, tolerance)
    if missed.is_empty() { return Records { messages: versions.fullest, receipts } }
    spans = merged(spans + missed)
  }
}

// Returns a span around each part of the period's messages that was submitted in none of the spans.
fn missed_spans(
  spans: [Period],
  period: Period,
  messages: [Message],
  tolerance: Tolerance,
) -> List<Period> {
  claim if succeeds and result.is_empty() and covers(spans, period.start, period.end) {
    reaches(spans, 0s, period, messages)
  }

  claim if succeeds {
    every span in result { can_ask_for(span, tolerance) }
  }

  var missed = List<Period>()
  for message in messages {
    if not period.has(message.accepted_at) { continue }
    for tried in message.tries {
      if spans.any(span => span.has(tried.submitted_at)) { continue }
      span = Period { start: tried.submitted_at - slack, end: tried.submitted_at + slack }
      if not can_ask_for(span, tolerance) {
        reason = error.other("RFC 3339 can't write the times around {tried.submitted_at}")
        fail Unreadable { source: "the receipts for message {message.id}", reason }
      }

      missed.push(span)
    }
  }

  missed
}
