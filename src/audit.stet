// Puts the rules together: what became of each message of a period, and what it cost.
import ./billing { Charges }
import ./delivery { Attempt, Outcome, State }
import ./matching { Receipt, Submission, Tolerance }
import ./message { Message }
import ./period { Period }
import ./wording { Encoding, Tables }

// This leaves out the text, which a report has no business showing.
pub data Finding {
  id: Text,
  customer: Text,
  outcome: Outcome,
  encoding: Encoding,
  needed_parts: Size,    // by the tables
  expected_parts: Size,  // how many have to arrive
  delivered_parts: Size,
  billed_parts: u16,
  charges: Charges,
  costly_characters: List<Char>,
  attempts: List<Attempt>,
}

pub data Audit {
  findings: List<Finding> = [],
  unknown_receipts: List<Receipt> = [],    // these fit no part
  ambiguous_receipts: List<Receipt> = [],  // these fit several
}

// The finding's parts and money come from this message's own text, price and bill.
spec fn is_priced(finding: Finding, message: Message, tables: Tables) -> Bool {
  (finding.encoding == :gsm) == tables.lists(message.text)
    and tables.needs(message.text, finding.needed_parts)
    and finding.billed_parts == message.billed_parts
    and any plain_parts: Size {
      tables.needs_if_plain(message.text, plain_parts)
        and billing.is_bill(
          finding.charges, message.price_per_part, message.billed_parts, finding.needed_parts,
          plain_parts,
        )
        and if finding.charges.wording_cost > 0 {
          not finding.costly_characters.is_empty()
            and tables.explains(finding.costly_characters, message.text, plain_parts)
        } else {
          finding.costly_characters.is_empty()
        }
    }
}

// The finding is right about the message, if the states of its attempts are.
spec fn describes(finding: Finding, message: Message, tables: Tables) -> Bool {
  finding.id == message.id
    and finding.customer == message.customer
    and is_priced(finding, message, tables)
    and finding.attempts.size == message.parts.size
    and every i, sent in message.parts { finding.attempts[i].number == sent.number }
    and finding.expected_parts == max(message.part_count, finding.needed_parts)
    and finding.delivered_parts == delivery.parts_arrived(finding.attempts, finding.expected_parts)
    and delivery.is_outcome(finding.outcome, finding.attempts, finding.expected_parts)
}

// `states` has the state of each of `message.parts`.
fn judge(message: Message, states: [State], tables: Tables) -> Finding {
  require states.size == message.parts.size
  claim describes(result, message, tables)
  claim result.attempts.map(attempt => attempt.state) == states

  // Every part has to arrive, whether it's one that the gateway made or one that the text needs.
  claim result.expected_parts == max(message.part_count, result.needed_parts)
  claim (result.outcome == :whole) == every number in 1..=result.expected_parts {
    any i in 0..states.size {
      message.parts[i].number == number and states[i] == :delivered
    }
  }

  measure = tables.measure(message.text)
  expected_parts = max(message.part_count, measure.parts)
  attempts =
    List.filled_by(states.size, i => Attempt { number: message.parts[i].number, state: states[i] })
  charges = billing.charges(
    message.price_per_part, message.billed_parts, measure.parts, measure.plain_parts,
  )

  Finding {
    id: message.id,
    customer: message.customer,
    outcome: delivery.outcome(attempts, expected_parts),
    encoding: measure.encoding,
    needed_parts: measure.parts,
    expected_parts,
    delivered_parts: delivery.count_arrived(attempts, expected_parts),
    billed_parts: message.billed_parts,
    charges,
    costly_characters: if charges.wording_cost > 0 { measure.costly_characters } else { [] },
    attempts,
  }
}

// Reports on the messages that were accepted in the period. The other messages take part in the
// matching too, so that their receipts aren't taken for those of a part with the same identifier.
pub fn audit(
  period: Period,
  messages: [Message],
  receipts: [Receipt],
  tables: Tables,
  tolerance: Tolerance,
) -> Audit {
  submissions = messages.flat_map(message => message.parts.map(sent => {
    Submission { carrier_id: sent.carrier_id, submitted_at: sent.submitted_at }
  }))

  matched = matching.attach(receipts, submissions, tolerance)

  var report = Audit {}, first = 0
  for message in messages {
    states = matched.states[first..first + message.parts.size]
    first += message.parts.size
    if period.has(message.accepted_at) { report.findings.push(judge(message, states, tables)) }
  }

  for i, receipt in receipts {
    if not period.has(receipt.submitted_at) { continue }
    match matched.matches[i] {
      :only(_) => {}
      :unknown => report.unknown_receipts.push(receipt)
      :ambiguous => report.ambiguous_receipts.push(receipt)
    }
  }

  report
}
