// Judges one message: how many parts it needed, what it cost, and what became of it.
import json { Json }
import ./billing { Charges, Shillings }
import ./delivery { Outcome, ReportedTry, State }
import ./message { Message }
import ./replacements { Replacements }
import ./rewording { Rewording }
import ./wording { Encoding, Tables }

// This leaves out the text, which a report has no business showing.
pub data Finding {
  id: Text,
  customer: Text,
  outcome: Outcome,
  encoding: Encoding,
  needed_parts: Size,    // by the tables
  expected_parts: Size,  // how many have to arrive
  delivered_parts: Size,
  billed_parts: u16,
  charges: Charges,
  costly_characters: List<Char>,
  tries: List<ReportedTry>,
  rewording: Rewording?? = none,  // none if no advice was asked for, and some(none) if there's none
}

pub Finding is Json { tries as "attempts" }

// `states` has the state of each of `message.tries`.
pub fn judge(
  message: Message,
  states: [State],
  tables: Tables,
  replacements: Replacements?,
) -> Finding {
  require states.size == message.tries.size
  claim describes(result, message, tables)
  claim is_advised(result, message, tables, replacements)
  claim promised(result) + result.charges.overcharge <= result.charges.billed
  claim result.tries.map(tried => tried.state) == states
  claim result.delivered_parts <= states.count(state => state == :delivered)

  // Every part has to arrive, whether it's one that the gateway made or one that the text needs.
  claim (result.outcome == :whole) == every number in 1..=result.expected_parts {
    any i in 0..states.size {
      message.tries[i].number == number and states[i] == :delivered
    }
  }

  measure = tables.measure(message.text)
  expected_parts = max(message.part_count, measure.parts)
  tries = List.filled_by(states.size, i => ReportedTry {
    number: message.tries[i].number,
    state: states[i],
  })

  charges = billing.charges(
    message.price_per_part, message.billed_parts, measure.parts, measure.plain_parts,
  )

  Finding {
    id: message.id,
    customer: message.customer,
    outcome: delivery.outcome(tries, expected_parts),
    encoding: measure.encoding,
    needed_parts: measure.parts,
    expected_parts,
    delivered_parts: delivery.count_arrived(tries, expected_parts),
    billed_parts: message.billed_parts,
    charges,
    costly_characters: if charges.wording_cost > 0 { measure.costly_characters } else { [] },
    tries,
    rewording: replacements.map(listed => rewording.advise(message, measure.parts, listed, tables)),
  }
}

// The finding's parts and money come from this message's own text, price and bill.
spec fn is_priced(finding: Finding, message: Message, tables: Tables) -> Bool {
  (finding.encoding == :gsm) == tables.lists(message.text)
    and tables.needs(message.text, finding.needed_parts)
    and finding.billed_parts == message.billed_parts
    and any plain_parts: Size {
      tables.needs_if_plain(message.text, plain_parts)
        and billing.is_bill(
          finding.charges, message.price_per_part, message.billed_parts, finding.needed_parts,
          plain_parts,
        )
        and if finding.charges.wording_cost > 0 {
          not finding.costly_characters.is_empty()
            and tables.explains(finding.costly_characters, message.text, plain_parts)
        } else {
          finding.costly_characters.is_empty()
        }
    }
}

// The finding is right about the message, if the states of its tries are.
pub spec fn describes(finding: Finding, message: Message, tables: Tables) -> Bool {
  finding.id == message.id
    and finding.customer == message.customer
    and is_priced(finding, message, tables)
    and finding.tries.size == message.tries.size
    and every i, tried in message.tries { finding.tries[i].number == tried.number }
    and finding.expected_parts == max(message.part_count, finding.needed_parts)
    and finding.delivered_parts == delivery.parts_arrived(finding.tries, finding.expected_parts)
    and delivery.is_outcome(finding.outcome, finding.tries, finding.expected_parts)
}

// The finding has advice exactly if that was asked for, and it's the best for this message.
pub spec fn is_advised(
  finding: Finding,
  message: Message,
  tables: Tables,
  replacements: Replacements?,
) -> Bool {
  opaque
  match replacements {
    none => finding.rewording is none
    some(listed) => finding.rewording is some(advice)
      and rewording.is_best(advice, message, finding.needed_parts, listed, tables)
  }
}

// What the finding promises that rewording would save.
pub spec fn promised(finding: Finding) -> Shillings {
  if finding.rewording is some(some(advice)) { advice.saving } else { 0 }
}
