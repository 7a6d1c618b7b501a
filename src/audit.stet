// Puts the rules together: what became of each message of a period, and what it cost.
import ./judging { Finding, is_advised, judge, promised }
import ./matching { Receipt, Tolerance }
import ./message { Message }
import ./period { Period }
import ./pooling { offset }
import ./receipt_rule { is_settled }
import ./replacements { Replacements }
import ./unknown_words { UnknownWord, counts_each_word }
import ./wording { Tables }

part specs/audit, proofs/audit

// What's between us and the carrier.
pub data CarrierNotes {
  stray_receipts: List<Receipt> = [],      // these fit no part
  ambiguous_receipts: List<Receipt> = [],  // these fit several parts or tries
  unknown_words: List<UnknownWord> = [],
}

pub data Audit {
  findings: List<Finding> = [],
  carrier_notes: CarrierNotes? = none,  // none in a customer's own report
  replacements: Replacements? = none,   // what the advice is based on, if any was asked for
}

// Reports on the messages that were accepted in the period. The other messages take part in the
// matching too, so that their receipts aren't taken for those of a part with the same identifier.
pub fn audit(
  period: Period,
  messages: [Message],
  receipts: [Receipt],
  tables: Tables,
  tolerance: Tolerance,
  replacements: Replacements?,
) -> Audit {
  // Each of the period's messages has one finding, in order, which is settled by its own receipts.
  claim result.findings.size == accepted_in(period, messages, messages.size).size
  claim every k, m in accepted_in(period, messages, messages.size) {
    is_finding(result.findings[k], m, messages, receipts, tables, tolerance)
  }

  claim identical(result.replacements, replacements)
  claim every k, m in accepted_in(period, messages, messages.size) {
    is_advised(result.findings[k], messages[m], tables, replacements)
  }

  // No shilling is promised twice, and none that wasn't paid.
  claim every finding in result.findings {
    promised(finding) + finding.charges.overcharge <= finding.charges.billed
  }

  claim result.carrier_notes is some(notes)
    and notes.stray_receipts == stray(period, receipts, messages, tolerance)
    and notes.ambiguous_receipts == ambiguous(period, receipts, messages, tolerance)
    and counts_each_word(notes.unknown_words, period, messages, receipts, tolerance)

  // No receipt serves two parts, so no more parts are said to have arrived than the carrier
  // confirmed.
  claim result.findings.sum(finding => finding.delivered_parts)
    <= receipts.count(receipt => receipt.status == :delivered)

  // Nobody is told that a message arrived whole unless the carrier confirmed each part of it.
  claim every k, m in accepted_in(period, messages, messages.size) {
    if result.findings[k].outcome == :whole {
      every number in 1..=max(messages[m].part_count, result.findings[k].needed_parts) {
        is_confirmed(number, messages[m], receipts, tolerance)
      }
    }
  } by {
    whole_is_confirmed(result.findings[k], m, messages, receipts, tables, tolerance)
  }

  // Nobody is left in doubt about a message if the carrier left none, however often its parts were
  // sent, and whatever became of their other tries.
  claim every k, m in accepted_in(period, messages, messages.size) {
    if every number in 1..=max(messages[m].part_count, result.findings[k].needed_parts) {
      is_beyond_doubt(number, m, messages, receipts, tolerance)
    } {
      result.findings[k].outcome == :whole
    }
  } by {
    undoubted_is_whole(result.findings[k], m, messages, receipts, tables, tolerance)
  }

  pool = pooling.pool_tries(messages)
  matched = matching.attach(receipts, pool, tolerance)

  var report = Audit { replacements }, first = 0
  for m, message in messages {
    invariant first == offset(messages, m)
    invariant report.findings.sum(finding => finding.delivered_parts)
      <= matched.states[..first].count(state => state == :delivered)
    invariant report.findings.size == accepted_in(period, messages, m).size
    invariant every k, at in accepted_in(period, messages, m) {
      is_finding(report.findings[k], at, messages, receipts, tables, tolerance)
    }

    invariant every k, at in accepted_in(period, messages, m) {
      is_advised(report.findings[k], messages[at], tables, replacements)
    }

    states = matched.states[first..first + message.tries.size]
    prove every p, state in states { is_settled(state, m, p, messages, receipts, tolerance) } by {
      pooling.states_agree(state, m, p, messages, pool, receipts, matched.matches, tolerance)
    }

    first += message.tries.size
    if period.has(message.accepted_at) {
      finding = judge(message, states, tables, replacements)
      prove is_finding(finding, m, messages, receipts, tables, tolerance)
      report.findings.push(finding)
    }
  }

  var notes = CarrierNotes {}
  for i, receipt in receipts {
    proof pooling.match_agrees(matched.matches[i], receipt, messages, pool, receipts, tolerance)
    if not period.has(receipt.submitted_at) { continue }
    match matched.matches[i] {
      :only(_) => {}
      :stray => notes.stray_receipts.push(receipt)
      :ambiguous => notes.ambiguous_receipts.push(receipt)
    }
  }

  notes.unknown_words = unknown_words.count_each(period, messages, pool, receipts, tolerance)
  report.carrier_notes = notes
  report
}
