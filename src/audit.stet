// Puts the rules together: what became of each message of a period, and what it cost.
import ./delivery
import ./judging { Finding, describes, is_advised, judge, promised }
import ./matching { Receipt, Tolerance }
import ./message { Message }
import ./period { Period }
import ./pooling { offset }
import ./receipt_rule {
  fits, fits_a_part, goes_to, goes_to_a_part, has_own_failure, has_receipt, is_settled,
}
import ./replacements { Replacements }
import ./unknown_words { UnknownStatus, counts_each_word }
import ./wording { Tables }

part proofs/audit

// What's between us and the carrier.
pub data CarrierNotes {
  unknown_receipts: List<Receipt> = [],    // these fit no part
  ambiguous_receipts: List<Receipt> = [],  // these fit several parts or tries
  unknown_statuses: List<UnknownStatus> = [],
}

pub data Audit {
  findings: List<Finding> = [],
  carrier_notes: CarrierNotes? = none,  // none in a customer's own report
  replacements: Replacements? = none,   // what the advice is based on, if any was asked for
}

// The period's receipts that fit no part.
spec fn unknown(
  period: Period,
  receipts: [Receipt],
  messages: [Message],
  tolerance: Duration,
) -> [Receipt] {
  receipts.filter(receipt => {
    period.start <= receipt.submitted_at < period.end
      and not fits_a_part(receipt, messages, tolerance)
  })
}

// The period's receipts that fit a part, but go to none.
spec fn ambiguous(
  period: Period,
  receipts: [Receipt],
  messages: [Message],
  tolerance: Duration,
) -> [Receipt] {
  receipts.filter(receipt => {
    period.start <= receipt.submitted_at < period.end
      and fits_a_part(receipt, messages, tolerance)
      and not goes_to_a_part(receipt, messages, receipts, tolerance)
  })
}

spec fn is_finding(
  finding: Finding,
  m: Int,
  messages: [Message],
  receipts: [Receipt],
  tables: Tables,
  tolerance: Duration,
) -> Bool {
  opaque
  0 <= m < messages.size
    and describes(finding, messages[m], tables)
    and every p, attempt in finding.attempts {
      is_settled(attempt.state, m, p, messages, receipts, tolerance)
    }
}

spec fn is_confirmed(
  number: Int,
  message: Message,
  receipts: [Receipt],
  tolerance: Duration,
) -> Bool {
  any sent in message.parts {
    sent.number == number and any receipt in receipts {
      receipt.status == :delivered and fits(receipt, sent, tolerance)
    }
  }
}

// The receipt says that this part of `messages[m]` was delivered, and can't mean any other.
spec fn confirms_only(
  receipt: Receipt,
  number: Int,
  m: Int,
  messages: [Message],
  tolerance: Duration,
) -> Bool {
  receipt.status == :delivered
    and any sent in messages[m].parts { fits(receipt, sent, tolerance) }
    and every i, message in messages {
      every sent in message.parts {
        if fits(receipt, sent, tolerance) { i == m and sent.number == number }
      }
    }
}

// The carrier confirmed this part, and could mean a try of it that isn't known to have failed.
spec fn is_beyond_doubt(
  number: Int,
  m: Int,
  messages: [Message],
  receipts: [Receipt],
  tolerance: Duration,
) -> Bool {
  any receipt in receipts {
    confirms_only(receipt, number, m, messages, tolerance) and any p in 0..messages[m].parts.size {
      fits(receipt, messages[m].parts[p], tolerance)
        and not has_own_failure(m, p, messages, receipts, tolerance)
    }
  }
}

// The positions of those of the first `count` messages that were accepted in the period.
spec fn accepted_in(period: Period, messages: [Message], count: Int) -> [Int] {
  range_list(0, count).filter(m => period.start <= messages[m].accepted_at < period.end)
}

// Reports on the messages that were accepted in the period. The other messages take part in the
// matching too, so that their receipts aren't taken for those of a part with the same identifier.
pub fn audit(
  period: Period,
  messages: [Message],
  receipts: [Receipt],
  tables: Tables,
  tolerance: Tolerance,
  replacements: Replacements?,
) -> Audit {
  // Each of the period's messages has one finding, in order, which is settled by its own receipts.
  claim result.findings.size == accepted_in(period, messages, messages.size).size
  claim every k, m in accepted_in(period, messages, messages.size) {
    is_finding(result.findings[k], m, messages, receipts, tables, tolerance)
  }

  claim identical(result.replacements, replacements)
  claim every k, m in accepted_in(period, messages, messages.size) {
    is_advised(result.findings[k], messages[m], tables, replacements)
  }

  // No shilling is promised twice, and none that wasn't paid.
  claim every finding in result.findings {
    promised(finding) + finding.charges.overcharge <= finding.charges.billed
  }

  claim result.carrier_notes is some(notes)
    and notes.unknown_receipts == unknown(period, receipts, messages, tolerance)
    and notes.ambiguous_receipts == ambiguous(period, receipts, messages, tolerance)
    and counts_each_word(notes.unknown_statuses, period, messages, receipts, tolerance)

  // No receipt serves two parts, so no more parts are said to have arrived than the carrier
  // confirmed.
  claim result.findings.sum(finding => finding.delivered_parts)
    <= receipts.count(receipt => receipt.status == :delivered)

  // Nobody is told that a message arrived whole unless the carrier confirmed each part of it.
  claim every k, m in accepted_in(period, messages, messages.size) {
    if result.findings[k].outcome == :whole {
      every number in 1..=max(messages[m].part_count, result.findings[k].needed_parts) {
        is_confirmed(number, messages[m], receipts, tolerance)
      }
    }
  } by {
    whole_is_confirmed(result.findings[k], m, messages, receipts, tables, tolerance)
  }

  // Nobody is left in doubt about a message if the carrier left none, however often its parts were
  // sent, and whatever became of their other tries.
  claim every k, m in accepted_in(period, messages, messages.size) {
    if every number in 1..=max(messages[m].part_count, result.findings[k].needed_parts) {
      is_beyond_doubt(number, m, messages, receipts, tolerance)
    } {
      result.findings[k].outcome == :whole
    }
  } by {
    undoubted_is_whole(result.findings[k], m, messages, receipts, tables, tolerance)
  }

  submissions = pooling.pool(messages)
  matched = matching.attach(receipts, submissions, tolerance)

  var report = Audit { replacements }, first = 0
  for m, message in messages {
    invariant first == offset(messages, m)
    invariant report.findings.sum(finding => finding.delivered_parts)
      <= matched.states[..first].count(state => state == :delivered)
    invariant report.findings.size == accepted_in(period, messages, m).size
    invariant every k, at in accepted_in(period, messages, m) {
      is_finding(report.findings[k], at, messages, receipts, tables, tolerance)
    }

    invariant every k, at in accepted_in(period, messages, m) {
      is_advised(report.findings[k], messages[at], tables, replacements)
    }

    states = matched.states[first..first + message.parts.size]
    prove every p, state in states { is_settled(state, m, p, messages, receipts, tolerance) } by {
      pooling.states_agree(state, m, p, messages, submissions, receipts, matched.matches, tolerance)
    }

    first += message.parts.size
    if period.has(message.accepted_at) {
      finding = judge(message, states, tables, replacements)
      prove is_finding(finding, m, messages, receipts, tables, tolerance)
      report.findings.push(finding)
    }
  }

  var notes = CarrierNotes {}
  for i, receipt in receipts {
    proof pooling.match_agrees(
      matched.matches[i],
      receipt,
      messages,
      submissions,
      receipts,
      tolerance,
    )
    if not period.has(receipt.submitted_at) { continue }
    match matched.matches[i] {
      :only(_) => {}
      :unknown => notes.unknown_receipts.push(receipt)
      :ambiguous => notes.ambiguous_receipts.push(receipt)
    }
  }

  notes.unknown_statuses =
    unknown_words.count_each(period, messages, submissions, receipts, tolerance)
  report.carrier_notes = notes
  report
}

// `own` has each of the customer's findings, unchanged and in order, and nothing else that was
// found.
pub spec fn is_narrowed(own: Audit, whole: Audit, customer: [u8]) -> Bool {
  own.findings == whole.findings.filter(finding => finding.customer.bytes == customer)
    and own.carrier_notes is none
    and identical(own.replacements, whole.replacements)
}

// Leaves only what's that customer's business. This comes after the audit, since everybody else's
// parts are still rivals for the receipts.
pub fn Audit.narrow_to(edit self, customer: [u8]) {
  claim is_narrowed(self, old self, customer)

  @findings.retain(finding => finding.customer.bytes == customer)
  @carrier_notes = none
}
