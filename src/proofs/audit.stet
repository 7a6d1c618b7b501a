// Lemmas for the audit's claims.
part of audit

import ../delivery
import ../receipt_rule { goes_to, has_receipt }

proof fn whole_is_confirmed(
  finding: Finding,
  m: Int,
  messages: [Message],
  receipts: [Receipt],
  tables: Tables,
  tolerance: Duration,
) {
  require is_finding(finding, m, messages, receipts, tables, tolerance)
  claim 0 <= m < messages.size
    and if finding.outcome == :whole {
      every number in 1..=max(messages[m].part_count, finding.needed_parts) {
        is_confirmed(number, messages[m], receipts, tolerance)
      }
    }
}

// The last try of `messages[m]` that a receipt fits and that has no failure of its own, among the
// first `count`, or -1.
spec fn last_unfailed(
  receipt: Receipt,
  m: Int,
  count: Int,
  messages: [Message],
  receipts: [Receipt],
  tolerance: Duration,
) -> Int {
  require 0 <= m < messages.size, 0 <= count <= messages[m].tries.size

  spec tries = messages[m].tries
  claim -1 <= result < count
  claim if result >= 0 {
    fits(receipt, tries[result], tolerance)
      and not has_own_failure(m, result, messages, receipts, tolerance)
  }

  claim every j in 0..count {
    if j != result
        and fits(receipt, tries[j], tolerance)
        and not has_own_failure(m, j, messages, receipts, tolerance) {
      result >= 0
        and tries[j].submitted_at <= tries[result].submitted_at
        and (tries[j].submitted_at < tries[result].submitted_at or j < result)
    }
  }

  if count == 0 { return -1 }
  before = last_unfailed(receipt, m, count - 1, messages, receipts, tolerance)
  if not fits(receipt, messages[m].tries[count - 1], tolerance) { return before }
  if has_own_failure(m, count - 1, messages, receipts, tolerance) { return before }
  if before >= 0
      and messages[m].tries[count - 1].submitted_at < messages[m].tries[before].submitted_at {
    before
  } else {
    count - 1
  }
}

proof fn undoubted_is_whole(
  finding: Finding,
  m: Int,
  messages: [Message],
  receipts: [Receipt],
  tables: Tables,
  tolerance: Duration,
) {
  require is_finding(finding, m, messages, receipts, tables, tolerance)
  claim 0 <= m < messages.size
    and if every number in 1..=max(messages[m].part_count, finding.needed_parts) {
      is_beyond_doubt(number, m, messages, receipts, tolerance)
    } {
      finding.outcome == :whole
    }

  tries = messages[m].tries
  prove every p in 0..tries.size {
    if not has_own_failure(m, p, messages, receipts, tolerance) {
      not has_receipt(:failed, m, p, messages, receipts, tolerance)
    }
  }

  prove every receipt in receipts {
    every number: Int {
      if confirms_only(receipt, number, m, messages, tolerance) and any p in 0..tries.size {
        fits(receipt, tries[p], tolerance)
          and not has_own_failure(m, p, messages, receipts, tolerance)
      } {
        delivery.some_try_arrived(finding.tries, number)
      }
    }
  } by {
    p = last_unfailed(receipt, m, tries.size, messages, receipts, tolerance)
    prove if confirms_only(receipt, number, m, messages, tolerance) and p >= 0 {
      tries[p].number == number and goes_to(receipt, m, p, messages, receipts, tolerance)
    }
  }

  prove every number: Int {
    if is_beyond_doubt(number, m, messages, receipts, tolerance) {
      delivery.some_try_arrived(finding.tries, number)
    }
  }
}
