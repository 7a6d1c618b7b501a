// The terms of the audit's claims. Nothing here runs.
part of audit

import ../judging { describes }
import ../receipt_rule { fits, fits_a_part, goes_to_a_part, has_own_failure }

// The positions of those of the first `count` messages that were accepted in the period.
spec fn accepted_in(period: Period, messages: [Message], count: Int) -> [Int] {
  range_list(0, count).filter(m => period.start <= messages[m].accepted_at < period.end)
}

spec fn is_finding(
  finding: Finding,
  m: Int,
  messages: [Message],
  receipts: [Receipt],
  tables: Tables,
  tolerance: Duration,
) -> Bool {
  opaque
  0 <= m < messages.size
    and describes(finding, messages[m], tables)
    and every p, tried in finding.tries {
      is_settled(tried.state, m, p, messages, receipts, tolerance)
    }
}

// The period's receipts that fit no part.
spec fn stray(
  period: Period,
  receipts: [Receipt],
  messages: [Message],
  tolerance: Duration,
) -> [Receipt] {
  receipts.filter(receipt => {
    period.start <= receipt.submitted_at < period.end
      and not fits_a_part(receipt, messages, tolerance)
  })
}

// The period's receipts that fit a part, but go to none.
spec fn ambiguous(
  period: Period,
  receipts: [Receipt],
  messages: [Message],
  tolerance: Duration,
) -> [Receipt] {
  receipts.filter(receipt => {
    period.start <= receipt.submitted_at < period.end
      and fits_a_part(receipt, messages, tolerance)
      and not goes_to_a_part(receipt, messages, receipts, tolerance)
  })
}

spec fn is_confirmed(
  number: Int,
  message: Message,
  receipts: [Receipt],
  tolerance: Duration,
) -> Bool {
  any tried in message.tries {
    tried.number == number and any receipt in receipts {
      receipt.status == :delivered and fits(receipt, tried, tolerance)
    }
  }
}

// The receipt says that this part of `messages[m]` was delivered, and can't mean any other.
spec fn confirms_only(
  receipt: Receipt,
  number: Int,
  m: Int,
  messages: [Message],
  tolerance: Duration,
) -> Bool {
  receipt.status == :delivered
    and any tried in messages[m].tries { fits(receipt, tried, tolerance) }
    and every i, message in messages {
      every tried in message.tries {
        if fits(receipt, tried, tolerance) { i == m and tried.number == number }
      }
    }
}

// The carrier confirmed this part, and could mean a try of it that isn't known to have failed.
spec fn is_beyond_doubt(
  number: Int,
  m: Int,
  messages: [Message],
  receipts: [Receipt],
  tolerance: Duration,
) -> Bool {
  any receipt in receipts {
    confirms_only(receipt, number, m, messages, tolerance) and any p in 0..messages[m].tries.size {
      fits(receipt, messages[m].tries[p], tolerance)
        and not has_own_failure(m, p, messages, receipts, tolerance)
    }
  }
}
