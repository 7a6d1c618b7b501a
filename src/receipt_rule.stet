// Says which try a receipt goes to, in terms of the messages as the gateway lists them. Nothing
// here runs.
//
// matching.stet states the same rule, on purpose. Its statement is about positions in one pooled
// list of tries, which is what its search needs. But it would still hold if a try were pooled under
// the wrong message, or if a message were handed another's states. So the audit's claims use this
// statement, which knows nothing of the pool, and the two are proved to agree. Don't define either
// by the other. If the rule changes, change both.
//
//   Here             In matching.stet  The lemma in proofs/pooling.stet
//   fits             fits              (none is needed)
//   fits_alone       fits_alone        lone_fits_agree
//   has_own_failure  own_failures      failures_agree
//   gives_way        gives_way         destinations_agree
//   goes_to          goes_to           destinations_agree
//   is_settled       is_settled        states_agree
import ./delivery { State, Status }
import ./matching { Receipt }
import ./message { ListedTry, Message }

pub spec fn fits(receipt: Receipt, tried: ListedTry, tolerance: Duration) -> Bool {
  receipt.carrier_id == tried.carrier_id
    and (receipt.submitted_at.micros() - tried.submitted_at.micros()).abs() <= tolerance.micros()
}

// The receipt fits `messages[m].tries[p]`, and no other try of any part.
pub spec fn fits_alone(
  receipt: Receipt,
  m: Int,
  p: Int,
  messages: [Message],
  tolerance: Duration,
) -> Bool {
  0 <= m < messages.size
    and 0 <= p < messages[m].tries.size
    and fits(receipt, messages[m].tries[p], tolerance)
    and every i in 0..messages.size {
      every j in 0..messages[i].tries.size {
        if fits(receipt, messages[i].tries[j], tolerance) { i == m and j == p }
      }
    }
}

pub spec fn has_own_failure(
  m: Int,
  p: Int,
  messages: [Message],
  receipts: [Receipt],
  tolerance: Duration,
) -> Bool {
  any receipt in receipts {
    receipt.status == :failed and fits_alone(receipt, m, p, messages, tolerance)
  }
}

// Tries `j` and `p` of `messages[m]` are of one part, and a delivery that fits both isn't for `j`.
// If just one has failed, that one gives way. Otherwise the one that was submitted first does, or
// else the one that's listed first.
pub spec fn gives_way(
  j: Int,
  p: Int,
  m: Int,
  messages: [Message],
  receipts: [Receipt],
  tolerance: Duration,
) -> Bool {
  tries = messages[m].tries
  has_failed = has_own_failure(m, j, messages, receipts, tolerance)
  tries[j].number == tries[p].number
    and if has_failed != has_own_failure(m, p, messages, receipts, tolerance) {
      has_failed
    } else {
      tries[j].submitted_at <= tries[p].submitted_at
        and (tries[j].submitted_at < tries[p].submitted_at or j < p)
    }
}

// The receipt fits `messages[m].tries[p]`, and no other part of any message. Only one that says
// "delivered" may fit other tries of that part too.
pub spec fn goes_to(
  receipt: Receipt,
  m: Int,
  p: Int,
  messages: [Message],
  receipts: [Receipt],
  tolerance: Duration,
) -> Bool {
  0 <= m < messages.size
    and 0 <= p < messages[m].tries.size
    and fits(receipt, messages[m].tries[p], tolerance)
    and every i in 0..messages.size {
      every j in 0..messages[i].tries.size {
        if fits(receipt, messages[i].tries[j], tolerance) and (i != m or j != p) {
          receipt.status == :delivered
            and i == m
            and gives_way(j, p, m, messages, receipts, tolerance)
        }
      }
    }
}

pub spec fn fits_a_part(receipt: Receipt, messages: [Message], tolerance: Duration) -> Bool {
  any m in 0..messages.size {
    any p in 0..messages[m].tries.size { fits(receipt, messages[m].tries[p], tolerance) }
  }
}

pub spec fn goes_to_a_part(
  receipt: Receipt,
  messages: [Message],
  receipts: [Receipt],
  tolerance: Duration,
) -> Bool {
  any m in 0..messages.size {
    any p in 0..messages[m].tries.size { goes_to(receipt, m, p, messages, receipts, tolerance) }
  }
}

pub spec fn has_receipt(
  status: Status,
  m: Int,
  p: Int,
  messages: [Message],
  receipts: [Receipt],
  tolerance: Duration,
) -> Bool {
  any receipt in receipts {
    receipt.status == status and goes_to(receipt, m, p, messages, receipts, tolerance)
  }
}

// The state of `messages[m].tries[p]` is what the receipts that go to it say.
pub spec fn is_settled(
  state: State,
  m: Int,
  p: Int,
  messages: [Message],
  receipts: [Receipt],
  tolerance: Duration,
) -> Bool {
  delivery.is_state(
    state,
    interim: has_receipt(:interim, m, p, messages, receipts, tolerance),
    delivered: has_receipt(:delivered, m, p, messages, receipts, tolerance),
    failed: has_receipt(:failed, m, p, messages, receipts, tolerance),
  )
}
