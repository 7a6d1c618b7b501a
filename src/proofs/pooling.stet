// These lemmas carry what matching.stet proves about a position in the pool over to a try of a
// message, as receipt_rule.stet describes it.
part of pooling

import ../delivery { State }
import ../matching { Match, Receipt }
import ../receipt_rule {
  fits, fits_a_part, fits_alone, gives_way, goes_to, goes_to_a_part, has_own_failure, is_settled,
}

// Which of the first `count` messages has the part at this position.
pub spec fn owner(messages: [Message], at: Int, count: Int) -> Int {
  require 0 <= count <= messages.size, 0 <= at < offset(messages, count)
  claim 0 <= result < count
  claim offset(messages, result) <= at < offset(messages, result) + messages[result].tries.size

  if at >= offset(messages, count - 1) { count - 1 } else { owner(messages, at, count - 1) }
}

proof fn messages_do_not_overlap(messages: [Message], a: Int, b: Int) {
  require 0 <= a < messages.size, 0 <= b < messages.size
  claim if a < b {
    offset(messages, a) + messages[a].tries.size <= offset(messages, b)
  }

  claim if b < a {
    offset(messages, b) + messages[b].tries.size <= offset(messages, a)
  }
}

proof fn lone_fits_agree(
  receipt: Receipt,
  m: Int,
  p: Int,
  messages: [Message],
  pool: [PooledTry],
  tolerance: Duration,
) {
  require is_pool(pool, messages)
  require 0 <= m < messages.size, 0 <= p < messages[m].tries.size
  claim matching.fits_alone(receipt, offset(messages, m) + p, pool, tolerance)
    == fits_alone(receipt, m, p, messages, tolerance)

  here = offset(messages, m) + p
  if matching.fits_alone(receipt, here, pool, tolerance) {
    prove every i in 0..messages.size {
      every j in 0..messages[i].tries.size {
        if fits(receipt, messages[i].tries[j], tolerance) { i == m and j == p }
      }
    } by {
      messages_do_not_overlap(messages, i, m)
    }
  }

  if fits_alone(receipt, m, p, messages, tolerance) {
    prove every at in 0..pool.size {
      if matching.fits(receipt, pool[at], tolerance) { at == here }
    } by {
      i = owner(messages, at, messages.size)
      prove fits(receipt, messages[i].tries[at - offset(messages, i)], tolerance)
        == matching.fits(receipt, pool[at], tolerance)
    }
  }
}

proof fn failures_agree(
  m: Int,
  p: Int,
  messages: [Message],
  pool: [PooledTry],
  receipts: [Receipt],
  tolerance: Duration,
) {
  require is_pool(pool, messages)
  require 0 <= m < messages.size, 0 <= p < messages[m].tries.size
  claim matching.own_failures(receipts, pool, tolerance)[offset(messages, m) + p]
    == has_own_failure(m, p, messages, receipts, tolerance)

  prove every receipt in receipts {
    matching.fits_alone(receipt, offset(messages, m) + p, pool, tolerance)
      == fits_alone(receipt, m, p, messages, tolerance)
  } by {
    lone_fits_agree(receipt, m, p, messages, pool, tolerance)
  }
}

proof fn destinations_agree(
  found: Match,
  receipt: Receipt,
  m: Int,
  p: Int,
  messages: [Message],
  pool: [PooledTry],
  receipts: [Receipt],
  tolerance: Duration,
) {
  require is_pool(pool, messages), matching.is_right(found, receipt, pool, receipts, tolerance)
  require 0 <= m < messages.size, 0 <= p < messages[m].tries.size
  claim (found is :only(at) and at == offset(messages, m) + p)
    == goes_to(receipt, m, p, messages, receipts, tolerance)

  here = offset(messages, m) + p
  has_failed = matching.own_failures(receipts, pool, tolerance)
  prove every j in 0..messages[m].tries.size {
    has_failed[offset(messages, m) + j] == has_own_failure(m, j, messages, receipts, tolerance)
  } by {
    failures_agree(m, j, messages, pool, receipts, tolerance)
  }

  if matching.goes_to(receipt, here, pool, has_failed, tolerance) {
    // Each other try that the receipt fits has another position in the list, so it gives way.
    prove every i in 0..messages.size {
      every j in 0..messages[i].tries.size {
        if fits(receipt, messages[i].tries[j], tolerance) and (i != m or j != p) {
          receipt.status == :delivered
            and i == m
            and gives_way(j, p, m, messages, receipts, tolerance)
        }
      }
    } by {
      messages_do_not_overlap(messages, i, m)
    }
  }

  if goes_to(receipt, m, p, messages, receipts, tolerance) {
    prove every at in 0..pool.size {
      if at != here and matching.fits(receipt, pool[at], tolerance) {
        receipt.status == :delivered and matching.gives_way(at, here, pool, has_failed)
      }
    } by {
      i = owner(messages, at, messages.size)
      prove fits(receipt, messages[i].tries[at - offset(messages, i)], tolerance)
        == matching.fits(receipt, pool[at], tolerance)
    }
  }
}

pub proof fn states_agree(
  state: State,
  m: Int,
  p: Int,
  messages: [Message],
  pool: [PooledTry],
  receipts: [Receipt],
  matches: [Match],
  tolerance: Duration,
) {
  require is_pool(pool, messages), matches.size == receipts.size
  require every i, receipt in receipts {
    matching.is_right(matches[i], receipt, pool, receipts, tolerance)
  }

  require 0 <= m < messages.size, 0 <= p < messages[m].tries.size
  require matching.is_settled(state, offset(messages, m) + p, receipts, matches, receipts.size)
  claim is_settled(state, m, p, messages, receipts, tolerance)

  prove every i, receipt in receipts {
    (matches[i] is :only(at) and at == offset(messages, m) + p)
      == goes_to(receipt, m, p, messages, receipts, tolerance)
  } by {
    destinations_agree(matches[i], receipt, m, p, messages, pool, receipts, tolerance)
  }
}

pub proof fn match_agrees(
  found: Match,
  receipt: Receipt,
  messages: [Message],
  pool: [PooledTry],
  receipts: [Receipt],
  tolerance: Duration,
) {
  require is_pool(pool, messages), matching.is_right(found, receipt, pool, receipts, tolerance)
  claim (found is :stray) == not fits_a_part(receipt, messages, tolerance)
  claim (found is :only(_)) == goes_to_a_part(receipt, messages, receipts, tolerance)

  if found is :ambiguous {
    prove any at in 0..pool.size { matching.fits(receipt, pool[at], tolerance) }

    prove every at in 0..pool.size {
      if matching.fits(receipt, pool[at], tolerance) { fits_a_part(receipt, messages, tolerance) }
    } by {
      m = owner(messages, at, messages.size)
      prove fits(receipt, messages[m].tries[at - offset(messages, m)], tolerance)
    }

    prove fits_a_part(receipt, messages, tolerance)
  }

  prove every m in 0..messages.size {
    every p in 0..messages[m].tries.size {
      if goes_to(receipt, m, p, messages, receipts, tolerance) { found is :only(_) }
    }
  } by {
    destinations_agree(found, receipt, m, p, messages, pool, receipts, tolerance)
  }

  if found is :only(at) {
    m = owner(messages, at, messages.size)
    destinations_agree(
      found,
      receipt,
      m,
      at - offset(messages, m),
      messages,
      pool,
      receipts,
      tolerance,
    )
    prove fits(receipt, messages[m].tries[at - offset(messages, m)], tolerance)
  }
}
