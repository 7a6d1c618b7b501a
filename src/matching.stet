// Attaches receipts to the parts that they are about. The carrier reuses identifiers, so a receipt
// also has to agree with its part on when that was submitted.
//
// receipt_rule.stet states this rule a second time, under the same names, and says why.
import json { Json }
import ./delivery { State, Status, is_state, state_after }

// `message` is a position in the list of messages.
pub data PartId { message: Size, number: Int }

// A `ListedTry` that also says whose part it is, so that it can go in one list, the pool, with the
// tries of every other message.
pub data PooledTry { part: PartId, carrier_id: Text, submitted_at: Moment }

pub data Receipt {
  carrier_id: Text,
  submitted_at: Moment,  // by the carrier's clock, and perhaps rounded to the minute
  status: Status,
  unknown_word: Text? = none,  // what the carrier said, if we didn't understand it
}

pub Receipt is Json { skip unknown_word }

// How far apart the two times may be.
pub type Tolerance = Duration where it >= 0s

// `at` is a position in the pool. A stray receipt fits no try, and an ambiguous one fits several.
pub type Match = only(at: Size) | stray | ambiguous

pub data Matching {
  matches: List<Match>,  // one for each receipt
  states: List<State>,   // one for each try
}

pub spec fn fits(receipt: Receipt, tried: PooledTry, tolerance: Duration) -> Bool {
  receipt.carrier_id == tried.carrier_id
    and (receipt.submitted_at.micros() - tried.submitted_at.micros()).abs() <= tolerance.micros()
}

pub spec fn fits_alone(receipt: Receipt, at: Int, pool: [PooledTry], tolerance: Duration) -> Bool {
  0 <= at < pool.size and fits(receipt, pool[at], tolerance) and every i, other in pool {
    if fits(receipt, other, tolerance) { i == at }
  }
}

// Says of each try whether there's a failure that fits it and no other.
pub spec fn own_failures(receipts: [Receipt], pool: [PooledTry], tolerance: Duration) -> [Bool] {
  range_list(0, pool.size).map(at => any receipt in receipts {
    receipt.status == :failed and fits_alone(receipt, at, pool, tolerance)
  })
}

// The two are of the same part, and a delivery that fits both isn't for the one at `i`. If just one
// has failed, that one gives way. Otherwise the one that was submitted first does, or else the one
// that's listed first.
pub spec fn gives_way(i: Int, at: Int, pool: [PooledTry], has_failed: [Bool]) -> Bool {
  pool[i].part == pool[at].part
    and if has_failed[i] != has_failed[at] {
      has_failed[i]
    } else {
      pool[i].submitted_at <= pool[at].submitted_at
        and (pool[i].submitted_at < pool[at].submitted_at or i < at)
    }
}

// A receipt goes to a try if it fits that one and no other. One that says "delivered" may also fit
// other tries of the same part, since the part arrived whichever it means. A failure can't be
// shared like that, because another try may still arrive.
pub spec fn goes_to(
  receipt: Receipt,
  at: Int,
  pool: [PooledTry],
  has_failed: [Bool],
  tolerance: Duration,
) -> Bool {
  0 <= at < pool.size and fits(receipt, pool[at], tolerance) and every i, other in pool {
    if i != at and fits(receipt, other, tolerance) {
      receipt.status == :delivered and gives_way(i, at, pool, has_failed)
    }
  }
}

// The match is right, given which tries have a failure of their own.
spec fn is_right_given(
  found: Match,
  receipt: Receipt,
  pool: [PooledTry],
  has_failed: [Bool],
  tolerance: Duration,
) -> Bool {
  match found {
    :only(at) => goes_to(receipt, at, pool, has_failed, tolerance)
    :stray => every tried in pool { not fits(receipt, tried, tolerance) }
    :ambiguous => any i in 0..pool.size {
      any j in 0..pool.size {
        i != j
          and fits(receipt, pool[i], tolerance)
          and fits(receipt, pool[j], tolerance)
          and (receipt.status != :delivered or pool[i].part != pool[j].part)
      }
    }
  }
}

// The match is right for this receipt, which is one of `receipts`.
pub spec fn is_right(
  found: Match,
  receipt: Receipt,
  pool: [PooledTry],
  receipts: [Receipt],
  tolerance: Duration,
) -> Bool {
  has_failed = own_failures(receipts, pool, tolerance)
  is_right_given(found, receipt, pool, has_failed, tolerance)
}

// Compares two positions by identifier, then by time, and then as they're listed.
fn is_before(a: Size, b: Size, pool: [PooledTry]) -> Bool {
  one = pool[a]
  other = pool[b]
  if one.carrier_id != other.carrier_id { return one.carrier_id < other.carrier_id }
  if one.submitted_at != other.submitted_at { return one.submitted_at < other.submitted_at }
  a < b
}

// `order` has the position of each try once, and is sorted.
spec fn is_index(order: [Size], pool: [PooledTry]) -> Bool {
  every at in order { at < pool.size }
    and every at in 0..pool.size { order.has(at) }
    and every j in 0..order.size {
      every i in 0..j {
        order[i] != order[j] and not is_before(order[j], order[i], pool)
      }
    }
}

fn index(pool: [PooledTry]) -> List<Size> {
  claim is_index(result, pool)

  var order: List<Size> = List.filled_by(pool.size, at => at)
  order.sort_with((a, b) => is_before(a, b, pool))
  order
}

// Says where a try lies in the index, compared with those that the receipt fits.
type Side = before | among | after

fn side(tried: PooledTry, receipt: Receipt, tolerance: Tolerance) -> Side {
  if tried.carrier_id != receipt.carrier_id {
    return if tried.carrier_id < receipt.carrier_id { :before } else { :after }
  }

  gap = tried.submitted_at - receipt.submitted_at
  if gap < -tolerance { :before } else if gap > tolerance { :after } else { :among }
}

// `has_failed` only matters to a receipt that says "delivered".
fn find(
  receipt: Receipt,
  pool: [PooledTry],
  order: [Size],
  has_failed: [Bool],
  tolerance: Tolerance,
) -> Match {
  proved require is_index(order, pool), has_failed.size == pool.size
  claim is_right_given(result, receipt, pool, has_failed, tolerance)

  first = order.partition_point(at => side(pool[at], receipt, tolerance) == :before)
  if first == order.size or side(pool[order[first]], receipt, tolerance) == :after { return :stray }

  part = pool[order[first]].part
  var last = first, chosen = first
  while last + 1 < order.size and side(pool[order[last + 1]], receipt, tolerance) == :among {
    invariant last == first or receipt.status == :delivered
    invariant first <= chosen <= last
    invariant every i in first..=last {
      i == chosen or gives_way(order[i], order[chosen], pool, has_failed)
    }

    last += 1
    if receipt.status != :delivered or pool[order[last]].part != part { return :ambiguous }
    if has_failed[order[chosen]] or not has_failed[order[last]] { chosen = last }
  }

  :only(order[chosen])
}

fn find_failures(
  receipts: [Receipt],
  pool: [PooledTry],
  order: [Size],
  tolerance: Tolerance,
) -> List<Bool> {
  proved require is_index(order, pool)
  claim result == own_failures(receipts, pool, tolerance)

  var has_failed = List.filled(pool.size, false)
  for receipt in receipts {
    if receipt.status != :failed { continue }
    if find(receipt, pool, order, has_failed, tolerance) is :only(at) { has_failed[at] = true }
  }

  has_failed
}

// One of the first `count` receipts went to this try, and had this status.
pub spec fn was_told(
  status: Status,
  at: Int,
  receipts: [Receipt],
  matches: [Match],
  count: Int,
) -> Bool {
  any i in 0..count {
    matches[i] is :only(to) and to == at and receipts[i].status == status
  }
}

// A try's state depends only on what its own receipts said, and not on their order.
pub spec fn is_settled(
  state: State,
  at: Int,
  receipts: [Receipt],
  matches: [Match],
  count: Int,
) -> Bool {
  is_state(
    state,
    interim: was_told(:interim, at, receipts, matches, count),
    delivered: was_told(:delivered, at, receipts, matches, count),
    failed: was_told(:failed, at, receipts, matches, count),
  )
}

pub fn attach(receipts: [Receipt], pool: [PooledTry], tolerance: Tolerance) -> Matching {
  claim result.matches.size == receipts.size and result.states.size == pool.size
  claim every i, receipt in receipts {
    is_right(result.matches[i], receipt, pool, receipts, tolerance)
  }

  claim every at, state in result.states {
    is_settled(state, at, receipts, result.matches, receipts.size)
  }

  // No receipt serves two parts, so there are enough to go round.
  claim result.states.count(state => state == :delivered)
    <= receipts.count(receipt => receipt.status == :delivered)

  order = index(pool)

  // All the failures are placed before any delivery, so that the order of receipts doesn't matter.
  has_failed = find_failures(receipts, pool, order, tolerance)
  matches = receipts.map(receipt => find(receipt, pool, order, has_failed, tolerance))

  var states = List.filled(pool.size, State.no_receipt)
  for i, found in matches {
    invariant every at, state in states { is_settled(state, at, receipts, matches, i) }
    invariant states.count(state => state == :delivered)
      <= receipts[..i].count(receipt => receipt.status == :delivered)

    if found is :only(at) { states[at] = state_after(states[at], receipts[i].status) }
  }

  Matching { matches, states }
}
