// Attaches receipts to the parts that they are about. The carrier reuses identifiers, so a receipt
// also has to agree with its part on when that was submitted.
import json { Json }
import ./delivery { State, Status, is_state, state_after }

// `message` is a position in the list of messages.
pub data PartId { message: Size, number: Int }

// One try of a part: the identifier that the carrier gave it, and the gateway's time.
pub data Submission { part: PartId, carrier_id: Text, submitted_at: Moment }

pub data Receipt {
  carrier_id: Text,
  submitted_at: Moment,  // by the carrier's clock, and perhaps rounded to the minute
  status: Status,
  unknown_word: Text? = none,  // what the carrier said, if we didn't understand it
}

pub Receipt is Json { skip unknown_word }

// How far apart the two times may be.
pub type Tolerance = Duration where it >= 0s

// `submission` is a position in the list of submissions.
pub type Match = only(submission: Size) | unknown | ambiguous

pub data Matching {
  matches: List<Match>,  // one for each receipt
  states: List<State>,   // one for each submission
}

pub spec fn could_be_about(receipt: Receipt, submission: Submission, tolerance: Duration) -> Bool {
  receipt.carrier_id == submission.carrier_id
    and (receipt.submitted_at.micros() - submission.submitted_at.micros()).abs()
      <= tolerance.micros()
}

// The two are of the same part, and the one at `i` was submitted first or else is listed first.
pub spec fn is_earlier_try(i: Int, at: Int, submissions: [Submission]) -> Bool {
  submissions[i].part == submissions[at].part
    and submissions[i].submitted_at <= submissions[at].submitted_at
    and (submissions[i].submitted_at < submissions[at].submitted_at or i < at)
}

// A receipt goes to a submission if it could be about that one and no other. One that says
// "delivered" may also fit earlier tries of the same part, since the part arrived whichever it
// means. A failure can't be shared like that, because another try may still arrive.
pub spec fn goes_to(
  receipt: Receipt,
  at: Int,
  submissions: [Submission],
  tolerance: Duration,
) -> Bool {
  0 <= at < submissions.size
    and could_be_about(receipt, submissions[at], tolerance)
    and every i, other in submissions {
      if i != at and could_be_about(receipt, other, tolerance) {
        receipt.status == :delivered and is_earlier_try(i, at, submissions)
      }
    }
}

pub spec fn is_right(
  found: Match,
  receipt: Receipt,
  submissions: [Submission],
  tolerance: Duration,
) -> Bool {
  match found {
    :only(at) => goes_to(receipt, at, submissions, tolerance)
    :unknown => every submission in submissions {
      not could_be_about(receipt, submission, tolerance)
    }
    :ambiguous => any i in 0..submissions.size {
      any j in 0..submissions.size {
        i != j
          and could_be_about(receipt, submissions[i], tolerance)
          and could_be_about(receipt, submissions[j], tolerance)
          and (receipt.status != :delivered or submissions[i].part != submissions[j].part)
      }
    }
  }
}

// Compares two positions by identifier, then by time, and then as they're listed.
fn is_before(a: Size, b: Size, submissions: [Submission]) -> Bool {
  one = submissions[a]
  other = submissions[b]
  if one.carrier_id != other.carrier_id { return one.carrier_id < other.carrier_id }
  if one.submitted_at != other.submitted_at { return one.submitted_at < other.submitted_at }
  a < b
}

// `order` has the position of each submission once, and is sorted.
spec fn is_index(order: [Size], submissions: [Submission]) -> Bool {
  every at in order { at < submissions.size }
    and every at in 0..submissions.size { order.has(at) }
    and every j in 0..order.size {
      every i in 0..j {
        order[i] != order[j] and not is_before(order[j], order[i], submissions)
      }
    }
}

fn index(submissions: [Submission]) -> List<Size> {
  claim is_index(result, submissions)

  var order: List<Size> = List.filled_by(submissions.size, at => at)
  order.sort_with((a, b) => is_before(a, b, submissions))
  order
}

// Says where a submission lies in the index, compared with those that the receipt could be about.
type Side = before | among | after

fn side(submission: Submission, receipt: Receipt, tolerance: Tolerance) -> Side {
  if submission.carrier_id != receipt.carrier_id {
    return if submission.carrier_id < receipt.carrier_id { :before } else { :after }
  }

  gap = submission.submitted_at - receipt.submitted_at
  if gap < -tolerance { :before } else if gap > tolerance { :after } else { :among }
}

fn find(receipt: Receipt, submissions: [Submission], order: [Size], tolerance: Tolerance) -> Match {
  proved require is_index(order, submissions)
  claim is_right(result, receipt, submissions, tolerance)

  first = order.partition_point(at => side(submissions[at], receipt, tolerance) == :before)
  if first == order.size or side(submissions[order[first]], receipt, tolerance) == :after {
    return :unknown
  }

  part = submissions[order[first]].part
  var last = first
  while last + 1 < order.size and side(submissions[order[last + 1]], receipt, tolerance) == :among {
    invariant last == first or receipt.status == :delivered

    last += 1
    if receipt.status != :delivered or submissions[order[last]].part != part { return :ambiguous }
  }

  :only(order[last])
}

// One of the first `count` receipts went to this submission, and had this status.
pub spec fn was_told(
  status: Status,
  at: Int,
  receipts: [Receipt],
  matches: [Match],
  count: Int,
) -> Bool {
  any i in 0..count {
    matches[i] is :only(to) and to == at and receipts[i].status == status
  }
}

// A submission's state depends only on what its own receipts said, and not on their order.
pub spec fn follows(
  state: State,
  at: Int,
  receipts: [Receipt],
  matches: [Match],
  count: Int,
) -> Bool {
  is_state(
    state,
    interim: was_told(:interim, at, receipts, matches, count),
    delivered: was_told(:delivered, at, receipts, matches, count),
    failed: was_told(:failed, at, receipts, matches, count),
  )
}

pub fn attach(receipts: [Receipt], submissions: [Submission], tolerance: Tolerance) -> Matching {
  claim result.matches.size == receipts.size and result.states.size == submissions.size
  claim every i, receipt in receipts {
    is_right(result.matches[i], receipt, submissions, tolerance)
  }

  claim every at, state in result.states {
    follows(state, at, receipts, result.matches, receipts.size)
  }

  // No receipt serves two parts, so there are enough to go round.
  claim result.states.count(state => state == :delivered)
    <= receipts.count(receipt => receipt.status == :delivered)

  order = index(submissions)
  matches = receipts.map(receipt => find(receipt, submissions, order, tolerance))

  var states = List.filled(submissions.size, State.no_receipt)
  for i, found in matches {
    invariant every at, state in states { follows(state, at, receipts, matches, i) }
    invariant states.count(state => state == :delivered)
      <= receipts[..i].count(receipt => receipt.status == :delivered)

    if found is :only(at) { states[at] = state_after(states[at], receipts[i].status) }
  }

  Matching { matches, states }
}
