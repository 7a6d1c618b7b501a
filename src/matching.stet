// Attaches receipts to the parts that they are about. The carrier reuses identifiers, so a receipt
// also has to agree with its part on when that was submitted.
import ./delivery { State, Status, is_state, state_after }

// A part's handover to the carrier: the identifier that it was given, and the gateway's time.
pub data Submission { carrier_id: Text, submitted_at: Moment }

// `submitted_at` is by the carrier's clock, and may be rounded to the minute.
pub data Receipt { carrier_id: Text, submitted_at: Moment, status: Status }

// How far apart the two times may be.
pub type Tolerance = Duration where it >= 0s

// `submission` is a position in the list of submissions.
pub type Match = only(submission: Size) | unknown | ambiguous

pub data Matching {
  matches: List<Match>,  // one for each receipt
  states: List<State>,   // one for each submission
}

pub spec fn could_be_about(receipt: Receipt, submission: Submission, tolerance: Duration) -> Bool {
  receipt.carrier_id == submission.carrier_id
    and (receipt.submitted_at.micros() - submission.submitted_at.micros()).abs()
      <= tolerance.micros()
}

// A receipt goes to a submission exactly when it could be about that one and no other.
pub spec fn is_right(
  found: Match,
  receipt: Receipt,
  submissions: [Submission],
  tolerance: Duration,
) -> Bool {
  match found {
    :only(at) => at < submissions.size and every i, submission in submissions {
      could_be_about(receipt, submission, tolerance) == (i == at)
    }
    :unknown => every submission in submissions {
      not could_be_about(receipt, submission, tolerance)
    }
    :ambiguous => any i in 0..submissions.size {
      any j in 0..submissions.size {
        i != j
          and could_be_about(receipt, submissions[i], tolerance)
          and could_be_about(receipt, submissions[j], tolerance)
      }
    }
  }
}

fn Submission.is_before(self, other: Submission) -> Bool {
  if @carrier_id != other.carrier_id { return @carrier_id < other.carrier_id }
  @submitted_at < other.submitted_at
}

// `order` has the position of each submission once, sorted by identifier and then by time.
spec fn is_index(order: [Size], submissions: [Submission]) -> Bool {
  every at in order { at < submissions.size }
    and every at in 0..submissions.size { order.has(at) }
    and every j in 0..order.size {
      every i in 0..j {
        order[i] != order[j] and not submissions[order[j]].is_before(submissions[order[i]])
      }
    }
}

fn index(submissions: [Submission]) -> List<Size> {
  claim is_index(result, submissions)

  var order: List<Size> = List.filled_by(submissions.size, at => at)
  order.sort_with((a, b) => submissions[a].is_before(submissions[b]))
  order
}

// Says where a submission lies in the index, compared with those that the receipt could be about.
type Side = before | among | after

fn side(submission: Submission, receipt: Receipt, tolerance: Tolerance) -> Side {
  if submission.carrier_id != receipt.carrier_id {
    return if submission.carrier_id < receipt.carrier_id { :before } else { :after }
  }

  gap = submission.submitted_at - receipt.submitted_at
  if gap < -tolerance { :before } else if gap > tolerance { :after } else { :among }
}

fn find(receipt: Receipt, submissions: [Submission], order: [Size], tolerance: Tolerance) -> Match {
  proved require is_index(order, submissions)
  claim is_right(result, receipt, submissions, tolerance)

  first = order.partition_point(at => side(submissions[at], receipt, tolerance) == :before)
  if first == order.size or side(submissions[order[first]], receipt, tolerance) == :after {
    return :unknown
  }

  next = first + 1
  if next < order.size and side(submissions[order[next]], receipt, tolerance) == :among {
    return :ambiguous
  }

  :only(order[first])
}

// One of the first `count` receipts went to this submission, and had this status.
pub spec fn was_told(
  status: Status,
  at: Int,
  receipts: [Receipt],
  matches: [Match],
  count: Int,
) -> Bool {
  any i in 0..count {
    matches[i] is :only(to) and to == at and receipts[i].status == status
  }
}

// A submission's state depends only on what its own receipts said, and not on their order.
pub spec fn follows(
  state: State,
  at: Int,
  receipts: [Receipt],
  matches: [Match],
  count: Int,
) -> Bool {
  is_state(
    state,
    interim: was_told(:interim, at, receipts, matches, count),
    delivered: was_told(:delivered, at, receipts, matches, count),
    failed: was_told(:failed, at, receipts, matches, count),
  )
}

pub fn attach(receipts: [Receipt], submissions: [Submission], tolerance: Tolerance) -> Matching {
  claim result.matches.size == receipts.size and result.states.size == submissions.size
  claim every i, receipt in receipts {
    is_right(result.matches[i], receipt, submissions, tolerance)
  }

  claim every at, state in result.states {
    follows(state, at, receipts, result.matches, receipts.size)
  }

  // No receipt serves two parts, so there are enough to go round.
  claim result.states.count(state => state == :delivered)
    <= receipts.count(receipt => receipt.status == :delivered)

  order = index(submissions)
  matches = receipts.map(receipt => find(receipt, submissions, order, tolerance))

  var states = List.filled(submissions.size, State.no_receipt)
  for i, found in matches {
    invariant every at, state in states { follows(state, at, receipts, matches, i) }
    invariant states.count(state => state == :delivered)
      <= receipts[..i].count(receipt => receipt.status == :delivered)

    if found is :only(at) { states[at] = state_after(states[at], receipts[i].status) }
  }

  Matching { matches, states }
}
