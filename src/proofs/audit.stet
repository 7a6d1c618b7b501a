// The matching sees the parts of all the messages as one list. These lemmas carry what's proved
// about a position in that list over to a part of a message.
part of audit

// Where the parts of `messages[m]` begin in the list.
spec fn offset(messages: [Message], m: Int) -> Int {
  messages[..m].sum(message => message.parts.size)
}

spec fn is_flattened(submissions: [Submission], messages: [Message]) -> Bool {
  submissions.size == offset(messages, messages.size) and every m in 0..messages.size {
    every p in 0..messages[m].parts.size {
      0 <= offset(messages, m) + p < submissions.size
        and submissions[offset(messages, m) + p].part.message == m
        and submissions[offset(messages, m) + p].part.number == messages[m].parts[p].number
        and submissions[offset(messages, m) + p].carrier_id == messages[m].parts[p].carrier_id
        and submissions[offset(messages, m) + p].submitted_at == messages[m].parts[p].submitted_at
    }
  }
}

// Which of the first `count` messages has the part at this position.
spec fn owner(messages: [Message], at: Int, count: Int) -> Int {
  require 0 <= count <= messages.size, 0 <= at < offset(messages, count)
  claim 0 <= result < count
  claim offset(messages, result) <= at < offset(messages, result) + messages[result].parts.size

  if at >= offset(messages, count - 1) { count - 1 } else { owner(messages, at, count - 1) }
}

proof fn messages_do_not_overlap(messages: [Message], a: Int, b: Int) {
  require 0 <= a < messages.size, 0 <= b < messages.size
  claim if a < b {
    offset(messages, a) + messages[a].parts.size <= offset(messages, b)
  }

  claim if b < a {
    offset(messages, b) + messages[b].parts.size <= offset(messages, a)
  }
}

proof fn lone_fits_agree(
  receipt: Receipt,
  m: Int,
  p: Int,
  messages: [Message],
  submissions: [Submission],
  tolerance: Duration,
) {
  require is_flattened(submissions, messages)
  require 0 <= m < messages.size, 0 <= p < messages[m].parts.size
  claim matching.fits_alone(receipt, offset(messages, m) + p, submissions, tolerance)
    == fits_alone(receipt, m, p, messages, tolerance)

  here = offset(messages, m) + p
  if matching.fits_alone(receipt, here, submissions, tolerance) {
    prove every i in 0..messages.size {
      every j in 0..messages[i].parts.size {
        if fits(receipt, messages[i].parts[j], tolerance) { i == m and j == p }
      }
    } by {
      messages_do_not_overlap(messages, i, m)
    }
  }

  if fits_alone(receipt, m, p, messages, tolerance) {
    prove every at in 0..submissions.size {
      if matching.fits(receipt, submissions[at], tolerance) { at == here }
    } by {
      i = owner(messages, at, messages.size)
      prove fits(receipt, messages[i].parts[at - offset(messages, i)], tolerance)
        == matching.fits(receipt, submissions[at], tolerance)
    }
  }
}

proof fn failures_agree(
  m: Int,
  p: Int,
  messages: [Message],
  submissions: [Submission],
  receipts: [Receipt],
  tolerance: Duration,
) {
  require is_flattened(submissions, messages)
  require 0 <= m < messages.size, 0 <= p < messages[m].parts.size
  claim matching.own_failures(receipts, submissions, tolerance)[offset(messages, m) + p]
    == has_own_failure(m, p, messages, receipts, tolerance)

  prove every receipt in receipts {
    matching.fits_alone(receipt, offset(messages, m) + p, submissions, tolerance)
      == fits_alone(receipt, m, p, messages, tolerance)
  } by {
    lone_fits_agree(receipt, m, p, messages, submissions, tolerance)
  }
}

proof fn destinations_agree(
  found: Match,
  receipt: Receipt,
  m: Int,
  p: Int,
  messages: [Message],
  submissions: [Submission],
  receipts: [Receipt],
  tolerance: Duration,
) {
  require is_flattened(submissions, messages),
    matching.is_right(found, receipt, submissions, receipts, tolerance)
  require 0 <= m < messages.size, 0 <= p < messages[m].parts.size
  claim (found is :only(at) and at == offset(messages, m) + p)
    == goes_to(receipt, m, p, messages, receipts, tolerance)

  here = offset(messages, m) + p
  has_failed = matching.own_failures(receipts, submissions, tolerance)
  prove every j in 0..messages[m].parts.size {
    has_failed[offset(messages, m) + j] == has_own_failure(m, j, messages, receipts, tolerance)
  } by {
    failures_agree(m, j, messages, submissions, receipts, tolerance)
  }

  if matching.goes_to(receipt, here, submissions, has_failed, tolerance) {
    // Each other try that the receipt fits has another position in the list, so it gives way.
    prove every i in 0..messages.size {
      every j in 0..messages[i].parts.size {
        if fits(receipt, messages[i].parts[j], tolerance) and (i != m or j != p) {
          receipt.status == :delivered
            and i == m
            and gives_way(j, p, m, messages, receipts, tolerance)
        }
      }
    } by {
      messages_do_not_overlap(messages, i, m)
    }
  }

  if goes_to(receipt, m, p, messages, receipts, tolerance) {
    prove every at in 0..submissions.size {
      if at != here and matching.fits(receipt, submissions[at], tolerance) {
        receipt.status == :delivered and matching.gives_way(at, here, submissions, has_failed)
      }
    } by {
      i = owner(messages, at, messages.size)
      prove fits(receipt, messages[i].parts[at - offset(messages, i)], tolerance)
        == matching.fits(receipt, submissions[at], tolerance)
    }
  }
}

proof fn states_agree(
  state: State,
  m: Int,
  p: Int,
  messages: [Message],
  submissions: [Submission],
  receipts: [Receipt],
  matches: [Match],
  tolerance: Duration,
) {
  require is_flattened(submissions, messages), matches.size == receipts.size
  require every i, receipt in receipts {
    matching.is_right(matches[i], receipt, submissions, receipts, tolerance)
  }

  require 0 <= m < messages.size, 0 <= p < messages[m].parts.size
  require matching.is_settled(state, offset(messages, m) + p, receipts, matches, receipts.size)
  claim is_settled(state, m, p, messages, receipts, tolerance)

  prove every i, receipt in receipts {
    (matches[i] is :only(at) and at == offset(messages, m) + p)
      == goes_to(receipt, m, p, messages, receipts, tolerance)
  } by {
    destinations_agree(matches[i], receipt, m, p, messages, submissions, receipts, tolerance)
  }
}

proof fn match_agrees(
  found: Match,
  receipt: Receipt,
  messages: [Message],
  submissions: [Submission],
  receipts: [Receipt],
  tolerance: Duration,
) {
  require is_flattened(submissions, messages),
    matching.is_right(found, receipt, submissions, receipts, tolerance)
  claim (found is :unknown) == not fits_a_part(receipt, messages, tolerance)
  claim (found is :only(_)) == goes_to_a_part(receipt, messages, receipts, tolerance)

  if found is :ambiguous {
    prove any at in 0..submissions.size { matching.fits(receipt, submissions[at], tolerance) }

    prove every at in 0..submissions.size {
      if matching.fits(receipt, submissions[at], tolerance) {
        fits_a_part(receipt, messages, tolerance)
      }
    } by {
      m = owner(messages, at, messages.size)
      prove fits(receipt, messages[m].parts[at - offset(messages, m)], tolerance)
    }

    prove fits_a_part(receipt, messages, tolerance)
  }

  prove every m in 0..messages.size {
    every p in 0..messages[m].parts.size {
      if goes_to(receipt, m, p, messages, receipts, tolerance) { found is :only(_) }
    }
  } by {
    destinations_agree(found, receipt, m, p, messages, submissions, receipts, tolerance)
  }

  if found is :only(at) {
    m = owner(messages, at, messages.size)
    destinations_agree(
      found,
      receipt,
      m,
      at - offset(messages, m),
      messages,
      submissions,
      receipts,
      tolerance,
    )
    prove fits(receipt, messages[m].parts[at - offset(messages, m)], tolerance)
  }
}

spec fn is_own(submission: Submission, period: Period, messages: [Message]) -> Bool {
  submission.part.message < messages.size
    and period.has(messages[submission.part.message].accepted_at)
}

// `own` has the submissions of the period's messages.
proof fn own_match_agrees(
  found: Match,
  receipt: Receipt,
  period: Period,
  messages: [Message],
  submissions: [Submission],
  own: [Submission],
  receipts: [Receipt],
  tolerance: Duration,
) {
  require is_flattened(submissions, messages),
    matching.is_right(found, receipt, own, receipts, tolerance)
  require every submission in own {
    submissions.has(submission) and is_own(submission, period, messages)
  }

  require every submission in submissions {
    if is_own(submission, period, messages) { own.has(submission) }
  }

  claim (found is not :unknown) == fits_a_part_of(period, receipt, messages, tolerance)

  prove every at in 0..submissions.size {
    if own.has(submissions[at]) and matching.fits(receipt, submissions[at], tolerance) {
      fits_a_part_of(period, receipt, messages, tolerance)
    }
  } by {
    m = owner(messages, at, messages.size)
    prove fits(receipt, messages[m].parts[at - offset(messages, m)], tolerance)
  }

  prove every m in 0..messages.size {
    every p in 0..messages[m].parts.size {
      if period.has(messages[m].accepted_at) and fits(receipt, messages[m].parts[p], tolerance) {
        found is not :unknown
      }
    }
  } by {
    prove own.has(submissions[offset(messages, m) + p]) or not period.has(messages[m].accepted_at)
  }
}

proof fn only_strange_receipts_count(
  word: Text,
  period: Period,
  messages: [Message],
  receipts: [Receipt],
  tolerance: Duration,
) {
  spec strange = receipts.filter(receipt => receipt.unknown_word is not none)
  claim count_word(word, period, messages, strange, tolerance)
    == count_word(word, period, messages, receipts, tolerance)
}

proof fn whole_is_confirmed(
  finding: Finding,
  m: Int,
  messages: [Message],
  receipts: [Receipt],
  tables: Tables,
  tolerance: Duration,
) {
  require is_finding(finding, m, messages, receipts, tables, tolerance)
  claim 0 <= m < messages.size
    and if finding.outcome == :whole {
      every number in 1..=max(messages[m].part_count, finding.needed_parts) {
        is_confirmed(number, messages[m], receipts, tolerance)
      }
    }
}

// The last try of `messages[m]` that a receipt fits and that has no failure of its own, among the
// first `count`, or -1.
spec fn last_unfailed(
  receipt: Receipt,
  m: Int,
  count: Int,
  messages: [Message],
  receipts: [Receipt],
  tolerance: Duration,
) -> Int {
  require 0 <= m < messages.size, 0 <= count <= messages[m].parts.size

  spec tries = messages[m].parts
  claim -1 <= result < count
  claim if result >= 0 {
    fits(receipt, tries[result], tolerance)
      and not has_own_failure(m, result, messages, receipts, tolerance)
  }

  claim every j in 0..count {
    if j != result
        and fits(receipt, tries[j], tolerance)
        and not has_own_failure(m, j, messages, receipts, tolerance) {
      result >= 0
        and tries[j].submitted_at <= tries[result].submitted_at
        and (tries[j].submitted_at < tries[result].submitted_at or j < result)
    }
  }

  if count == 0 { return -1 }
  before = last_unfailed(receipt, m, count - 1, messages, receipts, tolerance)
  if not fits(receipt, messages[m].parts[count - 1], tolerance) { return before }
  if has_own_failure(m, count - 1, messages, receipts, tolerance) { return before }
  if before >= 0
      and messages[m].parts[count - 1].submitted_at < messages[m].parts[before].submitted_at {
    before
  } else {
    count - 1
  }
}

proof fn undoubted_is_whole(
  finding: Finding,
  m: Int,
  messages: [Message],
  receipts: [Receipt],
  tables: Tables,
  tolerance: Duration,
) {
  require is_finding(finding, m, messages, receipts, tables, tolerance)
  claim 0 <= m < messages.size
    and if every number in 1..=max(messages[m].part_count, finding.needed_parts) {
      is_beyond_doubt(number, m, messages, receipts, tolerance)
    } {
      finding.outcome == :whole
    }

  tries = messages[m].parts
  prove every p in 0..tries.size {
    if not has_own_failure(m, p, messages, receipts, tolerance) {
      not has_receipt(:failed, m, p, messages, receipts, tolerance)
    }
  }

  prove every receipt in receipts {
    every number: Int {
      if confirms_only(receipt, number, m, messages, tolerance) and any p in 0..tries.size {
        fits(receipt, tries[p], tolerance)
          and not has_own_failure(m, p, messages, receipts, tolerance)
      } {
        delivery.some_try_arrived(finding.attempts, number)
      }
    }
  } by {
    p = last_unfailed(receipt, m, tries.size, messages, receipts, tolerance)
    prove if confirms_only(receipt, number, m, messages, tolerance) and p >= 0 {
      tries[p].number == number and goes_to(receipt, m, p, messages, receipts, tolerance)
    }
  }

  prove every number: Int {
    if is_beyond_doubt(number, m, messages, receipts, tolerance) {
      delivery.some_try_arrived(finding.attempts, number)
    }
  }
}
