// The matching sees the parts of all the messages as one list. These lemmas carry what's proved
// about a position in that list over to a part of a message.
part of audit

// Where the parts of `messages[m]` begin in the list.
spec fn offset(messages: [Message], m: Int) -> Int {
  messages[..m].sum(message => message.parts.size)
}

spec fn is_flattened(submissions: [Submission], messages: [Message]) -> Bool {
  submissions.size == offset(messages, messages.size) and every m in 0..messages.size {
    every p in 0..messages[m].parts.size {
      0 <= offset(messages, m) + p < submissions.size
        and submissions[offset(messages, m) + p].carrier_id == messages[m].parts[p].carrier_id
        and submissions[offset(messages, m) + p].submitted_at == messages[m].parts[p].submitted_at
    }
  }
}

// Which of the first `count` messages has the part at this position.
spec fn owner(messages: [Message], at: Int, count: Int) -> Int {
  require 0 <= count <= messages.size, 0 <= at < offset(messages, count)
  claim 0 <= result < count
  claim offset(messages, result) <= at < offset(messages, result) + messages[result].parts.size

  if at >= offset(messages, count - 1) { count - 1 } else { owner(messages, at, count - 1) }
}

proof fn messages_do_not_overlap(messages: [Message], a: Int, b: Int) {
  require 0 <= a < messages.size, 0 <= b < messages.size
  claim if a < b {
    offset(messages, a) + messages[a].parts.size <= offset(messages, b)
  }

  claim if b < a {
    offset(messages, b) + messages[b].parts.size <= offset(messages, a)
  }
}

proof fn matched_is_served(
  found: Match,
  receipt: Receipt,
  m: Int,
  p: Int,
  messages: [Message],
  submissions: [Submission],
  tolerance: Duration,
) {
  require is_flattened(submissions, messages),
    matching.is_right(found, receipt, submissions, tolerance)
  require 0 <= m < messages.size, 0 <= p < messages[m].parts.size
  claim (found is :only(at) and at == offset(messages, m) + p)
    == serves(receipt, m, p, messages, tolerance)

  here = offset(messages, m) + p
  if found is :only(at) and at == here {
    prove every i in 0..messages.size {
      every j in 0..messages[i].parts.size {
        fits(receipt, messages[i].parts[j], tolerance) == (i == m and j == p)
      }
    } by {
      messages_do_not_overlap(messages, i, m)
    }
  }

  if serves(receipt, m, p, messages, tolerance) {
    prove every at in 0..submissions.size {
      matching.could_be_about(receipt, submissions[at], tolerance) == (at == here)
    } by {
      i = owner(messages, at, messages.size)
      prove fits(receipt, messages[i].parts[at - offset(messages, i)], tolerance)
        == matching.could_be_about(receipt, submissions[at], tolerance)
    }
  }
}

proof fn settles(
  state: State,
  m: Int,
  p: Int,
  messages: [Message],
  submissions: [Submission],
  receipts: [Receipt],
  matches: [Match],
  tolerance: Duration,
) {
  require is_flattened(submissions, messages), matches.size == receipts.size
  require every i, receipt in receipts {
    matching.is_right(matches[i], receipt, submissions, tolerance)
  }

  require 0 <= m < messages.size, 0 <= p < messages[m].parts.size
  require matching.follows(state, offset(messages, m) + p, receipts, matches, receipts.size)
  claim is_settled(state, m, p, messages, receipts, tolerance)

  prove every i, receipt in receipts {
    (matches[i] is :only(at) and at == offset(messages, m) + p)
      == serves(receipt, m, p, messages, tolerance)
  } by {
    matched_is_served(matches[i], receipt, m, p, messages, submissions, tolerance)
  }
}

proof fn match_agrees(
  found: Match,
  receipt: Receipt,
  messages: [Message],
  submissions: [Submission],
  tolerance: Duration,
) {
  require is_flattened(submissions, messages),
    matching.is_right(found, receipt, submissions, tolerance)
  claim (found is :unknown) == not fits_a_part(receipt, messages, tolerance)
  claim (found is :only(_)) == serves_a_part(receipt, messages, tolerance)

  if found is :ambiguous {
    prove any at in 0..submissions.size {
      matching.could_be_about(receipt, submissions[at], tolerance)
    }

    prove every at in 0..submissions.size {
      if matching.could_be_about(receipt, submissions[at], tolerance) {
        fits_a_part(receipt, messages, tolerance)
      }
    } by {
      m = owner(messages, at, messages.size)
      prove fits(receipt, messages[m].parts[at - offset(messages, m)], tolerance)
    }

    prove fits_a_part(receipt, messages, tolerance)
  }

  prove every m in 0..messages.size {
    every p in 0..messages[m].parts.size {
      if serves(receipt, m, p, messages, tolerance) { found is :only(_) }
    }
  } by {
    matched_is_served(found, receipt, m, p, messages, submissions, tolerance)
  }

  if found is :only(at) {
    m = owner(messages, at, messages.size)
    matched_is_served(found, receipt, m, at - offset(messages, m), messages, submissions, tolerance)
    prove fits(receipt, messages[m].parts[at - offset(messages, m)], tolerance)
  }
}

proof fn whole_is_confirmed(
  finding: Finding,
  m: Int,
  messages: [Message],
  receipts: [Receipt],
  tables: Tables,
  tolerance: Duration,
) {
  require is_finding(finding, m, messages, receipts, tables, tolerance)
  claim 0 <= m < messages.size
    and if finding.outcome == :whole {
      every number in 1..=max(messages[m].part_count, finding.needed_parts) {
        is_confirmed(number, messages[m], receipts, tolerance)
      }
    }
}
