// Lemmas for the count of the words that we don't know.
part of unknown_words

import ../matching { Match }
import ../pooling { offset, owner }

spec fn is_own(submission: Submission, period: Period, messages: [Message]) -> Bool {
  submission.part.message < messages.size
    and period.has(messages[submission.part.message].accepted_at)
}

// `own` has the submissions of the period's messages.
proof fn own_match_agrees(
  found: Match,
  receipt: Receipt,
  period: Period,
  messages: [Message],
  submissions: [Submission],
  own: [Submission],
  receipts: [Receipt],
  tolerance: Duration,
) {
  require is_pool(submissions, messages),
    matching.is_right(found, receipt, own, receipts, tolerance)
  require every submission in own {
    submissions.has(submission) and is_own(submission, period, messages)
  }

  require every submission in submissions {
    if is_own(submission, period, messages) { own.has(submission) }
  }

  claim (found is not :unknown) == fits_a_part_of(period, receipt, messages, tolerance)

  prove every at in 0..submissions.size {
    if own.has(submissions[at]) and matching.fits(receipt, submissions[at], tolerance) {
      fits_a_part_of(period, receipt, messages, tolerance)
    }
  } by {
    m = owner(messages, at, messages.size)
    prove fits(receipt, messages[m].parts[at - offset(messages, m)], tolerance)
  }

  prove every m in 0..messages.size {
    every p in 0..messages[m].parts.size {
      if period.has(messages[m].accepted_at) and fits(receipt, messages[m].parts[p], tolerance) {
        found is not :unknown
      }
    }
  } by {
    prove own.has(submissions[offset(messages, m) + p]) or not period.has(messages[m].accepted_at)
  }
}

proof fn only_strange_receipts_count(
  word: Text,
  period: Period,
  messages: [Message],
  receipts: [Receipt],
  tolerance: Duration,
) {
  spec strange = receipts.filter(receipt => receipt.unknown_word is not none)
  claim count_word(word, period, messages, strange, tolerance)
    == count_word(word, period, messages, receipts, tolerance)
}
