// Lemmas for the count of the words that we don't know.
part of unknown_words

import ../matching { Match }
import ../pooling { offset, owner }

spec fn is_own(tried: PooledTry, period: Period, messages: [Message]) -> Bool {
  tried.part.message < messages.size and period.has(messages[tried.part.message].accepted_at)
}

// `own` has the tries of the period's messages.
proof fn own_match_agrees(
  found: Match,
  receipt: Receipt,
  period: Period,
  messages: [Message],
  pool: [PooledTry],
  own: [PooledTry],
  receipts: [Receipt],
  tolerance: Duration,
) {
  require is_pool(pool, messages), matching.is_right(found, receipt, own, receipts, tolerance)
  require every tried in own { pool.has(tried) and is_own(tried, period, messages) }

  require every tried in pool {
    if is_own(tried, period, messages) { own.has(tried) }
  }

  claim (found is not :stray) == fits_a_part_of(period, receipt, messages, tolerance)

  prove every at in 0..pool.size {
    if own.has(pool[at]) and matching.fits(receipt, pool[at], tolerance) {
      fits_a_part_of(period, receipt, messages, tolerance)
    }
  } by {
    m = owner(messages, at, messages.size)
    prove fits(receipt, messages[m].tries[at - offset(messages, m)], tolerance)
  }

  prove every m in 0..messages.size {
    every p in 0..messages[m].tries.size {
      if period.has(messages[m].accepted_at) and fits(receipt, messages[m].tries[p], tolerance) {
        found is not :stray
      }
    }
  } by {
    prove own.has(pool[offset(messages, m) + p]) or not period.has(messages[m].accepted_at)
  }
}

proof fn only_unknown_words_count(
  word: Text,
  period: Period,
  messages: [Message],
  receipts: [Receipt],
  tolerance: Duration,
) {
  spec with_unknown_word = receipts.filter(receipt => receipt.unknown_word is not none)
  claim count_word(word, period, messages, with_unknown_word, tolerance)
    == count_word(word, period, messages, receipts, tolerance)
}
