// Counts the carrier's status words that we don't know, so that somebody can ask what they mean.
import json { Json }
import ./matching { PooledTry, Receipt, Tolerance }
import ./message { Message }
import ./period { Period }
import ./pooling { is_pool }
import ./receipt_rule { fits }

part proofs/unknown_words

// A status word that we don't know, and how many receipts had it.
pub data UnknownWord { word: Text, receipts: Size }
pub UnknownWord is Json { word as "status" }

pub fn count_each(
  period: Period,
  messages: [Message],
  pool: [PooledTry],
  receipts: [Receipt],
  tolerance: Tolerance,
) -> List<UnknownWord> {
  proved require is_pool(pool, messages)
  claim counts_each_word(result, period, messages, receipts, tolerance)

  with_unknown_word = receipts.filter(receipt => receipt.unknown_word is not none)
  if with_unknown_word.is_empty() { return [] }

  // These are matched again without the other days' parts, since a receipt counts even if it fits
  // one of those too.
  own = pool.filter(tried => period.has(messages[tried.part.message].accepted_at))
  matches = matching.attach(with_unknown_word, own, tolerance).matches

  var counts = Map<Text, Size>()
  for i, receipt in with_unknown_word {
    invariant every word: Text {
      (counts.get(word) else 0)
        == count_word(word, period, messages, with_unknown_word[..i], tolerance)
    }

    invariant every _, count in counts { count > 0 }

    proof own_match_agrees(
      matches[i],
      receipt,
      period,
      messages,
      pool,
      own,
      with_unknown_word,
      tolerance,
    )
    is_ours = period.has(receipt.submitted_at) or matches[i] is not :stray
    if is_ours and receipt.unknown_word is some(word) { counts.get_or_insert(word, 0) += 1 }
  }

  prove every word: Text {
    count_word(word, period, messages, with_unknown_word, tolerance)
      == count_word(word, period, messages, receipts, tolerance)
  } by {
    only_unknown_words_count(word, period, messages, receipts, tolerance)
  }

  counts
    .map((word, count) => UnknownWord { word, receipts: count })
    .sorted_by(entry => entry.word[..])
}

// Each word that's counted has one entry, no other word has, and the entries are in order.
pub spec fn counts_each_word(
  entries: [UnknownWord],
  period: Period,
  messages: [Message],
  receipts: [Receipt],
  tolerance: Duration,
) -> Bool {
  opaque
  every entry in entries {
    entry.receipts > 0
      and entry.receipts == count_word(entry.word, period, messages, receipts, tolerance)
  }
    and every word: Text {
      if count_word(word, period, messages, receipts, tolerance) > 0 {
        any entry in entries { entry.word == word }
      }
    }
    and every j in 0..entries.size {
      every i in 0..j { entries[i].word < entries[j].word }
    }
}

// How many receipts have this unknown word, and are dated in the period or fit a part of one of its
// messages.
spec fn count_word(
  word: Text,
  period: Period,
  messages: [Message],
  receipts: [Receipt],
  tolerance: Duration,
) -> Int {
  receipts.count(receipt => {
    receipt.unknown_word == word
      and (period.start <= receipt.submitted_at < period.end
        or fits_a_part_of(period, receipt, messages, tolerance))
  })
}

spec fn fits_a_part_of(
  period: Period,
  receipt: Receipt,
  messages: [Message],
  tolerance: Duration,
) -> Bool {
  opaque
  any m in 0..messages.size {
    period.start <= messages[m].accepted_at < period.end
      and any p in 0..messages[m].tries.size { fits(receipt, messages[m].tries[p], tolerance) }
  }
}
