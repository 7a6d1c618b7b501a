// Puts the tries of all the messages in one list, since any of them may be a rival for a receipt.
import ./matching { PartId, PooledTry }
import ./message { Message }

part proofs/pooling

pub fn pool_tries(messages: [Message]) -> List<PooledTry> {
  claim is_pool(result, messages)

  var pool = List<PooledTry>()
  for m, message in messages {
    pool.append(message.tries.map(tried => {
      part = PartId { message: m, number: tried.number }
      PooledTry { part, carrier_id: tried.carrier_id, submitted_at: tried.submitted_at }
    }))
  }

  pool
}

// Where the tries of `messages[m]` begin in the pool.
pub spec fn offset(messages: [Message], m: Int) -> Int {
  messages[..m].sum(message => message.tries.size)
}

// The pool has each message's tries in turn, as they were listed, and nothing else.
pub spec fn is_pool(pool: [PooledTry], messages: [Message]) -> Bool {
  pool.size == offset(messages, messages.size) and every m in 0..messages.size {
    every p in 0..messages[m].tries.size {
      0 <= offset(messages, m) + p < pool.size
        and pool[offset(messages, m) + p].part.message == m
        and pool[offset(messages, m) + p].part.number == messages[m].tries[p].number
        and pool[offset(messages, m) + p].carrier_id == messages[m].tries[p].carrier_id
        and pool[offset(messages, m) + p].submitted_at == messages[m].tries[p].submitted_at
    }
  }
}
