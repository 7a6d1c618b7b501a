// Puts the tries of all the messages in one list, since any of them may be a rival for a receipt.
import ./matching { PartId, Submission }
import ./message { Message }

part proofs/pooling

pub fn pool(messages: [Message]) -> List<Submission> {
  claim is_pool(result, messages)

  var submissions = List<Submission>()
  for m, message in messages {
    submissions.append(message.parts.map(sent => {
      part = PartId { message: m, number: sent.number }
      Submission { part, carrier_id: sent.carrier_id, submitted_at: sent.submitted_at }
    }))
  }

  submissions
}

// Where the tries of `messages[m]` begin in the pool.
pub spec fn offset(messages: [Message], m: Int) -> Int {
  messages[..m].sum(message => message.parts.size)
}

// The pool has each message's tries in turn, as they were listed, and nothing else.
pub spec fn is_pool(submissions: [Submission], messages: [Message]) -> Bool {
  submissions.size == offset(messages, messages.size) and every m in 0..messages.size {
    every p in 0..messages[m].parts.size {
      0 <= offset(messages, m) + p < submissions.size
        and submissions[offset(messages, m) + p].part.message == m
        and submissions[offset(messages, m) + p].part.number == messages[m].parts[p].number
        and submissions[offset(messages, m) + p].carrier_id == messages[m].parts[p].carrier_id
        and submissions[offset(messages, m) + p].submitted_at == messages[m].parts[p].submitted_at
    }
  }
}
