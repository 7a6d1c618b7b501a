// Makes one message of its listings. Pages and stretches of time overlap, and a message that's
// being sent gains tries in between. If it were read twice it would be billed twice, and its copies
// would compete for its receipts.
import error
import ./message { Message, contradict, is_fuller }

pub type Versions {
  pub readonly fullest: List<Message>,  // in the order in which they were first listed
  positions: Map<Text, Size>,

  // Two listings may contradict each other even if a third is fuller than both.
  outgrown: Map<Text, List<Message>>,
}
  claim every id, at in @positions { at < @fullest.size and @fullest[at].id == id }
  claim every at, kept in @fullest { @positions.get(kept.id) is some(found) and found == at }
  claim every id, lesser in @outgrown {
    every message in lesser {
      message.id == id
        and @positions.get(id) is some(at)
        and at < @fullest.size
        and is_fuller(@fullest[at], message)
        and every other in lesser { not contradict(message, other) }
    }
  }

pub fn Versions.new() -> Versions {
  claim every message: Message { not result.has(message) }

  Versions { fullest: [], positions: Map(), outgrown: Map() }
}

// This listing has been added.
pub spec fn Versions.has(self, message: Message) -> Bool {
  @fullest.has(message) or (@outgrown.get(message.id) is some(lesser) and lesser.has(message))
}

pub fn Versions.add_all(edit self, take listed: List<Message>) {
  claim if fails {
    any message in old listed {
      any other: Message {
        ((old self).has(other) or (old listed).has(other)) and contradict(other, message)
      }
    }
  }

  claim if succeeds {
    every message: Message {
      @has(message) == ((old self).has(message) or (old listed).has(message))
    }
  }

  for message in take listed { @add(message) }
}

fn Versions.add(edit self, take message: Message) {
  claim fails == any other: Message { (old self).has(other) and contradict(other, old message) }
  claim if succeeds {
    every other: Message {
      @has(other) == ((old self).has(other) or other == old message)
    }
  }

  at = @positions.get(message.id) else {
    @positions[message.id] = @fullest.size
    @fullest.push(message)
    return
  }

  if @fullest[at] == message { return }
  edit lesser = @outgrown.get_or_insert(message.id, [])
  if lesser.has(message) { return }

  if not (one_is_fuller(@fullest[at], message)
      and lesser.all(other => one_is_fuller(other, message))) {
    fail error.other("it sent two versions of message {message.id}")
  }

  if message.tries.size > @fullest[at].tries.size {
    lesser.push(replace(edit @fullest[at], message))
  } else {
    lesser.push(message)
  }
}

fn one_is_fuller(a: Message, b: Message) -> Bool {
  claim result == (is_fuller(a, b) or is_fuller(b, a))

  (fewer, more) = if a.tries.size < b.tries.size {
    (a.tries[..], b.tries[..])
  } else {
    (b.tries[..], a.tries[..])
  }

  fewer.size < more.size
    and Message { ..a, tries: [] } == Message { ..b, tries: [] }
    and fewer.all(
      tried => fewer.count(entry => entry == tried) <= more.count(entry => entry == tried)
    )
}
