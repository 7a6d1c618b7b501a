// Decides what became of a part from its receipts, and of a message from its parts.
import json { Json }

// What one receipt says. The last two are final.
pub type Status = interim | delivered | failed

// What all the receipts for one submission of a part say together.
pub type State = no_receipt | in_transit | delivered | failed | disputed
pub State is Json

pub table state_after(state: State, status: Status) -> State {
  :no_receipt or :in_transit | :interim               => :in_transit
  :no_receipt or :in_transit | :delivered             => :delivered
  :no_receipt or :in_transit | :failed                => :failed
  :delivered                 | :interim or :delivered => :delivered
  :failed                    | :interim or :failed    => :failed
  :delivered                 | :failed                => :disputed
  :failed                    | :delivered             => :disputed
  :disputed                  | _                      => :disputed
}

// The state of a submission, given which kinds of receipt it has had. An interim one only matters
// if there's no final one.
pub spec fn is_state(state: State, interim: Bool, delivered: Bool, failed: Bool) -> Bool {
  match state {
    :no_receipt => not (interim or delivered or failed)
    :in_transit => interim and not (delivered or failed)
    :delivered => delivered and not failed
    :failed => failed and not delivered
    :disputed => delivered and failed
  }
}

pub proof fn an_interim_receipt_never_undoes_a_final_one(state: State, final: Status) {
  require final != :interim
  claim state_after(state_after(state, final), :interim) == state_after(state, final)
}

pub proof fn order_and_repeats_make_no_difference(state: State, a: Status, b: Status) {
  claim state_after(state_after(state, a), b) == state_after(state_after(state, b), a)
  claim state_after(state_after(state, a), a) == state_after(state, a)
}

// One submission of a part. Parts are numbered from 1, and the gateway may send one again.
pub data Attempt { number: Int, state: State }

pub type Outcome = whole | partial | failed | unresolved
pub Outcome is Json

// The claims use these two, and not the code's own tests, so that a slip in one of those is
// noticed.
pub spec fn some_try_arrived(attempts: [Attempt], number: Int) -> Bool {
  any attempt in attempts { attempt.number == number and attempt.state == :delivered }
}

spec fn every_try_failed(attempts: [Attempt], number: Int) -> Bool {
  any attempt in attempts { attempt.number == number }
    and not any attempt in attempts { attempt.number == number and attempt.state != :failed }
}

// A message counts as delivered when every part does, and only then. It has failed when every part
// has, and is partial when one has arrived and another has failed. That leaves unresolved.
pub spec fn is_outcome(found: Outcome, attempts: [Attempt], part_count: Int) -> Bool {
  (found == :whole) == every number in 1..=part_count { some_try_arrived(attempts, number) }
    and (found == :failed) == every number in 1..=part_count { every_try_failed(attempts, number) }
    and (found == :partial)
      == (any number in 1..=part_count { some_try_arrived(attempts, number) }
        and any number in 1..=part_count { every_try_failed(attempts, number) })
}

pub spec fn parts_arrived(attempts: [Attempt], part_count: Int) -> Int {
  range_list(1, part_count + 1).count(number => some_try_arrived(attempts, number))
}

fn has_arrived(attempts: [Attempt], number: Int) -> Bool {
  attempts.any(attempt => attempt.number == number and attempt.state == :delivered)
}

// A part that arrived twice counts once.
pub fn count_arrived(attempts: [Attempt], part_count: Size) -> Size {
  claim result == parts_arrived(attempts, part_count)
  claim result <= attempts.count(attempt => attempt.state == :delivered)

  var arrived = 0
  for number in 1..part_count + 1 {
    invariant arrived
      <= attempts.count(attempt => attempt.state == :delivered and attempt.number < number)

    if has_arrived(attempts, number) { arrived += 1 }
  }

  arrived
}

fn was_sent(attempts: [Attempt], number: Int) -> Bool {
  attempts.any(attempt => attempt.number == number)
}

// A part that was tried twice counts once, so it can't stand in for one that never was.
pub fn count_sent(attempts: [Attempt], part_count: Size) -> Size {
  claim result <= part_count
  claim (result == part_count) == every number in 1..=part_count {
    any attempt in attempts { attempt.number == number }
  }

  var sent = 0
  for number in 1..part_count + 1 {
    if was_sent(attempts, number) { sent += 1 }
  }

  sent
}

// A part that was never submitted isn't lost, since the gateway may still send it.
fn is_lost(attempts: [Attempt], number: Int) -> Bool {
  was_sent(attempts, number)
    and attempts.all(attempt => attempt.number != number or attempt.state == :failed)
}

pub fn outcome(attempts: [Attempt], part_count: Size) -> Outcome {
  require part_count >= 1
  claim is_outcome(result, attempts, part_count)

  // Nobody is told that a message was lost unless the carrier said so of one of its parts.
  claim if result is :partial | :failed {
    any attempt in attempts { attempt.state == :failed }
  }

  var arrived = 0, lost = 0
  for number in 1..part_count + 1 {
    invariant (arrived == number - 1) == every n in 1..number { some_try_arrived(attempts, n) }
    invariant (lost == number - 1) == every n in 1..number { every_try_failed(attempts, n) }
    invariant (arrived > 0) == any n in 1..number { some_try_arrived(attempts, n) }
    invariant (lost > 0) == any n in 1..number { every_try_failed(attempts, n) }

    if has_arrived(attempts, number) { arrived += 1 }
    if is_lost(attempts, number) { lost += 1 }
  }

  if arrived == part_count { return :whole }
  if lost == part_count { return :failed }
  if arrived > 0 and lost > 0 { :partial } else { :unresolved }
}
