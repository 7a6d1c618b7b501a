// Decides what became of a part from its receipts, and of a message from its parts.
import json { Json }

// What one receipt says. The last two are final.
pub type Status = interim | delivered | failed

// What all the receipts for one try of a part say together.
pub type State = no_receipt | in_transit | delivered | failed | disputed
pub State is Json

pub table state_after(state: State, status: Status) -> State {
  :no_receipt or :in_transit | :interim               => :in_transit
  :no_receipt or :in_transit | :delivered             => :delivered
  :no_receipt or :in_transit | :failed                => :failed
  :delivered                 | :interim or :delivered => :delivered
  :failed                    | :interim or :failed    => :failed
  :delivered                 | :failed                => :disputed
  :failed                    | :delivered             => :disputed
  :disputed                  | _                      => :disputed
}

// The state of a try, given which kinds of receipt it has had. An interim one only matters
// if there's no final one.
pub spec fn is_state(state: State, interim: Bool, delivered: Bool, failed: Bool) -> Bool {
  match state {
    :no_receipt => not (interim or delivered or failed)
    :in_transit => interim and not (delivered or failed)
    :delivered => delivered and not failed
    :failed => failed and not delivered
    :disputed => delivered and failed
  }
}

pub proof fn an_interim_receipt_never_undoes_a_final_one(state: State, final: Status) {
  require final != :interim
  claim state_after(state_after(state, final), :interim) == state_after(state, final)
}

pub proof fn order_and_repeats_make_no_difference(state: State, a: Status, b: Status) {
  claim state_after(state_after(state, a), b) == state_after(state_after(state, b), a)
  claim state_after(state_after(state, a), a) == state_after(state, a)
}

// A `ListedTry` as the report shows it: which part it's of, counting from 1, and what became of it.
pub data ReportedTry { number: Int, state: State }

pub type Outcome = whole | partial | failed | unresolved
pub Outcome is Json

// The claims use these two, and not the code's own tests, so that a slip in one of those is
// noticed.
pub spec fn some_try_arrived(tries: [ReportedTry], number: Int) -> Bool {
  any tried in tries { tried.number == number and tried.state == :delivered }
}

spec fn every_try_failed(tries: [ReportedTry], number: Int) -> Bool {
  any tried in tries { tried.number == number }
    and not any tried in tries { tried.number == number and tried.state != :failed }
}

// A message counts as delivered when every part does, and only then. It has failed when every part
// has, and is partial when one has arrived and another has failed. That leaves unresolved.
pub spec fn is_outcome(found: Outcome, tries: [ReportedTry], part_count: Int) -> Bool {
  (found == :whole) == every number in 1..=part_count { some_try_arrived(tries, number) }
    and (found == :failed) == every number in 1..=part_count { every_try_failed(tries, number) }
    and (found == :partial)
      == (any number in 1..=part_count { some_try_arrived(tries, number) }
        and any number in 1..=part_count { every_try_failed(tries, number) })
}

pub spec fn parts_arrived(tries: [ReportedTry], part_count: Int) -> Int {
  range_list(1, part_count + 1).count(number => some_try_arrived(tries, number))
}

fn has_arrived(tries: [ReportedTry], number: Int) -> Bool {
  tries.any(tried => tried.number == number and tried.state == :delivered)
}

// A part that arrived twice counts once.
pub fn count_arrived(tries: [ReportedTry], part_count: Size) -> Size {
  claim result == parts_arrived(tries, part_count)
  claim result <= tries.count(tried => tried.state == :delivered)

  var arrived = 0
  for number in 1..part_count + 1 {
    invariant arrived <= tries.count(tried => tried.state == :delivered and tried.number < number)

    if has_arrived(tries, number) { arrived += 1 }
  }

  arrived
}

fn was_sent(tries: [ReportedTry], number: Int) -> Bool {
  tries.any(tried => tried.number == number)
}

// A part that was tried twice counts once, so it can't stand in for one that never was.
pub fn count_sent(tries: [ReportedTry], part_count: Size) -> Size {
  claim result <= part_count
  claim (result == part_count) == every number in 1..=part_count {
    any tried in tries { tried.number == number }
  }

  var sent = 0
  for number in 1..part_count + 1 {
    if was_sent(tries, number) { sent += 1 }
  }

  sent
}

// A part that was never submitted isn't lost, since the gateway may still send it.
fn is_lost(tries: [ReportedTry], number: Int) -> Bool {
  was_sent(tries, number) and tries.all(tried => tried.number != number or tried.state == :failed)
}

pub fn outcome(tries: [ReportedTry], part_count: Size) -> Outcome {
  require part_count >= 1
  claim is_outcome(result, tries, part_count)

  // Nobody is told that a message was lost unless the carrier said so of one of its parts.
  claim if result is :partial | :failed {
    any tried in tries { tried.state == :failed }
  }

  var arrived = 0, lost = 0
  for number in 1..part_count + 1 {
    invariant (arrived == number - 1) == every n in 1..number { some_try_arrived(tries, n) }
    invariant (lost == number - 1) == every n in 1..number { every_try_failed(tries, n) }
    invariant (arrived > 0) == any n in 1..number { some_try_arrived(tries, n) }
    invariant (lost > 0) == any n in 1..number { every_try_failed(tries, n) }

    if has_arrived(tries, number) { arrived += 1 }
    if is_lost(tries, number) { lost += 1 }
  }

  if arrived == part_count { return :whole }
  if lost == part_count { return :failed }
  if arrived > 0 and lost > 0 { :partial } else { :unresolved }
}
