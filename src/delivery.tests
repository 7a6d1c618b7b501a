fn state_of(statuses: [Status]) -> State {
  var state = State.no_receipt
  for status in statuses { state = state_after(state, status) }
  state
}

// The outcome of a message whose parts were each submitted once.
fn outcome_of(states: [State]) -> Outcome {
  outcome(
    List.filled_by(states.size, i => ReportedTry { number: i + 1, state: states[i] }),
    states.size,
  )
}

test "a final receipt stands, unless another final one contradicts it" {
  expect state_of([:interim, :interim]) == :in_transit
  expect state_of([:delivered, :interim]) == :delivered
  expect state_of([:failed, :interim, :failed]) == :failed
  expect state_of([:delivered, :failed]) == :disputed
  expect state_of([:failed, :delivered, :delivered]) == :disputed
}

test "a message is whole, partial or failed once that's certain" {
  expect outcome_of([:delivered, :delivered]) == :whole
  expect outcome_of([:delivered, :failed]) == :partial
  expect outcome_of([:in_transit, :failed, :delivered]) == :partial
  expect outcome_of([:failed, :failed]) == :failed
}

test "until then it's unresolved" {
  open: State = each(State.no_receipt, State.in_transit, State.disputed)
  expect outcome_of([open]) == :unresolved
  expect outcome_of([:delivered, open]) == :unresolved
  expect outcome_of([:failed, open]) == :unresolved
  expect outcome([], 1) == :unresolved
}

test "a part that's sent again arrives if either try does, and can't stand in for another" {
  failed = ReportedTry { number: 1, state: :failed }
  delivered = ReportedTry { number: 1, state: :delivered }
  expect outcome([failed, delivered], 1) == :whole
  expect outcome([failed, ReportedTry { number: 1, state: :in_transit }], 1) == :unresolved
  expect outcome([delivered, delivered], 2) == :unresolved
  expect count_arrived([delivered, failed, delivered], 2) == 1
}
