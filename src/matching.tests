fn sent(carrier_id: Str, after: Duration) -> Submission {
  Submission { carrier_id, submitted_at: Moment.epoch() + after }
}

fn told(carrier_id: Str, after: Duration, status: Status) -> Receipt {
  Receipt { carrier_id, submitted_at: Moment.epoch() + after, status }
}

test "the time tells two uses of an identifier apart, in any order" {
  matching = attach(
    [told("7", 0h, :failed), told("7", 5h, :delivered), told("7", 5h, :interim)],
    [sent("7", 5h), sent("8", 0h), sent("7", 0h)],
    2m,
  )
  expect matching.matches == [:only(2), :only(0), :only(0)]
  expect matching.states == [:delivered, :no_receipt, :failed]
}

test "the clocks may differ by the tolerance either way, and no more" {
  times: List<Duration> = [-2m - 1us, -2m, 2m, 2m + 1us]
  matching = attach(times.map(time => told("7", time, :interim)), [sent("7", 0s)], 2m)
  expect matching.matches == [:unknown, :only(0), :only(0), :unknown]
}

test "a receipt that fits two parts serves neither, even if one is nearer" {
  matching = attach([told("7", 0s, :delivered)], [sent("7", 0s), sent("7", each(0s, 2m))], 2m)
  expect matching == Matching { matches: [:ambiguous], states: [:no_receipt, :no_receipt] }
}

test "there may be no parts, or no receipts" {
  expect attach([told("7", 0s, :delivered)], [], 2m).matches == [:unknown]
  expect attach([], [sent("7", 0s)], 2m).states == [:no_receipt]
}
