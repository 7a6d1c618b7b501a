fn tried(carrier_id: Str, after: Duration, message: Size = 0, number: Int = 1) -> PooledTry {
  PooledTry { part: PartId { message, number }, carrier_id, submitted_at: Moment.epoch() + after }
}

fn told(carrier_id: Str, after: Duration, status: Status) -> Receipt {
  Receipt { carrier_id, submitted_at: Moment.epoch() + after, status }
}

test "the time tells two uses of an identifier apart, in any order" {
  matching = attach(
    [told("7", 0h, :failed), told("7", 5h, :delivered), told("7", 5h, :interim)],
    [tried("7", 5h), tried("8", 0h, message: 1), tried("7", 0h, message: 2)],
    2m,
  )
  expect matching.matches == [:only(2), :only(0), :only(0)]
  expect matching.states == [:delivered, :no_receipt, :failed]
}

test "the clocks may differ by the tolerance either way, and no more" {
  times: List<Duration> = [-2m - 1us, -2m, 2m, 2m + 1us]
  matching = attach(times.map(time => told("7", time, :interim)), [tried("7", 0s)], 2m)
  expect matching.matches == [:stray, :only(0), :only(0), :stray]
}

test "a receipt that fits two parts serves neither, even if one is nearer" {
  (message, number) = each((1, 1), (0, 2))
  rival = tried("7", each(0s, 2m), message, number)
  matching = attach([told("7", 0s, :delivered)], [tried("7", 0s), rival], 2m)
  expect matching == Matching { matches: [:ambiguous], states: [:no_receipt, :no_receipt] }
}

test "of the receipts that fit several tries of one part, only a delivery is used, for the last" {
  tries = [tried("7", 1m), tried("7", 2m), tried("7", 0s), tried("7", 5m)]
  matching = attach(Status.all.map(status => told("7", 0s, status)), tries, 2m)
  expect matching.matches == [:ambiguous, :only(1), :ambiguous]
  expect matching.states == [:no_receipt, :delivered, :no_receipt, :no_receipt]
}

test "a delivery passes over the tries that have a failure of their own, unless all have" {
  tries = [tried("7", 2m), tried("7", -2m), tried("7", 0s)]
  delivery = told("7", 0s, :delivered)
  expect attach([delivery, told("7", 3m, :failed)], tries, 2m).states
    == [:failed, :no_receipt, :delivered]
  expect attach([delivery, told("7", 3m, :failed), told("7", -3m, :failed)], tries[..2], 2m).states
    == [:disputed, :failed]

  // A failure that fits another try too, even of another part, is no try's own.
  expect attach([delivery, told("7", 1m, :failed)], tries, 2m).matches == [:only(0), :ambiguous]
  expect attach(
    [delivery, told("7", 3m, :failed)],
    tries + [tried("7", 4m, message: 1)],
    2m,
  ).matches == [:only(0), :ambiguous]
}

test "a rival is seen before, between or after the tries of a part" {
  tries = [tried("7", -1m), tried("7", 1m), tried("7", each(-2m, 0s, 2m), message: 1)]
  expect attach([told("7", 0s, :delivered)], tries, 2m).matches == [:ambiguous]
}

test "there may be no parts, or no receipts" {
  expect attach([told("7", 0s, :delivered)], [], 2m).matches == [:stray]
  expect attach([], [tried("7", 0s)], 2m).states == [:no_receipt]
}
