fn hours(start: Int, end: Int) -> Period {
  Period { start: Moment.epoch() + 1h * start, end: Moment.epoch() + 1h * end }
}

test "periods are joined if they overlap or touch, and not across a gap" {
  expect merged([hours(7, 8), hours(0, 4), hours(1, 2), hours(4, 5), hours(7, 9)])
    == [hours(0, 5), hours(7, 9)]
  expect merged([]).is_empty()
}

test "a Kenyan day runs from 21:00 UTC to 21:00 UTC" {
  day = time.Date.of(2027, 1, 8) else panic("that's a date")
  period = kenyan_days(day, day)
  expect "{period.start} {period.end}" == "2027-01-07T21:00:00.000Z 2027-01-08T21:00:00.000Z"
  expect period.has(period.start) and not period.has(period.end)
}

test "a period is writable exactly if both its ends read back as RFC 3339" {
  edge = time.parse(each("0000-01-01T00:00:00Z", "9999-12-31T23:59:59.999999Z"))
    else panic("that's a time")
  moment = edge + each(-1us, 0us, 1us)
  reads_back = time.parse("{moment}") == moment
  expect Period { start: moment, end: Moment.epoch() }.is_writable() == reads_back
  expect Period { start: Moment.epoch(), end: moment }.is_writable() == reads_back
}
