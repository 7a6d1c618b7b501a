fn hours(start: Int, end: Int) -> Period {
  Period { start: Moment.epoch() + 1h * start, end: Moment.epoch() + 1h * end }
}

test "periods are joined if they overlap or touch, and not across a gap" {
  expect merged([hours(7, 8), hours(0, 4), hours(1, 2), hours(4, 5), hours(7, 9)])
    == [hours(0, 5), hours(7, 9)]
  expect merged([]).is_empty()
}

test "a Kenyan day runs from 21:00 UTC to 21:00 UTC" {
  day = time.Date.of(2027, 1, 8) else panic("that's a date")
  period = kenyan_days(day, day)
  expect "{period.start} {period.end}" == "2027-01-07T21:00:00.000Z 2027-01-08T21:00:00.000Z"
  expect period.has(period.start) and not period.has(period.end)
}
