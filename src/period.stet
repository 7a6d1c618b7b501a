// Stretches of time, and the Kenyan days that a report covers.
import time

// East Africa Time is three hours ahead of UTC all year.
const kenya_offset: Duration = 3h

// `end` is the first moment that's outside it.
pub data Period { start: Moment, end: Moment }

pub fn kenyan_days(first: time.Date, last: time.Date) -> Period {
  // A Kenyan day runs from 21:00 UTC on the day before.
  claim result.start.micros() == first.start_of_day().micros() - 3 * 3_600_000_000
  claim result.end.micros() == last.start_of_day().micros() + 21 * 3_600_000_000

  Period {
    start: first.start_of_day() - kenya_offset,
    end: last.start_of_day() + 24h - kenya_offset,
  }
}

pub fn Period.has(self, moment: Moment) -> Bool { @start <= moment < @end }

pub fn Period.widened(self, margin: Duration) -> Period {
  Period { start: @start - margin, end: @end + margin }
}

test "a Kenyan day runs from 21:00 UTC to 21:00 UTC" {
  day = time.Date.of(2027, 1, 8) else panic("that's a date")
  period = kenyan_days(day, day)
  expect "{period.start} {period.end}" == "2027-01-07T21:00:00.000Z 2027-01-08T21:00:00.000Z"
  expect period.has(period.start) and not period.has(period.end)
}
