// Stretches of time, and the Kenyan days that a report covers.
import time

// East Africa Time is three hours ahead of UTC all year.
const kenya_offset: Duration = 3h

// `end` is the first moment that's outside it.
pub data Period { start: Moment, end: Moment }

pub fn kenyan_days(first: time.Date, last: time.Date) -> Period {
  // A Kenyan day runs from 21:00 UTC on the day before.
  claim result.start.micros() == first.start_of_day().micros() - 3 * 3_600_000_000
  claim result.end.micros() == last.start_of_day().micros() + 21 * 3_600_000_000

  Period {
    start: first.start_of_day() - kenya_offset,
    end: last.start_of_day() + 24h - kenya_offset,
  }
}

pub fn Period.has(self, moment: Moment) -> Bool { @start <= moment < @end }

pub fn Period.widened(self, margin: Duration) -> Period {
  Period { start: @start - margin, end: @end + margin }
}

// RFC 3339 has four digits for the year, so it runs from 0000-01-01 to the end of 9999-12-31.
fn is_rfc_3339(moment: Moment) -> Bool {
  -62_167_219_200 * 1_000_000 <= moment.micros() < 253_402_300_800 * 1_000_000
}

// Both of its ends can be put in a request.
pub fn Period.is_writable(self) -> Bool { is_rfc_3339(@start) and is_rfc_3339(@end) }

// One of the periods has all the time from `start` up to `end`.
pub spec fn covers(periods: [Period], start: Moment, end: Moment) -> Bool {
  any period in periods { period.start <= start and end <= period.end }
}

// Joins the periods that overlap or touch, and puts them in order.
pub fn merged(periods: [Period]) -> List<Period> {
  claim every period in periods { covers(result, period.start, period.end) }
  claim every i in 1..result.size { result[i - 1].end < result[i].start }
  claim every joined in result {
    any period in periods { period.start == joined.start }
      and any period in periods { period.end == joined.end }
  }

  sorted = periods.sorted_by(period => period.start)
  var joined = List<Period>()
  for at, period in sorted {
    invariant every done in sorted[..at] { covers(joined, done.start, done.end) }
    invariant if joined.last() is some(last) {
      every later in sorted[at..] { last.start <= later.start }
    }

    if edit joined.last() is some(last) and period.start <= last.end {
      last.end = max(last.end, period.end)
    } else {
      joined.push(period)
    }
  }

  joined
}
