import ./billing { Charges }
import ./delivery { Status }
import ./message { ListedTry }
import ./samples { audit_day, letters, midnight, receipt, sent }

test "each message gets its own parts' receipts" {
  long = letters(200)
  report = audit_day(
    [
      sent("m1", long, 1h, ["1", "2"]),
      sent("m2", "hi", 2h, ["2"]),
      sent("m3", long, 3h, ["1", "2"]),
    ],
    [receipt("2", 3h, :failed), receipt("1", 3h), receipt("2", 1h), receipt("1", 1h)],
  )
  expect report.findings.map(finding => finding.outcome) == [:whole, :unresolved, :partial]
  expect report.findings.map(finding => finding.delivered_parts) == [2, 0, 1]
}

test "a text that was sent in fewer parts than it needs isn't whole" {
  report = audit_day([sent("m1", letters(100) + "’", 1h, ["1"])], [receipt("1", 1h)])
  expect report.findings[0] is Finding { outcome: :unresolved, expected_parts: 2, .. }

  // The second part wasn't billed, so the quote cost nothing.
  expect report.findings[0].costly_characters.is_empty()
}

test "a text that was sent in more parts than it needs is overcharged, and needs them all" {
  report = audit_day([sent("m1", "hi", 1h, ["1", "2"])], [receipt("1", 1h)])
  expect report.findings[0].outcome == :unresolved
  expect report.findings[0].charges == Charges { billed: 1.60, overcharge: 0.80 }
}

test "yesterday's message isn't reported, but today's can't take its receipt" {
  report =
    audit_day([sent("old", "hi", -1m, ["1"]), sent("new", "hi", 1m, ["1"])], [receipt("1", 0s)])
  expect report.findings.map(finding => "{finding.id} {finding.outcome}") == ["new unresolved"]
  expect report.carrier_notes?.ambiguous_receipts == [receipt("1", 0s)]
}

test "only the period's own stray receipts are reported" {
  report = audit_day([], [receipt("1", -1s), receipt("2", 0s), receipt("3", 24h)])
  expect report == Audit { carrier_notes: CarrierNotes { stray_receipts: [receipt("2", 0s)] } }
}

// A message of one part, which got the same identifier each time that it was submitted.
fn tried_at(times: [Duration]) -> Message {
  tries =
    times.map(time => ListedTry { number: 1, carrier_id: "1", submitted_at: midnight() + time })
  Message { ..sent("m1", "hi", 1h, ["1"]), tries }
}

test "a part that's sent again under the same identifier doesn't lose its delivery receipt" {
  message = tried_at([1h, 1h + each(0s, 30s, 2m)])
  expect audit_day([message], [receipt("1", 1h)]).findings[0].outcome == :whole

  report = audit_day([message], [receipt("1", 1h), receipt("1", 1h, :failed)])
  expect report.findings[0] is Finding { outcome: :whole, delivered_parts: 1, .. }
  expect report.carrier_notes?.ambiguous_receipts == [receipt("1", 1h, :failed)]
}

test "one failure doesn't stand for two tries, and two don't hide a delivery" {
  message = tried_at([1h, 1h + 3m])
  expect audit_day([message], [receipt("1", 1h + 90s, :failed)]).findings[0].outcome == :unresolved

  failures = [receipt("1", 1h, :failed), receipt("1", 1h + 3m, :failed)]
  expect audit_day([message], failures).findings[0].outcome == :failed
  expect audit_day([message], failures + [receipt("1", 1h + 90s)]).findings[0].outcome
    == :unresolved
}

type Minute = Int where 0 <= it <= 6
type DrawnTries = List<Minute> where it.size <= 4
type DrawnReceipts = List<(Minute, Status)> where it.size <= 6

test "a part arrives exactly if a delivery could be about a try with no failure of its own" (
  tries: DrawnTries,
  told: DrawnReceipts,
) {
  fitting = told.map(((minute, status)) => {
    (status, List.filled_by(tries.size, p => p).filter(p => (tries[p] - minute).abs() <= 2))
  })

  has_arrived = fitting.any(((status, fitted)) => {
    status == :delivered and fitted.any(p => not fitting.has((:failed, [p])))
  })

  messages = [tried_at(tries.map(minute => 1h + 1m * minute))]
  receipts = told.map(((minute, status)) => receipt("1", 1h + 1m * minute, status))
  findings = audit_day(messages, receipts).findings
  expect (findings[0].outcome == :whole) == has_arrived
  expect audit_day(messages, receipts.reversed()).findings == findings
}
