import ./samples { audit_day, letters, receipt, sample_replacements, sent, unknown_word_receipt }

test "the whole document" {
  report = audit_day(
    [sent("m1", letters(100) + "’", 1h, ["1", "2"])],
    [receipt("1", 1h), receipt("9", 4h, :failed)],
  )
  expected = [
    `{"totals":TOTALS,`,
    `"customers":[{"name":"duka","totals":TOTALS,`,
    `"costly_characters":[{"character":"’","messages":1,"wording_cost":0.8000}]}],`,
    `"messages":[{"id":"m1","customer":"duka","outcome":"unresolved","encoding":"unicode",`,
    `"needed_parts":2,"expected_parts":2,"delivered_parts":1,"billed_parts":2,"charges":CHARGES,`,
    `"costly_characters":["’"],`,
    `"attempts":[{"number":1,"state":"delivered"},{"number":2,"state":"no_receipt"}]}],`,
    `"unknown_receipts":`,
    `[{"carrier_id":"9","submitted_at":"2027-01-08T01:00:00.000Z","status":"failed"}],`,
    `"ambiguous_receipts":[],"unknown_statuses":[]}`,
  ].join("")
  totals = `{"messages":1,"whole":0,"partial":0,"failed":0,"unresolved":1,"charges":CHARGES}`
  charges = `{"billed":1.6000,"overcharge":0.0000,"wording_cost":0.8000}`
  expect write(report) == expected.replace("TOTALS", totals).replace("CHARGES", charges) + "\n"
}

test "an unused receipt with an unknown word is written as any interim one is" {
  expect write(audit_day([], [unknown_word_receipt("9", 4h, "BUFFRED")]))
    .contains(`{"carrier_id":"9","submitted_at":"2027-01-08T01:00:00.000Z","status":"interim"}`)
}

test "advice adds its three members, even if it's empty, and changes nothing else" {
  messages = [sent("m1", "Habari", 1h, ["1"])]
  expect write(audit_day(messages, [], sample_replacements()))
    == write(audit_day(messages, []))
      .replace(`"costly_characters":[]}`, `"costly_characters":[],"savings":[],"unreplaced":[]}`)
      .replace(`"no_receipt"}]}`, `"no_receipt"}],"rewording":null}`)
}

test "with no notes on the carrier, their three members are absent, and not empty or null" {
  report = audit_day([sent("m1", "Habari", 1h, ["1"])], [unknown_word_receipt("9", 4h, "BUFFRED")])
  expect write(Audit { ..report, carrier_notes: none })
    == write(report).cut_text(`,"unknown_receipts":`).0 + "}\n"
}
