// These tests run the real main for a whole report. Each other topic has a file in scenarios/,
// beside servers.tests, which has the fake servers, and command.tests, which runs main on them.
import server/scenarios { CommandResult, Peers, run_command, start_command, write_file }
import ./json_report
import ./message { Message }
import ./samples {
  audit_day, letters, ready_replacements, receipt, sample_messages, sample_receipts, sent,
  unknown_word_receipt,
}
import ./scenarios/command { run_day, sample_report, with_servers }
import ./scenarios/servers

with scenarios, Peers = servers.with_sample_day()

test "it reports on a day" {
  with_servers(() => {
    expect run_day() == CommandResult { stdout: sample_report() }
    expect run_day("--messages") == CommandResult { stdout: sample_report(lists_messages: true) }
    expect run_day("--json").stdout
      == json_report.write(audit_day(sample_messages(), sample_receipts()))
  })
}

test "a report may have every table, and a customer's ends with its messages" {
  Peers.messages = [
    Message { ..sent("m1", letters(100) + "’", 10h, ["a1"]), part_count: 2, billed_parts: 3 },
    sent("m2", letters(100) + "🎉", 10h, ["b1", "b2"]),
  ]
  Peers.receipts = [
    unknown_word_receipt("a1", 10h, "BUFFRED"),
    receipt("b1", 10h),
    receipt("b2", 10h),
  ]
  for_customer = """
    Deliveries and charges (KES)
    Customer  Messages  Whole  Partial  Failed  Unresolved  Billed  Overcharge  Wording
    duka             2      1        0       0           1  4.0000      0.8000   1.6000
    (all)            2      1        0       0           1  4.0000      0.8000   1.6000

    Overcharges
    Customer  Message  Parts billed  Parts needed  Overcharge
    duka      m1                  3             2      0.8000

    Messages with parts that were never sent
    Customer  Message  Parts billed  Parts expected  Parts sent
    duka      m1                  3               2           1

    Characters that cost extra
    Customer  Character   Messages  Wording
    duka      U+2019 ’           1   0.8000
    duka      U+1F389 🎉         1   0.8000

    What rewording would save
    Customer  Replace together  Messages  Saving
    duka      U+2019 ’                 1  0.8000
    (all)                              1  0.8000

    Characters that have no replacement
    Customer  Characters  Messages  Wording left
    duka      U+1F389 🎉         1        0.8000
    (all)                        1        0.8000

    Messages
    Customer  Message  Outcome     Encoding  Arrived  Wording
    duka      m1       unresolved  unicode       0/2   0.8000
    duka      m2       whole       unicode       2/2   0.8000

    """
  about_carrier = """
    Status words that weren't understood
    Word     Receipts
    BUFFRED         1

    Receipts that fit no part: 0
    Receipts that fit several parts or tries, and weren't used: 0

    """
  with_servers(() => {
    write_file("ready.json", ready_replacements)
    options = "--replacements ready.json --messages"
    expect run_day(options) == CommandResult { stdout: "{for_customer}\n{about_carrier}" }

    // The last name counts.
    expect run_day("{options} --customer shule --customer duka")
      == CommandResult { stdout: for_customer }
  })
}

test "--through adds days" {
  with_servers(() => {
    expect run_command("2027-01-07 --tables gsm.json").stdout.contains("Overcharges: none")
    expect run_command("2027-01-07 --through 2027-01-08 --tables gsm.json").stdout
      == sample_report()
  })
}

test "a report that can't be written ends with 3" {
  with_servers(() => {
    process = start_command("2027-01-08 --tables gsm.json")
    process.close_output()
    expect process.wait_for_exit(1m) == 3
  })
}
