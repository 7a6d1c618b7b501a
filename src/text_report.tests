import ./samples { audit_day, receipt, sample_messages, sample_receipts, sent }

test "the whole report" {
  expect write(audit_day(sample_messages(), sample_receipts()), lists_messages: true) == """
    Deliveries and charges (KES)
    Customer  Messages  Whole  Partial  Failed  Unresolved  Billed  Overcharge  Wording
    duka             2      0        0       1           1  2.4000      0.8000   0.0000
    shule            2      1        1       0           0  4.0000      0.0000   2.4000
    (all)            4      1        1       1           1  6.4000      0.8000   2.4000

    Overcharges
    Customer  Message  Parts billed  Parts needed  Overcharge
    duka      m3                  2             1      0.8000

    Characters that cost extra
    Customer  Character   Messages  Wording
    shule     U+2019 ’           2   2.4000
    shule     U+1F600 😀         1   1.6000

    Messages
    Customer  Message  Outcome     Encoding  Arrived  Wording
    shule     m1       whole       unicode       2/2   0.8000
    shule     m2       partial     unicode       1/3   1.6000
    duka      m3       failed      gsm           0/2   0.0000
    duka      m4       unresolved  gsm           0/1   0.0000

    Receipts that fit no part: 1
    Receipts that fit several parts, and weren't used: 0

    """
}

test "each kind of unused receipt has its own count" {
  report = audit_day(
    [sent("m1", "hi", 1h, ["1"]), sent("m2", "hi", 1h, ["1"])],
    [receipt("1", 1h), receipt("7", 1h), receipt("8", 1h), receipt("1", 1h), receipt("9", 1h)],
  )
  expect write(report, lists_messages: false).ends_with("""
    Receipts that fit no part: 3
    Receipts that fit several parts, and weren't used: 2

    """)
}

test "a quiet day says so" {
  text = write(Audit {}, lists_messages: false)
  expect text.contains("\nOvercharges: none\n\nCharacters that cost extra: none\n\nReceipts")
}

test "nothing that a customer writes can control the terminal" {
  message = sent("m\u{1b}", "a".repeat(100) + "\u{1b}", 1h, ["1", "2", "3"], customer: "\u{1b}[2J")
  text = write(audit_day([message], []), lists_messages: true)
  expect text.contains("U+001B") and not text.contains("\u{1b}")
}
