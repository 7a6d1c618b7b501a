# Reviews

## 2027-01-09, of 364c325
**No bug found.**

### What was tried
All of it ran against the built program, with stand-in servers over HTTP.
- 1,200 drawn days, against a model in Python. They had reused identifiers, parts sent again, times a
  microsecond either side of midnight and of the tolerance, distant parts, and two-unit characters at
  a part's edge. Outcomes, money, blame, advice, unused receipts and strange words all agreed. So did
  one customer's JSON with their share of the whole, and the text's "(all)" rows with the JSON.
- Odd names, days and tolerances. Control characters in names, ids and status words. Files that were
  cut short, empty, linked or piped in. Forty odd or bad records and pages, and odd cursors.
- Servers that hang, drip, reset, redirect, cut a page short or ask for a wait, and a full disk. Each
  gave the whole report, or none and the documented exit code.
- 200,000 messages, with a customer each, with one identifier for all, and with parts spread over
  3,000 stretches of time. A text of four million characters. Each run took under 5 s.

### For the owner to decide
None of these counts as a bug. All but the last follow from what README.md or NOTES.md says.
1. **A customer can be told "whole" despite a word like `FAILED`.** One part has `DELIVRD` and `FAILED`.
   It's whole, where `DELIVRD` and `UNDELIV` would leave it unresolved. Only the whole report warns of
   the word, so read that before sending a customer theirs.
2. **A misspelled NAME looks like a quiet day.** `--customer Duka`, for duka, gives no messages and
   0.0000 billed, with exit 0 and no name in the report.
3. **A clock that's off by more than the tolerance can confirm the wrong message.** Two parts have one
   identifier, at 09:57 and 10:00, and the carrier dates the first one's `DELIVRD` 10:00. The second
   is reported whole. With no rival, the message is unresolved, and a customer's report has no hint why.
4. **One customer's bad record stops everybody's report, and the error names it.** With shule's message
   priced at 1500, `--customer duka` ends with 1 and "record shule-fees-77: …" on standard error.
5. **A message that was cut into too few parts stays unresolved for good.** 100 letters and ’, sent in
   one part, is unresolved whether that part was delivered or failed, since the tables call for two.
6. **A failed second try can undo a delivery.** Two tries have one identifier, at 10:00:00 and 10:01:59.
   `DELIVRD` is dated 10:00:00, and `UNDELIV` 10:02:01. Both go to the second try, and the message is
   unresolved, though it's plain that the first try arrived.
7. **A server that fails every other call ends a long run.** With a 503 on every second call, a list of
   60 pages stopped with 1 after 30 s, though each retry had worked. NOTES.md says that this takes
   "most calls". With a 503 on every third call, 120 pages were read to the end.
8. **Half of an emoji is read as U+FFFD, with no warning.** A text with a lone `\ud83d` is blamed for
   U+FFFD. The customers `"duka\ud83d"` and `"duka\ud83c"` become one, and `--customer` with "duka" and
   U+FFFD reports both. That takes two broken names that differ nowhere else. Should such a name be a
   bad record?

## 2027-01-09, of 7ad4edc
**No bug found.** This review looked where the one above didn't, and its eight cases still stand.

### What was tried
All of it ran against the built program, with stand-in servers on the loopback address.
- Addresses with a path or a query, odd tokens, and HTTPS with a good, an untrusted and a misnamed
  certificate. Each server got only its own token.
- Pages in gzip (whole, damaged and 300 MB unpacked), in one-byte chunks and in other encodings. Repeated
  members, very deep extra ones, and 34 spellings of prices and times. Each was read rightly or refused.
- Kept-alive connections, and rate limits with a `Retry-After` of 1 to 120 s, over 600 pages.
- Every code point in a text. Exactly those outside the tables were blamed, and no control character
  reached the text report. tables/gsm.json has the same 137 characters and widths as Perl's GSM 03.38.
- Records that change between two readings, other time zones, signals in mid-run, closed and
  non-blocking output, a reader that waits 130 s, and a report of 2.7 GB.
- A million messages and five million receipts, also with advice and `--json` or `--messages`. Each run
  took under 13 s of processor time and about 1.4 GB, which bears out README.md.

### For the owner to decide
None of these counts as a bug. The numbers go on from the review above.

9. **A receipt that the carrier stops listing is forgotten, with no warning.** A distant part makes the
   day be read twice. A part had `DELIVRD` and `UNDELIV` at the first reading and only `DELIVRD` at the
   second, and its message was reported whole. With `DELIVRD` and then only `ENROUTE`, it was unresolved.
   This takes a carrier that drops receipts, against README.md. Should it stop the run, as a message's
   contradiction does?
10. **Plain `http://` works only on the same machine.** With `GATEWAY_URL=http://gateway.invalid`, the
    run ends with 2 before any call, and says to "pass the address through web.any_plaintext_address",
    which an operator can't do. That protects the token, but README.md doesn't say that HTTPS is needed.
11. **A part that's billed but never handed to the carrier is no overcharge.** 400 letters, billed as
    three parts at 0.80, with `"parts": []`, shows 2.4000 billed and "Overcharges: none". It's
    unresolved, and the text report shows it just as it would a message that's waiting for receipts.
12. **A change to another day's message can stop the run.** The day has a distant part, so it's read
    twice. A message accepted at 00:30 the next day is sent in between, and its `billed_parts` goes from
    0 to 2. The run ends with 1, though that message isn't in the report. So does `"parts": null`, or a
    null `carrier_id`. Does the gateway write any of these for a message that's queued or refused?
13. **One long text in another script widens every row of "Characters that have no replacement".** With
    10,000 rows, adding one message of 600 different Chinese characters took the report from 1 MB to
    67 MB. With 400,000 rows, which is contrived, it took 2.7 GB, and 5.4 GB of memory.
14. **"Wording left" isn't what a new replacement would save.** 158 letters, … and [, billed as three
    parts at 0.80, has 0.8000 left under [ with the ready file. Adding a replacement for [ removes that
    row and saves nothing more, since the three dots still make the text too long for one part.
15. **Rows for different customers can look the same.** "duka", "duka " and "duka" with U+200E get three
    rows that all read `duka`, and `--customer duka` means only the first. A customer named "(all)" gets
    a row that looks like the total.
16. **A rate limit with no `Retry-After` ends the run.** A server that answered 429 for 30 s was given
    up on within 8 s, with exit 1. With that header, the same run finished.
