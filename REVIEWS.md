# Reviews

## 2027-01-09, of 364c325
**No bug found.**

### What was tried
All of it ran against the built program, with stand-in servers over HTTP.
- 1,200 drawn days, against a model in Python. They had reused identifiers, parts sent again, times a
  microsecond either side of midnight and of the tolerance, distant parts, and two-unit characters at
  a part's edge. Outcomes, money, blame, advice, unused receipts and strange words all agreed. So did
  one customer's JSON with their share of the whole, and the text's "(all)" rows with the JSON.
- Odd names, days and tolerances. Control characters in names, ids and status words. Files that were
  cut short, empty, linked or piped in. Forty odd or bad records and pages, and odd cursors.
- Servers that hang, drip, reset, redirect, cut a page short or ask for a wait, and a full disk. Each
  gave the whole report, or none and the documented exit code.
- 200,000 messages, with a customer each, with one identifier for all, and with parts spread over
  3,000 stretches of time. A text of four million characters. Each run took under 5 s.

### For the owner to decide
None of these counts as a bug. All but the last follow from what README.md or NOTES.md says.
1. **A customer can be told "whole" despite a word like `FAILED`.** One part has `DELIVRD` and `FAILED`.
   It's whole, where `DELIVRD` and `UNDELIV` would leave it unresolved. Only the whole report warns of
   the word, so read that before sending a customer theirs.
2. **A misspelled NAME looks like a quiet day.** `--customer Duka`, for duka, gives no messages and
   0.0000 billed, with exit 0 and no name in the report.
3. **A clock that's off by more than the tolerance can confirm the wrong message.** Two parts have one
   identifier, at 09:57 and 10:00, and the carrier dates the first one's `DELIVRD` 10:00. The second
   is reported whole. With no rival, the message is unresolved, and a customer's report has no hint why.
4. **One customer's bad record stops everybody's report, and the error names it.** With shule's message
   priced at 1500, `--customer duka` ends with 1 and "record shule-fees-77: …" on standard error.
5. **A message that was cut into too few parts stays unresolved for good.** 100 letters and ’, sent in
   one part, is unresolved whether that part was delivered or failed, since the tables call for two.
6. **A failed second try can undo a delivery.** Two tries have one identifier, at 10:00:00 and 10:01:59.
   `DELIVRD` is dated 10:00:00, and `UNDELIV` 10:02:01. Both go to the second try, and the message is
   unresolved, though it's plain that the first try arrived.
7. **A server that fails every other call ends a long run.** With a 503 on every second call, a list of
   60 pages stopped with 1 after 30 s, though each retry had worked. NOTES.md says that this takes
   "most calls". With a 503 on every third call, 120 pages were read to the end.
8. **Half of an emoji is read as U+FFFD, with no warning.** A text with a lone `\ud83d` is blamed for
   U+FFFD. The customers `"duka\ud83d"` and `"duka\ud83c"` become one, and `--customer` with "duka" and
   U+FFFD reports both. That takes two broken names that differ nowhere else. Should such a name be a
   bad record?
