# Notes

## Open questions about the spec
- Should the three minutes for a rate limit also cut short a call's other failures? They don't now,
  since those are to be treated as usual. So a call that gets 429s with no `Retry-After`, and also hangs
  or is asked for a long wait, can take longer. It never gets more than 20 tries.

## Rules that must always hold
1. A message counts as delivered only when every part does.
2. A late interim receipt never undoes a final one. The order of receipts makes no difference.
3. No receipt serves two parts, and none is given to a part by a guess.
4. A character that takes two units is never divided between parts.
5. A text is never said to need more parts than it does, so no overcharge is hidden.
6. No shilling is blamed twice: the overcharge and the cost of wording never exceed the bill.
7. No report is printed unless every list was read to a page that says it's the last.
8. A word that we don't know never makes a part delivered or failed, and never changes what a final
   receipt settled.
9. A message is billed once, and no report rests on two listings that contradict each other.
10. Every saving is real: with exactly the named characters replaced, the text needs exactly the
    stated parts, which are fewer than both its needed and its billed parts.
11. No shilling is promised twice. A customer's rows add up to their messages' savings, and a message's
    saving and overcharge together never exceed its bill.
12. A customer's report shows no name, message, character or amount of any other customer's.
13. A customer's report says of each message just what the whole report says. Other customers' parts
    are still rivals for a receipt, so that rule 3 holds.
14. One try's failure never undoes a delivery that could be about another, unfailed try of that part.
15. The text report names every reported message that has a part which was never sent.

## Other rules that a user would notice
- A message belongs to the day on which the gateway accepted it, however late its parts went out. An
  unused receipt belongs to the day of its `submitted_at`, and counts as often as it's listed.
- The parts that have to arrive are those that the gateway made or those that the tables call for,
  whichever are more. A part that was never submitted is unresolved, not failed.
- A part that was submitted again is delivered if any try was, and failed only if every try failed.
  Tries that no receipt can tell apart never count as failed, since one failure may be listed twice.
- If one try is given both a delivery receipt and a failure, neither is believed. A failure that could
  be about another try doesn't undo a delivery.
- A message's `text` is what was sent. If it was sent in fewer parts than the tables call for, it's
  never whole.
- A failed message is billed like any other. Billing too few parts offsets no overcharge.
- An empty text takes one part.
- A character is blamed only if its message was billed more for its wording. In a Unicode text,
  extension characters are blamed only if they'd still cost a part with the others replaced. Then all
  of them are, even if replacing one would save the part.
- The report never shows a message's text, as sent or reworded, apart from its costly characters and
  those that it says to replace.
- An entry of the replacements file is bad if it has any member besides `from` and `to`, or has one
  twice. The error is about the first bad entry, and gives its number, counting from 1.
- Advice names every character that its wording replaces, even one that could stay at no cost.
- A message can be in both tables of advice. If its Wording exceeds its saving, but the file lists
  every character that it's blamed for, what's left is in neither.
- With `--customer`, another customer's bad record, contradiction or unwritable time still stops the
  run. The error is for the operator, and may give that message's `id`.
- A NAME that starts with a dash is joined to the option, as in `--customer=-x`, so that a forgotten
  one is noticed. A NAME that isn't UTF-8 is nobody's. If the option is given twice, the last counts.
- Every two listings of a message are compared, even if a third is fuller than both, or the gateway was
  asked about the same time again. An entry that's in `parts` twice is two entries. The same entries in
  another order, with none added, are a difference, and stop the run.
- A receipt with a word that we don't know is matched like any other. If it's unused, it's counted as
  that too, and the JSON lists it as `interim`.
- A record is bad if it has a `status` that's missing or isn't a string, a part number above
  `part_count`, a `part_count` above 255, more than 65,535 billed parts, or a price that's negative,
  above KES 1,000 or has more than four decimal places. A page of more than 16 MiB stops the run too.
- The servers are asked about an hour and up to twice the tolerance on each side of the chosen days,
  and of a distant part. If that leaves the years 0 to 9999, nothing more is asked. For a part, the run
  stops and names its message. For the days, it's a bad option, and the run ends with 2.
- A list has no limit on its pages, so one that keeps giving items and new cursors is read for ever.
- A call is tried up to four times, for 30 s each. It gets fewer if the server asks for a wait of
  minutes, or has been failing most calls for a while. A page that's cut off and gave no length isn't
  asked for again.
- A 429 with no `Retry-After` isn't one of those four tries. The call is made again after 1, 2, 4 and 8 s,
  and then every 10 s, until a try is refused that began 100 s or more after the first that was. A
  `Retry-After` that can't be read still counts as one. A 429 whose gzip is damaged stops the run.
