# Notes

## Rules that must always hold
1. A message counts as delivered only when every part does.
2. An interim receipt, or one with a word that we don't know, never makes a part delivered or failed,
   and never undoes a final one. The order of receipts makes no difference.
3. No receipt serves two parts, and none is given to a part by a guess.
4. One try's failure never undoes a delivery that could be about another, unfailed try of that part.
5. A text is said to need the fewest parts that hold it, so no overcharge is hidden. A character that
   takes two units is never divided between parts.
6. No shilling is counted twice. A message is billed once, and its overcharge never exceeds its bill,
   even with its cost of wording or with its saving added. A customer's rows of savings add up to their
   messages' savings.
7. Every saving is real: with exactly the named characters replaced, the text needs exactly the stated
   parts, which are fewer than both its needed and its billed parts.
8. No report is printed unless every list was read to a page that says it's the last, and no two
   listings contradict each other.
9. A customer's report shows no name, message, character or amount of any other customer's, and says
   of each of their own messages just what the whole report says.
10. The text report names every reported message that has a part which was never sent.

## Other rules that a user would notice

### The report
- A message belongs to the day on which the gateway accepted it, however late its parts went out. An
  unused receipt belongs to the day of its `submitted_at`.
- A message's `text` is taken to be what was sent. The report never shows it, apart from its costly
  characters and those that it says to replace.
- An empty text takes one part.
- A failed message is billed like any other. Billing too few parts offsets no overcharge.
- A receipt with a word that we don't know is matched like any other. If it's unused, it's counted as
  that too, and the JSON lists it as `interim`.
- Advice names every character that its wording replaces, even one that could stay at no cost.
- A message can be in both tables of advice. If its Wording exceeds its saving, but the file lists
  every character that it's blamed for, what's left is in neither.

### Options and files
- An entry of the replacements file is bad if it has any member besides `from` and `to`, or has one
  twice. The error is about the first bad entry, and gives its number, counting from 1.
- A NAME that starts with a dash is joined to the option, as in `--customer=-x`, so that a forgotten
  one is noticed. A NAME that isn't UTF-8 is nobody's. If the option is given twice, the last counts.

### The servers
- The servers are asked about an hour and up to twice the tolerance on each side of the chosen days,
  and of a distant part. If that takes the days outside the years 0 to 9999, it's a bad option, and the
  run ends with 2 before any call.
- Every two listings of a message are compared, even if a third is fuller than both, or the gateway was
  asked about the same time again. An entry that's in `parts` twice is two entries. The same entries in
  another order, with none added, are a difference, and stop the run.
- A record is bad if it has a `status` that's missing or isn't a string, a part number above
  `part_count`, a `part_count` above 255, more than 65,535 billed parts, or a price that's negative,
  above KES 1,000 or has more than four decimal places. A page of more than 16 MiB stops the run too.
- Another customer's bad record, contradiction or unwritable time stops a run with `--customer` too.
- A list has no limit on its pages, so one that keeps giving items and new cursors is read for ever.
- A call is tried up to four times, for 30 s each. It gets fewer if the server asks for a wait of
  minutes, or has kept failing for a while: a 503 on every other call is enough to end a long run. A
  page that's cut off and gave no length isn't asked for again.
- A 429 with no `Retry-After` isn't one of those four tries. The call is made again after 1, 2, 4 and 8 s,
  and then every 10 s, until a try is refused that began 100 s or more after the first that was. A
  `Retry-After` that can't be read still counts as one. A 429 whose gzip is damaged stops the run.
- The three minutes for a rate limit don't cut short a call's other failures. A call that gets these
  429s, and also hangs or is asked for a long wait, can take longer. It never gets more than 20 tries.
