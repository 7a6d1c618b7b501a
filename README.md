# Did the Whole Text Arrive

A command for a Kenyan SMS gateway. It reads a day's messages from the gateway and the delivery
receipts from the carrier, works out each message's parts from the character tables, and reports for
each customer what arrived, what was overcharged and which characters cost extra.

Build it, and try it against stand-ins for the two servers:

    stet build
    python3 demo/servers.py tmp/main 2027-01-08 --tables tables/gsm.json

    Deliveries and charges (KES)
    Customer       Messages  Whole  Partial  Failed  Unresolved  Billed  Overcharge  Wording
    Baraka School         2      1        1       0           0  4.0000      0.0000   2.4000
    Umoja Sacco           2      1        0       0           1  2.4000      0.8000   0.0000
    (all)                 4      2        1       0           1  6.4000      0.8000   2.4000

    Overcharges
    Customer     Message  Parts billed  Parts needed  Overcharge
    Umoja Sacco  m3                  2             1      0.8000

    Characters that cost extra
    Customer       Character  Messages  Wording
    Baraka School  U+2019 ’          1   1.6000
    Baraka School  U+0169 ũ          1   0.8000

    Receipts that fit no part: 1
    Receipts that fit several parts or tries, and weren't used: 0

For real use, set `GATEWAY_URL`, `GATEWAY_TOKEN`, `CARRIER_URL` and `CARRIER_TOKEN`, and run the
program by itself. Days are in Kenyan time.

| Option | |
|-|-|
| `--tables FILE` | The character tables. tables/gsm.json has GSM's default alphabet and part sizes. |
| `--replacements FILE` | Say what to reword, and what it would save. See below. |
| `--customer NAME` | Report on this customer's messages alone. See below. |
| `--through DAY` | Go on to the end of this day. |
| `--tolerance TIME` | How far the servers' times for one submission may differ. It's `2m` by default. |
| `--messages` | List every message too. |
| `--json` | Print everything as JSON, with the state of each part and the unused receipts. |

It exits with 0 after a report, 1 if a server can't be read, 2 for a bad option, setting, tables
file or replacements file, and 3 if the output was lost.

## Reading the report
- A message is **whole** if every part was delivered, **failed** if every part failed, **partial**
  if one was delivered and another failed, and otherwise **unresolved**.
- A receipt goes to the part with its identifier that was submitted within the tolerance of the time
  that it gives. If there are several such parts, it goes to none. If it fits several tries of one
  part, it's used only if it says "delivered". It then goes to the last of them that has no failure of
  its own, which is one that fits that try alone. If they all have one, it goes to the last.
- **Overcharge** is the price of the parts that were billed but not needed.
- **Messages with parts that were never sent** is a table of the text report that follows Overcharges,
  and is only there if it has rows. These parts were never handed to the carrier, so ask the gateway
  about them. **Parts expected** have to arrive, and **Parts sent** have had a try, however many. A
  message has a row if fewer were sent than expected. That changes no outcome or amount, since the
  gateway may still send the rest.
- **Wording** is the price of the parts that were billed and needed, but that a text of as many basic
  characters wouldn't need. A message with two costly characters is listed in full under both.
- **Status words that weren't understood** is a table that's only there if there are any. Such a word
  settles nothing, so it might hide a failure: ask the carrier what it means. A receipt with one is
  counted as often as it's listed, if it's dated in the chosen days or fits a part of their messages.
  The whole report's JSON always has `unknown_statuses`, a list of `{"status": WORD, "receipts": N}`.
  Both are in order of the word's code points.

## One customer's report
`--customer` gives a report that can be sent to that customer as it is. It works with all the other
options.

    python3 demo/servers.py tmp/main 2027-01-08 --tables tables/gsm.json --customer "Umoja Sacco"

    Deliveries and charges (KES)
    Customer     Messages  Whole  Partial  Failed  Unresolved  Billed  Overcharge  Wording
    Umoja Sacco         2      1        0       0           1  2.4000      0.8000   0.0000
    (all)               2      1        0       0           1  2.4000      0.8000   0.0000

    Overcharges
    Customer     Message  Parts billed  Parts needed  Overcharge
    Umoja Sacco  m3                  2             1      0.8000

    Characters that cost extra: none

- NAME must equal a message's `customer`, code point for code point. A name with no messages in the
  chosen days gets the tables of a quiet day, and exit 0, so a misspelled one does too. An empty name is
  refused with exit 2.
- Half an emoji, such as a lone `\ud83d`, is read as U+FFFD, and doesn't stop a run. So the whole report
  may join names that differ only there in one row. A NAME that contains U+FFFD is refused with exit 2,
  since it could show several customers' messages.
- Every row and total covers only that customer, and each message has the outcome that it has in the
  whole report. Everybody's messages are still read, since any of them may be a rival for a receipt.
- What's between us and the carrier is left out. The text has no table of status words and no closing
  lines about receipts. The JSON has only `totals`, `customers` and `messages`.

## What to reword
A costly character's Wording isn't what replacing it would save, since its messages may have others
too. To find that out, give a file of replacements. tables/gsm-replacements.json is a ready one for
GSM. It straightens ‘ ’ “ ”, makes – and — a hyphen, … three dots and U+00A0 a space, deletes U+200B,
and makes ĩ ũ Ĩ Ũ plain letters.

    python3 demo/servers.py tmp/main 2027-01-08 --tables tables/gsm.json \
      --replacements tables/gsm-replacements.json

The report then has two more tables:

    What rewording would save
    Customer       Replace together  Messages  Saving
    Baraka School  U+2019 ’                 1  1.6000
    Baraka School  U+0169 ũ                 1  0.8000
    (all)                                   2  2.4000

    Characters that have no replacement: none

The file is a JSON list, perhaps empty, of `{"from": "…", "to": "..."}`. Each `from` is one code point
that isn't basic, and is listed once. Each `to` is up to 20 basic characters, and an empty one deletes.

Three wordings of each message are compared, whatever its outcome: the text as it was sent, with every
listed character that's in neither table replaced, and with every listed character replaced. **Only
these three are tried, so some other might save more.** An empty rewording is left out. The advice is
the one with the fewest parts, and the earliest on a tie.

- **Saving** is the price of each part by which that falls below the lesser of the billed and the needed
  parts. With no saving there's no advice. Deleting can save more than the Wording. A message counts in
  one row, for exactly the characters that are replaced in it.
- **Wording left** is a message's Wording less its saving, if that's above zero and the message is blamed
  for characters that the file lacks. It counts in the row for exactly those. If they're more than five,
  the text report shows the first five, and then "and N more". The JSON names them all.
- A customer's largest amount comes first, and ties go by the lists of code points.
- In the JSON, each customer gains those rows as `savings` and `unreplaced`, in the form
  `{"characters": ["’"], "messages": 2, "amount": 2.4000}`. Each message gains `rewording`, which is null
  or `{"characters": ["’"], "parts": 1, "saving": 0.8000}`. Neither report shows a reworded text.

## The servers
Both take a bearer token and `?from=TIME&to=TIME`, in RFC 3339, where `to` is excluded. Both answer
with `{"items": [...], "next": "CURSOR"}`, and are asked again with `&cursor=CURSOR` until `next` is
null. demo/day.json shows the items. They're asked about the chosen days, and separately about the
hours around any part that was submitted far from those. If RFC 3339 can't write those hours, as at the
end of 9999, the run stops and names the message.

A page with no `next` stops the run. So does a cursor that comes round again, and the hundredth empty
page in a row unless it ends the list. The servers give no totals, so a list that ends properly is
trusted to be complete.

A call that's answered with 429 and no `Retry-After` is tried again for at least 90 s, however many
earlier calls had to wait. If it gets no other answer, the run ends with 1 and no report, within three
minutes and 20 tries.

One bad record stops the run, even if it's beside the chosen days. The error gives the record's `id`,
if that's a string, and the field that's wrong.

- The gateway's `GET /messages` lists each message that was accepted in that time, or had a part
  submitted in it. `part_count` is how many parts the gateway cut it into, and `parts` has an entry
  for each time that one was handed to the carrier. Two listings of a message, on any pages of any
  lists, count once if they're equal, or differ only in that one's `parts` has every entry of the
  other's and more. The fuller is used. Any other difference stops the run.
- The carrier's `GET /receipts` lists every receipt so far whose `submitted_at` is in that time. That
  is when the carrier took the part, as in SMPP's "submit date". `DELIVRD` means delivered. `UNDELIV`,
  `EXPIRED`, `REJECTD` and `DELETED` mean failed. `ENROUTE`, `ACCEPTD` and `UNKNOWN` settle nothing,
  and nor does any string but these eight, spelled exactly.

## Limits
- A server on another machine needs HTTPS. A plain `http://` address works only on the same machine.
- A clock that's off by more than the tolerance can confirm the wrong message, since a receipt may then
  fit another part that has the same identifier.
- A receipt that the carrier stops listing during a run is forgotten. If a day is read twice, only the
  second reading of its receipts counts.
- Names that differ only by a trailing space or an invisible character can look alike in the text
  report, and a customer named "(all)" looks like the total. The JSON tells them apart.
- Half an emoji is read as U+FFFD in the ids of messages and parts too, so two ids that differ only
  there count as one.
- Wording left isn't a promise of what a new replacement would save. The text may still be too long
  once its other characters are replaced.

## What's proved, and what's tested
The proofs start from the servers' records and the two files, once their JSON is decoded, and end at the
report's figures. Decoding and printing are only tested. That includes the JSON's spelling and all of
the text report: which rows it has, and which number goes in which column.

Proved of parts and money:
- A text goes in GSM exactly when the tables list all its characters. There an extension character
  takes two units, and in Unicode one beyond U+FFFF does, as most emoji are.
- The parts that a message is said to need are the fewest that hold its text, cut between characters.
- A message's bill, overcharge and wording are as defined above, from its own text, price and billed
  parts. The overcharge and wording are never negative, and together never exceed the bill.
- Characters are blamed exactly when the wording cost something. They're in the text, and none is basic.
  Putting one basic character in place of each would save every part that the wording added. A longer
  replacement, such as three dots for …, may save less.
- It isn't proved that each blamed character had to be. A text's extension characters are blamed all
  together, and only if they'd still cost a part with the others replaced. That rule is only tested.

Proved of the advice:
- Every saving is real. With exactly the named characters replaced, the text isn't empty and needs
  exactly the stated parts, which are fewer than both its needed and its billed parts.
- A message's advice is the best of the three wordings, as defined above, with its characters in order
  of code point. It has none only if none of them saves anything, or none was asked for.
- A message's saving and overcharge together never exceed its bill.
- Each message with advice counts in one of its customer's rows of savings, and those add up to the
  savings of the customer's messages. The rows of wording left count and add up as defined above too.
- An entry's `from` and `to` are accepted exactly if they keep the rules above, and are then kept as
  they were given.

Proved of deliveries, where a message's parts are those that the gateway made or those that the tables
call for, whichever are more:
- Each message that was read, and was accepted in the chosen days, is reported once, and no other is.
- Each receipt goes to a part, or to none, by the rule above.
- A try at sending a part is delivered exactly when one of its receipts says so and none says that it
  failed, and the other way round for failed. So neither order nor a late interim receipt matters.
- A part is delivered if any try was, and failed if it was tried and every try failed.
- A message is whole, partial, failed or unresolved as defined above, by its own parts. It's never
  whole without a delivery receipt for each part. So one that was sent in too few parts is never whole,
  even if all of those arrived.
- The parts that are counted as sent fall short of those expected exactly when one has no try. That
  the text report then names the message, with the right count, is only tested.
- The parts that are counted as arrived never outnumber the delivery receipts that were read.
- A message is always whole if each part has a delivery receipt that fits no other part, and fits a try
  with no failure of its own. So another try's failure never undoes that delivery.
- The unused receipts are exactly those of the chosen days that go to no part.
- The words that weren't understood are counted and ordered as defined above.

Proved of the totals:
- Each customer who has a message has one row, whose columns count and add up their own messages and
  nobody else's. So do the figures for each costly character. The overall totals cover every message.

Proved of one customer's report:
- It's written from all of that customer's messages, in order, each with the outcome and amounts that it
  has in the whole report.
- It's written from no other customer's message, no unused receipt and no status word. This doesn't
  cover errors, which go to standard error and may give the `id` of another customer's message.
- It has no message whose customer's name was read with U+FFFD. That the other names are kept apart as
  they're decoded is only tested.
- Without `--customer`, nothing is left out.

Proved of a run:
- The carrier is asked for the days and for every part of their messages, with the tolerance on each
  side. The gateway is asked for twice the tolerance, to find any other part that a receipt could fit.
- The receipts are read before the gateway is last asked, so that a part sent during the run can be
  seen if its receipt was.
- No request is made for a time outside RFC 3339's years, 0 to 9999.
- Each message that the gateway listed is kept once, as its fullest listing. No report is printed if
  any two listings contradict each other, and a listing is refused only if it contradicts another.
- Every receipt that the carrier listed, when it was last asked, is kept with its own identifier, time
  and meaning. One with a word that we don't know is interim, so it settles nothing and undoes nothing.
- A report is printed only after every list was read to a page whose `next` is null, with no page
  that failed. It's written from the audit of those lists, with the chosen days and tolerance.
- Waiting out a rate limit makes up no page. It passes on the server's last answer as it came, except
  that a 429 may be marked as final.

Only tested:
- That a run succeeds when the servers answer well, and its exit code and error when they don't.
- That the days between the chosen ones and a distant part aren't read.
- Putting times and cursors in a request, joining the pages, the limit on empty pages, retries,
  and waiting out a rate limit.
- That a receipt which is listed twice counts twice among the unused receipts and the status words.
- The order of the costly characters and of the rows of advice, and the "(all)" rows of advice.
- Reading NAME from the command line, and refusing one that's empty or contains U+FFFD.
- Taking the replacements file apart into its entries, and the errors for a bad one.
- Looking up which table a replacement's characters are in. The proofs of the advice trust that.
- That tables/gsm.json is GSM's alphabet, and what tables/gsm-replacements.json lists.

Checked at run time: the options, the two files and each record, as they're read. Arithmetic that
overflowed would stop the run, and not give a wrong total. Nothing checks that a server lists all that
it was asked for.

Everything is held in memory. A day of a million messages and five million receipts took under 30 s of
processor time and 1.4 GB. If one of its messages has a distant part, the day is read twice, and that
takes about a third more memory. Advice adds about a sixth to the time, and little memory.
