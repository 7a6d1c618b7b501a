# Did the Whole Text Arrive

A long text message travels in parts, and each part is billed and delivered by itself. One unusual
character, such as a curly quote, can make every part hold less than half as much.

This command tells a Kenyan SMS gateway what became of a day's messages. It reads the messages from the
gateway's server, and the delivery receipts from the carrier's. For each customer, it reports which
messages arrived whole, which were billed for too many parts, and which characters cost extra.

## Running it
To try it, build it and run it against stand-ins for the two servers:

    stet build
    python3 demo/servers.py tmp/main 2027-01-08 --tables tables/gsm.json

    Deliveries and charges (KES)
    Customer       Messages  Whole  Partial  Failed  Unresolved  Billed  Overcharge  Wording
    Baraka School         2      1        1       0           0  4.0000      0.0000   2.4000
    Umoja Sacco           2      1        0       0           1  2.4000      0.8000   0.0000
    (all)                 4      2        1       0           1  6.4000      0.8000   2.4000

    Overcharges
    Customer     Message  Parts billed  Parts needed  Overcharge
    Umoja Sacco  m3                  2             1      0.8000

    Characters that cost extra
    Customer       Character  Messages  Wording
    Baraka School  U+2019 ’          1   1.6000
    Baraka School  U+0169 ũ          1   0.8000

    Receipts that fit no part: 1
    Receipts that fit several parts or tries, and weren't used: 0

To use real servers, give their addresses and tokens in four environment variables. Days are in Kenyan
time.

    GATEWAY_URL=https://gateway.example GATEWAY_TOKEN=your-gateway-token \
    CARRIER_URL=https://carrier.example CARRIER_TOKEN=your-carrier-token \
      tmp/main 2027-01-08 --tables tables/gsm.json

| Option | What it does |
|-|-|
| `--tables FILE` | Read the character tables from this file. tables/gsm.json has GSM's default alphabet and part sizes. |
| `--replacements FILE` | Say what to reword, and what it would save. See below. |
| `--customer NAME` | Report on this customer's messages alone. See below. |
| `--through DAY` | Go on to the end of this day. |
| `--tolerance TIME` | Let the two servers' times for one try differ by this much. It's `2m` by default. |
| `--messages` | List every message too. |
| `--json` | Print everything as JSON, with the state of each part and the unused receipts. |

It exits with 0 after a report, 1 if a server can't be read, 2 for a bad option, setting, tables
file or replacements file, and 3 if the output was lost.

## Reading the report
- The parts that have to arrive are those that the gateway made or those that the tables call for,
  whichever are more. So a message that was sent in too few parts is never whole.
- A message is **whole** if every part was delivered, **failed** if every part failed, **partial**
  if one was delivered and another failed, and otherwise **unresolved**.
- Each time that a part is handed to the carrier is a **try**. A part is delivered if any try was, and
  failed if it was tried and every try failed. If one try is given both a delivery receipt and a
  failure, neither is believed.
- A receipt goes to the part with its identifier that was submitted within the tolerance of the time
  that it gives. If there are several such parts, it goes to none. If it fits several tries of one
  part, it's used only if it says "delivered". It then goes to the last of them that has no failure of
  its own, which is one that fits that try alone. If they all have one, it goes to the last. The
  report's closing lines count the receipts that weren't used, as often as each was listed.
- **Overcharge** is the price of the parts that were billed but not needed.
- **Messages with parts that were never sent** is a table of the text report that follows Overcharges,
  and is only there if it has rows. These parts were never handed to the carrier, so ask the gateway
  about them. **Parts expected** have to arrive, and **Parts sent** have had a try, however many. A
  message has a row if fewer were sent than expected. That changes no outcome or amount, since the
  gateway may still send the rest.
- **Wording** is the price of the parts that were billed and needed, but that a text of as many basic
  characters wouldn't need.
- **Characters that cost extra** are those that are blamed for a message's Wording. They're the ones
  that the tables lack, and its extension characters if those would still cost a part with the others
  replaced. Then all of those are blamed, even if replacing one would save the part. A message with two
  costly characters is listed in full under both.
- **Status words that weren't understood** is a table that's only there if there are any. Such a word
  settles nothing, so it might hide a failure: ask the carrier what it means. A receipt with one is
  counted as often as it's listed, if it's dated in the chosen days or fits a part of their messages.
  The whole report's JSON always has `unknown_statuses`, a list of `{"status": WORD, "receipts": N}`.
  Both are in order of the word's code points.

## One customer's report
`--customer` gives a report that can be sent to that customer as it is. It works with all the other
options.

    python3 demo/servers.py tmp/main 2027-01-08 --tables tables/gsm.json --customer "Umoja Sacco"

    Deliveries and charges (KES)
    Customer     Messages  Whole  Partial  Failed  Unresolved  Billed  Overcharge  Wording
    Umoja Sacco         2      1        0       0           1  2.4000      0.8000   0.0000
    (all)               2      1        0       0           1  2.4000      0.8000   0.0000

    Overcharges
    Customer     Message  Parts billed  Parts needed  Overcharge
    Umoja Sacco  m3                  2             1      0.8000

    Characters that cost extra: none

- NAME must equal a message's `customer`, code point for code point. A name with no messages in the
  chosen days gets the tables of a quiet day, and exit 0, so a misspelled one does too. An empty name is
  refused with exit 2.
- Half an emoji, such as a lone `\ud83d`, is read as U+FFFD, and doesn't stop a run. So the whole report
  may join names that differ only there in one row. A NAME that contains U+FFFD is refused with exit 2,
  since it could show several customers' messages.
- Every row and total covers only that customer, and each message has the outcome that it has in the
  whole report. Everybody's messages are still read, since any of them may be a rival for a receipt.
- What's between us and the carrier is left out. The text has no table of status words and no closing
  lines about receipts. The JSON has only `totals`, `customers` and `messages`.
- Errors go to standard error, and are for the operator. One may give the `id` of another customer's
  message.

## What to reword
A costly character's Wording isn't what replacing it would save, since its messages may have others
too. To find that out, give a file of replacements. tables/gsm-replacements.json is a ready one for
GSM. It straightens ‘ ’ “ ”, makes – and — a hyphen, … three dots and U+00A0 a space, deletes U+200B,
and makes ĩ ũ Ĩ Ũ plain letters.

    python3 demo/servers.py tmp/main 2027-01-08 --tables tables/gsm.json \
      --replacements tables/gsm-replacements.json

The report then has two more tables:

    What rewording would save
    Customer       Replace together  Messages  Saving
    Baraka School  U+2019 ’                 1  1.6000
    Baraka School  U+0169 ũ                 1  0.8000
    (all)                                   2  2.4000

    Characters that have no replacement: none

The file is a JSON list, perhaps empty, of `{"from": "…", "to": "..."}`. Each `from` is one code point
that isn't basic, and is listed once. Each `to` is up to 20 basic characters, and an empty one deletes.

Three wordings of each message are compared, whatever its outcome: the text as it was sent, with every
listed character that's in neither table replaced, and with every listed character replaced. **Only
these three are tried, so some other might save more.** An empty rewording is left out. The advice is
the one with the fewest parts, and the earliest on a tie.

- **Saving** is the price of each part by which that falls below the lesser of the billed and the needed
  parts. With no saving there's no advice. Deleting can save more than the Wording. A message counts in
  one row, for exactly the characters that are replaced in it.
- **Wording left** is a message's Wording less its saving, if that's above zero and the message is blamed
  for characters that the file lacks. It counts in the row for exactly those. If they're more than five,
  the text report shows the first five, and then "and N more". The JSON names them all.
- A customer's largest amount comes first, and ties go by the lists of code points.
- In the JSON, each customer gains those rows as `savings` and `unreplaced`, in the form
  `{"characters": ["’"], "messages": 2, "amount": 2.4000}`. Each message gains `rewording`, which is null
  or `{"characters": ["’"], "parts": 1, "saving": 0.8000}`. Neither report shows a reworded text.

## The servers
Both take a bearer token and `?from=TIME&to=TIME`, in RFC 3339, where `to` is excluded. Both answer
with `{"items": [...], "next": "CURSOR"}`, and are asked again with `&cursor=CURSOR` until `next` is
null. demo/day.json shows the items. They're asked about the chosen days, and separately about the
hours around any part that was submitted far from those. If RFC 3339 can't write those hours, as at the
end of 9999, the run stops and names the message.

A page with no `next` stops the run. So does a cursor that comes round again, and the hundredth empty
page in a row unless it ends the list. The servers give no totals, so a list that ends properly is
trusted to be complete.

A call that's answered with 429 and no `Retry-After` is tried again for at least 90 s, however many
earlier calls had to wait. If it gets no other answer, the run ends with 1 and no report, within three
minutes and 20 tries.

One bad record stops the run, even if it's beside the chosen days. The error gives the record's `id`,
if that's a string, and the field that's wrong.

- The gateway's `GET /messages` lists each message that was accepted in that time, or had a part
  submitted in it. `part_count` is how many parts the gateway cut it into, and `parts` has an entry
  for each time that one was handed to the carrier. Two listings of a message, on any pages of any
  lists, count once if they're equal, or differ only in that one's `parts` has every entry of the
  other's and more. The fuller is used. Any other difference stops the run.
- The carrier's `GET /receipts` lists every receipt so far whose `submitted_at` is in that time. That
  is when the carrier took the part, as in SMPP's "submit date". `DELIVRD` means delivered. `UNDELIV`,
  `EXPIRED`, `REJECTD` and `DELETED` mean failed. `ENROUTE`, `ACCEPTD` and `UNKNOWN` settle nothing,
  and nor does any string but these eight, spelled exactly.

## Limits
- A server on another machine needs HTTPS. A plain `http://` address works only on the same machine.
- A clock that's off by more than the tolerance can confirm the wrong message, since a receipt may then
  fit another part that has the same identifier.
- A receipt that the carrier stops listing during a run is forgotten. If a day is read twice, only the
  second reading of its receipts counts.
- Names that differ only by a trailing space or an invisible character can look alike in the text
  report, and a customer named "(all)" looks like the total. The JSON tells them apart.
- Half an emoji is read as U+FFFD in the ids of messages and parts too, so two ids that differ only
  there count as one.
- Wording left isn't a promise of what a new replacement would save. The text may still be too long
  once its other characters are replaced.

## What's proved, and what's tested
You can rely on these rules. Each is proved for every input, and not just tried on examples.
- No message is called whole without a delivery receipt for each of its parts.
- No receipt serves two parts. The order of receipts doesn't matter, and neither a late interim one nor
  a word that we don't know ever undoes a final one.
- A text is said to need the fewest parts that hold it, and no character is divided between parts.
- A message's overcharge and wording are never negative, and together never exceed its bill.
- Every saving is real. With the named characters replaced, the text needs exactly the stated parts,
  which are fewer than were needed or billed. With the overcharge, a saving never exceeds the bill.
- A customer's report is made from all of their messages and nobody else's, with the outcomes and
  amounts that those have in the whole report.
- No report is printed unless every list was read to its last page, and no two listings contradict
  each other.

The proofs start from the servers' records and the two files, once their JSON is decoded, and end at the
report's figures. **Decoding and printing are only tested.** That includes the JSON's spelling and all of
the text report: which rows it has, and which number goes in which column.

The figures are also proved to follow the definitions above:
- **Deliveries.** Each message that was read, and was accepted in the chosen days, is reported once.
  Its receipts and its outcome follow the rules above, as do the unused receipts and the words that
  weren't understood. The parts sent fall short of those expected exactly when one has no try. A
  message is always whole if each part has a delivery receipt that fits no other part, and fits a try
  with no failure of its own.
- **Money.** A message's encoding, bill, overcharge and wording come from its own text, price and billed
  parts. Characters are blamed exactly when the wording cost something. They're in the text, none is
  basic, and one basic character in place of each would save every part that the wording added.
- **Advice.** It's the best of the three wordings, and there's none only if none saves anything. An
  entry's `from` and `to` are accepted exactly if they keep the rules above.
- **Totals.** Each customer has one row, which adds up their own messages. So do their figures for
  costly characters, savings and wording left. The overall totals cover every message.
- **One customer.** Their report has no unused receipt, no status word, and no message whose customer's
  name was read with U+FFFD.
- **Reading the servers.** Both are asked about enough time to find each part's receipts and their
  rivals, and never about a time that RFC 3339 can't write. The receipts are read before the gateway is
  last asked, and each one from their last reading is kept. Each message is kept once, as its fullest
  listing. Waiting out a rate limit makes up no page.

These things are only tested:
- A run succeeds when the servers answer well, and has the right exit code and error when they don't.
- Requests have the right times and cursors, and the days between the chosen ones and a distant part
  aren't read. Joining the pages, the limit on empty pages, retries and rate limits are only tested too.
- A receipt that's listed twice counts twice among the unused receipts and the status words.
- Extension characters are blamed only if they'd still cost a part with the others replaced.
- The costly characters and the rows of advice are in order, and the "(all)" rows of advice add up.
- NAME is read as it was typed, and is refused if it's empty or contains U+FFFD. Names without U+FFFD
  are kept apart as they're decoded.
- The replacements file is taken apart into its entries, and a bad one is named. Each of its characters
  is looked up in the right table, which the proofs of the advice trust.
- tables/gsm.json is GSM's alphabet, and tables/gsm-replacements.json lists what's said above.

The options, the two files and each record are checked as they're read. Arithmetic that overflowed would
stop the run, and not give a wrong total. Nothing checks that a server lists all that it was asked for.

## Time and memory
Everything is held in memory. A day of a million messages and five million receipts took under 30 s of
processor time and 1.4 GB. If one of its messages has a distant part, the day is read twice, and that
takes about a third more memory. Advice adds about a sixth to the time, and little memory.
