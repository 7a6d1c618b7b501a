# Did the Whole Text Arrive

A command for a Kenyan SMS gateway. It reads a day's messages from the gateway and the delivery
receipts from the carrier, works out each message's parts from the character tables, and reports for
each customer what arrived, what was overcharged and which characters cost extra.

Build it, and try it against stand-ins for the two servers:

    stet build
    python3 demo/servers.py tmp/main 2027-01-08 --tables tables/gsm.json

    Deliveries and charges (KES)
    Customer       Messages  Whole  Partial  Failed  Unresolved  Billed  Overcharge  Wording
    Baraka School         2      1        1       0           0  4.0000      0.0000   2.4000
    Umoja Sacco           2      1        0       0           1  2.4000      0.8000   0.0000
    (all)                 4      2        1       0           1  6.4000      0.8000   2.4000

    Overcharges
    Customer     Message  Parts billed  Parts needed  Overcharge
    Umoja Sacco  m3                  2             1      0.8000

    Characters that cost extra
    Customer       Character  Messages  Wording
    Baraka School  U+2019 ’          1   1.6000
    Baraka School  U+0169 ũ          1   0.8000

    Receipts that fit no part: 1
    Receipts that fit several parts, and weren't used: 0

For real use, set `GATEWAY_URL`, `GATEWAY_TOKEN`, `CARRIER_URL` and `CARRIER_TOKEN`, and run the
program by itself. Days are in Kenyan time.

| Option | |
|-|-|
| `--tables FILE` | The character tables. tables/gsm.json has GSM's default alphabet and part sizes. |
| `--through DAY` | Go on to the end of this day. |
| `--tolerance TIME` | How far the servers' times for one submission may differ. It's `2m` by default. |
| `--messages` | List every message too. |
| `--json` | Print everything as JSON, with the state of each part and the unused receipts. |

It exits with 0 after a report, 1 if a server can't be read, 2 for a bad option, setting or tables
file, and 3 if the output was lost.

## Reading the report
- A message is **whole** if every part was delivered, **failed** if every part failed, **partial**
  if one was delivered and another failed, and otherwise **unresolved**.
- A receipt goes to the part with its identifier that was submitted within the tolerance of the time
  that it gives. If there are several such parts, it goes to none.
- **Overcharge** is the price of the parts that were billed but not needed.
- **Wording** is the price of the parts that were billed and needed, but that a text of as many basic
  characters wouldn't need. A message with two costly characters is listed in full under both.

## The servers
Both take a bearer token and `?from=TIME&to=TIME`, in RFC 3339, where `to` is excluded. Both answer
with `{"items": [...], "next": "CURSOR"}`, and are asked again with `&cursor=CURSOR` until `next` is
null or missing. demo/day.json shows the items.

- The gateway's `GET /messages` lists each message that was accepted in that time, or had a part
  submitted in it. `part_count` is how many parts the gateway cut it into, and `parts` has an entry
  for each time that one was handed to the carrier.
- The carrier's `GET /receipts` lists every receipt so far whose `submitted_at` is in that time. That
  is when the carrier took the part, as in SMPP's "submit date". `DELIVRD` means delivered. `UNDELIV`,
  `EXPIRED`, `REJECTD` and `DELETED` mean failed. `ENROUTE`, `ACCEPTD` and `UNKNOWN` settle nothing.

## What's proved, and what's tested
Proved:
- Given its characters' widths, a text is cut between characters, into parts that fit and that hold
  all of it, and no other cut takes fewer. Finding the widths and the encoding is only tested.
- A receipt goes to a part exactly when it fits that part and no other of those that were read.
  That enough is read from the servers is only tested.
- A submission is delivered exactly when one of its own receipts says so and none says that it
  failed, and the other way round for failed. So neither order nor a late interim receipt matters.
- Given its parts' states, a message is whole exactly when every part was delivered. Handing each
  message its own parts' states, and telling the other three outcomes apart, are only tested.
- Given the counts of parts, a message's bill less its overcharge is the price of the parts that were
  both billed and needed. Its overcharge and wording are never negative, and together never exceed
  its bill.

Also only tested: which characters are blamed, the customers' totals, the two output formats, paging,
and that a failing server never leads to half a report. What the servers send is checked as it's read.

Everything is held in memory. A day of a million messages and five million receipts took 15 s of
processor time and 1.1 GB.
