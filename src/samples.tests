// Values that the tests of several modules share.
import json
import time
import ./audit { Audit }
import ./delivery { Status }
import ./matching { Receipt }
import ./message { ListedTry, Message, PartNumber }
import ./period { Period }
import ./replacements { Replacements }
import ./splitting { Capacity }
import ./wording { Tables, TablesFile }

pub const gsm_json: [u8] = embed "../tables/gsm.json"

pub fn gsm_tables() -> Tables { Tables.new(json.decode<TablesFile>(gsm_json)) }

// These hold so little that short texts need several parts. Their only basic character is "a".
pub fn small_tables(extension: Str) -> Tables {
  Tables.new(TablesFile {
    basic: "a",
    extension,
    gsm: Capacity { single: 7, per_part: 5 },
    unicode: Capacity { single: 4, per_part: 3 },
  })
}

pub const ready_replacements: [u8] = embed "../tables/gsm-replacements.json"

pub const replacements_json = `
  [{"from": "’", "to": "'"}, {"from": "“", "to": "\""}, {"from": "”", "to": "\""},
   {"from": "…", "to": "..."}, {"from": "€", "to": "EUR"}, {"from": "[", "to": "("},
   {"from": "]", "to": ")"}, {"from": "\u200b", "to": ""}]
  `

pub fn sample_replacements() -> Replacements { replacements.parse(replacements_json, gsm_tables()) }

pub fn letters(count: Size) -> Text { "a".repeat(count) }

// The start of 2027-01-08 in Kenya. The times below count from here.
pub fn midnight() -> Moment {
  time.parse("2027-01-08T00:00:00+03:00") else panic("that's a time")
}

// That day, or one so many days later.
pub fn sample_day(later: Int = 0) -> Period {
  start = midnight() + 24h * later
  Period { start, end: start + 24h }
}

// A message that was billed 0.80 for each of its parts, which were all submitted at once.
pub fn sent(
  id: Str,
  text: Str,
  after: Duration,
  carrier_ids: [Str],
  customer: Str = "duka",
) -> Message {
  at = midnight() + after
  Message {
    id,
    customer,
    accepted_at: at,
    text,
    price_per_part: 0.80,
    billed_parts: u16(carrier_ids.size),
    part_count: PartNumber(carrier_ids.size),
    tries: List.filled_by(carrier_ids.size, i => {
      ListedTry { number: PartNumber(i + 1), carrier_id: carrier_ids[i], submitted_at: at }
    }),
  }
}

// The message, with one of its tries submitted at another time.
pub fn with_try_at(take message: Message, after: Duration, position: Size = 0) -> Message {
  message.tries[position].submitted_at = midnight() + after
  message
}

// A message of duka's, which was cut into and billed for the parts that it needs.
pub fn worded(id: Str, text: Str) -> Message {
  parts = gsm_tables().measure(text).parts
  sent(id, text, 10h, List.filled_by(parts, i => "{id}-{i}").map(name => name[..]))
}

pub fn m1() -> Message { sent("m1", "Habari", 10h, ["a1"]) }

pub fn m2() -> Message { sent("m2", letters(200), 10h, ["b1", "b2"]) }

// m2, with only the tries at these positions.
pub fn m2_with(positions: [Int]) -> Message {
  Message { ..m2(), tries: positions.map(at => m2().tries[at]) }
}

pub type DrawnCustomer = duka | duka_kuu | shule_ya_msingi

pub fn receipt(carrier_id: Str, after: Duration, status: Status = :delivered) -> Receipt {
  Receipt { carrier_id, submitted_at: midnight() + after, status }
}

pub fn unknown_word_receipt(carrier_id: Str, after: Duration, word: Str) -> Receipt {
  Receipt { ..receipt(carrier_id, after, :interim), unknown_word: word }
}

pub fn audit_day(messages: [Message], receipts: [Receipt], listed: Replacements? = none) -> Audit {
  audit.audit(sample_day(), messages, receipts, gsm_tables(), tolerance: 2m, replacements: listed)
}

// A day with each outcome, an overcharge, costly wording and a receipt that fits nothing.
pub fn sample_messages() -> List<Message> {
  [
    sent("m1", letters(100) + "’", 1h, ["1", "2"], customer: "shule"),
    sent("m2", letters(150) + "😀’", 2h, ["1", "2", "3"], customer: "shule"),
    sent("m3", "Asante", 3h, ["1", "2"]),
    sent("m4", "Karibu", 4h, ["1"]),
  ]
}

pub fn sample_receipts() -> List<Receipt> {
  [
    receipt("1", 4h, :interim),
    receipt("2", 1h),
    receipt("1", 2h),
    receipt("1", 3h, :failed),
    receipt("2", 3h, :failed),
    receipt("3", 2h, :failed),
    receipt("1", 1h),
    receipt("1", 1h, :interim),
    receipt("9", 5h),
  ]
}
