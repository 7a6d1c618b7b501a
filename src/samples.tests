// Values that the tests of several modules share.
import json
import time
import ./delivery { Status }
import ./matching { Receipt }
import ./message { Message, PartNumber, SentPart }
import ./wording { Tables, TablesFile }

pub const gsm_json: [u8] = embed "../tables/gsm.json"

pub fn gsm_tables() -> Tables { Tables.new(json.decode<TablesFile>(gsm_json)) }

// The start of 2027-01-08 in Kenya. The times below count from here.
pub fn midnight() -> Moment {
  time.parse("2027-01-08T00:00:00+03:00") else panic("that's a time")
}

// A message that was billed 0.80 for each of its parts, which were all submitted at once.
pub fn sent(
  id: Str,
  text: Str,
  after: Duration,
  carrier_ids: [Str],
  customer: Str = "duka",
) -> Message {
  at = midnight() + after
  Message {
    id,
    customer,
    accepted_at: at,
    text,
    price_per_part: 0.80,
    billed_parts: u16(carrier_ids.size),
    part_count: PartNumber(carrier_ids.size),
    parts: List.filled_by(carrier_ids.size, i => {
      SentPart { number: PartNumber(i + 1), carrier_id: carrier_ids[i], submitted_at: at }
    }),
  }
}

pub fn receipt(carrier_id: Str, after: Duration, status: Status = :delivered) -> Receipt {
  Receipt { carrier_id, submitted_at: midnight() + after, status }
}
