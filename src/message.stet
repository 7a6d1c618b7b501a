// A sent message, as the gateway records it.
import json { Json }
import ./billing { Price }

// The header that joins the parts numbers them with one byte.
pub type PartNumber = Int where 1 <= it <= 255

pub data SentPart { number: PartNumber, carrier_id: Text, submitted_at: Moment }

pub data Message {
  id: Text,
  customer: Text,
  accepted_at: Moment,
  text: Text,
  price_per_part: Price,
  billed_parts: u16,
  part_count: PartNumber,  // how many parts the gateway cut it into
  parts: List<SentPart>,   // each time that one of them was handed to the carrier
} where parts.all(sent => sent.number <= part_count), "has a part whose number is above part_count"

pub Message is Json
