// A sent message, as the gateway records it.
import json { Json }
import ./billing { Price }

// The header that joins the parts numbers them with one byte.
pub type PartNumber = Int where 1 <= it <= 255

// A try is one handing of a part to the carrier, and a part may have several, or none. It takes
// three forms. This is how the gateway lists it. It's matched to receipts as a `PooledTry`, in
// matching.stet, and what became of it is a `ReportedTry`, in delivery.stet.
pub data ListedTry { number: PartNumber, carrier_id: Text, submitted_at: Moment }

pub data Message {
  id: Text,
  customer: Text,
  accepted_at: Moment,
  text: Text,
  price_per_part: Price,
  billed_parts: u16,
  part_count: PartNumber,  // how many parts the gateway cut it into
  tries: List<ListedTry>,  // each time that one of them was handed to the carrier
}
  where tries.all(tried => tried.number <= part_count),
    "has a part whose number is above part_count"

pub Message is Json { tries as "parts" }

// The two differ only in that `fuller` has every entry of the other's `tries`, and more.
pub spec fn is_fuller(fuller: Message, other: Message) -> Bool {
  fuller.id == other.id
    and fuller.customer == other.customer
    and fuller.accepted_at == other.accepted_at
    and fuller.text == other.text
    and fuller.price_per_part == other.price_per_part
    and fuller.billed_parts == other.billed_parts
    and fuller.part_count == other.part_count
    and fuller.tries.size > other.tries.size
    and every tried: ListedTry {
      fuller.tries.count(entry => entry == tried) >= other.tries.count(entry => entry == tried)
    }
}

// Two listings of one message that can't count as one.
pub spec fn contradict(a: Message, b: Message) -> Bool {
  a.id == b.id and a != b and not is_fuller(a, b) and not is_fuller(b, a)
}
