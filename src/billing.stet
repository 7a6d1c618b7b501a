// Says how much of a message's bill is an overcharge, and how much is due to its wording.
import json { Json }

// Prices for bulk messages are quoted in fractions of a cent.
pub type Shillings = Decimal(4)

// A part costs about one shilling. The bound keeps the totals far from overflowing.
pub type Price = Shillings where 0 <= it <= 1_000

pub data Charges {
  billed: Shillings = 0,
  overcharge: Shillings = 0,    // for parts that the text didn't need
  wording_cost: Shillings = 0,  // for parts that it needed only because of its characters
}

pub Charges is Json

// Of the parts that were billed, those beyond what the text needs are the overcharge, and the rest
// of those beyond what a plain text needs are the cost of wording.
pub spec fn is_bill(
  charges: Charges,
  price: Price,
  billed: u16,
  needed: Size,
  plain: Size,
) -> Bool {
  charges.billed == price * billed
    and charges.overcharge == price * max(billed - needed, 0)
    and charges.wording_cost == price * max(min(Int(billed), needed) - plain, 0)
}

// `plain_parts` is what a text of the same length would need if all its characters were basic.
pub fn charges(price: Price, billed_parts: u16, needed_parts: Size, plain_parts: Size) -> Charges {
  claim is_bill(result, price, billed_parts, needed_parts, plain_parts)
  claim result.billed - result.overcharge == price * min(Int(billed_parts), needed_parts)
  claim if plain_parts <= needed_parts <= billed_parts {
    result.wording_cost == price * (needed_parts - plain_parts)
  }

  // No shilling is blamed twice, and wording is never blamed for one that nobody paid.
  claim result.overcharge >= 0 and result.wording_cost >= 0
  claim result.overcharge + result.wording_cost <= result.billed
  claim if billed_parts <= plain_parts or needed_parts <= plain_parts { result.wording_cost == 0 }

  fairly_billed = min(Int(billed_parts), needed_parts)
  Charges {
    billed: price * billed_parts,
    overcharge: price * (billed_parts - fairly_billed),
    wording_cost: price * max(fairly_billed - plain_parts, 0),
  }
}

test "a bill is divided into overcharge and wording" {
  expect charges(0.80, billed_parts: 1, needed_parts: 1, plain_parts: 1) == Charges { billed: 0.80 }
  expect charges(0.80, billed_parts: 4, needed_parts: 3, plain_parts: 1)
    == Charges { billed: 3.20, overcharge: 0.80, wording_cost: 1.60 }
}

test "wording costs only what was billed for it" {
  expect charges(0.245, billed_parts: 2, needed_parts: 3, plain_parts: 1)
    == Charges { billed: 0.49, wording_cost: 0.245 }
  expect charges(0.80, billed_parts: 0, needed_parts: 3, plain_parts: 1) == Charges {}
}
