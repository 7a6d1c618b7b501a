// The carrier's server, which keeps the delivery receipts.
import json { Json }
import web
import ./delivery { Status }
import ./listing
import ./matching { Receipt }
import ./period { Period }

pub type Carrier { api: web.Client }

pub fn from_env() -> Carrier {
  Carrier { api: listing.with_retries(web.from_env(url: "CARRIER_URL", bearer: "CARRIER_TOKEN")) }
}

// SMPP's words. ACCEPTD and UNKNOWN don't say whether the phone got the part, so they settle
// nothing.
table meaning(word: Str) -> Status? {
  "DELIVRD"                           => :delivered
  "UNDELIV" or "EXPIRED" or "REJECTD" or "DELETED" => :failed
  "ENROUTE" or "ACCEPTD" or "UNKNOWN" => :interim
  else                                => none
}

data ListedReceipt { id: Text, submitted_at: Moment, status: Text }
ListedReceipt is Json

// Returns every receipt so far for the parts that the carrier took in the periods.
pub fn Carrier.receipts(self, periods: [Period]) -> List<Receipt> {
  proved require every period in periods { period.is_writable() }
  claim if succeeds { listing.nothing_failed() }
  claim if succeeds {
    every period in periods { has_all_listed(result, period) }
  }

  claim if succeeds {
    every receipt in result { was_listed(receipt) }
  }

  var receipts = List<Receipt>()
  for period in periods {
    receipts.append(listing.read_all<ListedReceipt>(@api, "/receipts", period).map(listed => {
      status = meaning(listed.status)
      Receipt {
        carrier_id: listed.id,
        submitted_at: listed.submitted_at,
        status: status else :interim,
        unknown_word: if status is none { listed.status } else { none },
      }
    }))
  }

  receipts
}

// The receipt has the listed one's identifier and time, and means what README.md says its word
// does. So a word that we don't know is never final.
spec fn is_read_from(receipt: Receipt, listed: ListedReceipt) -> Bool {
  is_delivery = listed.status == "DELIVRD"
  is_failure = listed.status is "UNDELIV" | "EXPIRED" | "REJECTD" | "DELETED"
  is_known = is_delivery or is_failure or listed.status is "ENROUTE" | "ACCEPTD" | "UNKNOWN"
  receipt.carrier_id == listed.id
    and receipt.submitted_at == listed.submitted_at
    and (receipt.status == :delivered) == is_delivery
    and (receipt.status == :failed) == is_failure
    and if is_known { receipt.unknown_word is none } else { receipt.unknown_word == listed.status }
}

// The period was read, and `receipts` has each receipt that was listed for it.
spec fn has_all_listed(receipts: [Receipt], period: Period) -> Bool {
  any listing.read_all<ListedReceipt>(_, _, asked) returned items {
    asked == period and every listed in items {
      any receipt in receipts { is_read_from(receipt, listed) }
    }
  }
}

spec fn was_listed(receipt: Receipt) -> Bool {
  any listing.read_all<ListedReceipt>(_, _, _) returned items {
    any listed in items { is_read_from(receipt, listed) }
  }
}
