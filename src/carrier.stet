// The carrier's server, which keeps the delivery receipts.
import json { Json }
import web
import ./delivery { Status }
import ./listing
import ./matching { Receipt }
import ./period { Period }

pub type Carrier { api: web.Client }

pub fn from_env() -> Carrier {
  Carrier { api: listing.with_retries(web.from_env(url: "CARRIER_URL", bearer: "CARRIER_TOKEN")) }
}

// SMPP's words. ACCEPTD and UNKNOWN don't say whether the phone got the part, so they settle
// nothing.
table Word | status: Status {
  delivrd  | :delivered
  undeliv  | :failed
  expired  | :failed
  rejectd  | :failed
  deleted  | :failed
  enroute  | :interim
  acceptd  | :interim
  unknown  | :interim
}

Word is Json { casing = :upper }

data ListedReceipt { id: Text, submitted_at: Moment, status: Word }
ListedReceipt is Json

// Returns every receipt so far for the parts that the carrier took in the periods.
pub fn Carrier.receipts(self, periods: [Period]) -> List<Receipt> {
  claim if succeeds {
    every period in periods { has_all_listed(result, period) }
  }

  claim if succeeds {
    every receipt in result { was_listed(receipt) }
  }

  var receipts = List<Receipt>()
  for period in periods {
    receipts.append(listing.read_all<ListedReceipt>(@api, "/receipts", period).map(listed => {
      Receipt {
        carrier_id: listed.id,
        submitted_at: listed.submitted_at,
        status: listed.status.status,
      }
    }))
  }

  receipts
}

// The receipt has the listed one's identifier and time, and means what README.md says its word
// does.
spec fn is_read_from(receipt: Receipt, listed: ListedReceipt) -> Bool {
  receipt.carrier_id == listed.id
    and receipt.submitted_at == listed.submitted_at
    and (receipt.status == :delivered) == (listed.status == :delivrd)
    and (receipt.status == :failed) == (listed.status is :undeliv | :expired | :rejectd | :deleted)
}

// The period was read, and `receipts` has each receipt that was listed for it.
spec fn has_all_listed(receipts: [Receipt], period: Period) -> Bool {
  any listing.read_all<ListedReceipt>(_, _, asked) returned items {
    asked == period and every listed in items {
      any receipt in receipts { is_read_from(receipt, listed) }
    }
  }
}

spec fn was_listed(receipt: Receipt) -> Bool {
  any listing.read_all<ListedReceipt>(_, _, _) returned items {
    any listed in items { is_read_from(receipt, listed) }
  }
}
