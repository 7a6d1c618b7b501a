// The carrier's server, which keeps the delivery receipts.
import json { Json }
import web
import ./delivery { Status }
import ./listing
import ./matching { Receipt }
import ./period { Period }

pub type Carrier { api: web.Client }

pub fn from_env() -> Carrier {
  Carrier { api: listing.with_retries(web.from_env(url: "CARRIER_URL", bearer: "CARRIER_TOKEN")) }
}

// SMPP's words. ACCEPTD and UNKNOWN don't say whether the phone got the part, so they settle
// nothing.
table Word | status: Status {
  delivrd  | :delivered
  undeliv  | :failed
  expired  | :failed
  rejectd  | :failed
  deleted  | :failed
  enroute  | :interim
  acceptd  | :interim
  unknown  | :interim
}

Word is Json { casing = :upper }

data ListedReceipt { id: Text, submitted_at: Moment, status: Word }
ListedReceipt is Json

// Returns every receipt so far for the parts that the carrier took in the periods.
pub fn Carrier.receipts(self, periods: [Period]) -> List<Receipt> {
  var receipts = List<Receipt>()
  for period in periods {
    receipts.append(listing.read_all<ListedReceipt>(@api, "/receipts", period).map(listed => {
      Receipt {
        carrier_id: listed.id,
        submitted_at: listed.submitted_at,
        status: listed.status.status,
      }
    }))
  }

  receipts
}
