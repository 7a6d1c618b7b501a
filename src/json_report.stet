// Writes the report for other programs. It has each of the report's messages and unused receipts.
import json { Json }
import ./audit { Audit }
import ./judging { Finding }
import ./matching { Receipt }
import ./summary { Customer, Totals }
import ./unknown_words { UnknownStatus }

data Document {
  totals: Totals,
  customers: List<Customer>,
  messages: List<Finding>,
  // These are absent if there are no notes on the carrier, since [] would say that there were none.
  unknown_receipts: List<Receipt>? = none,
  ambiguous_receipts: List<Receipt>? = none,
  unknown_statuses: List<UnknownStatus>? = none,
}

Document is Json

pub fn write(take report: Audit) -> Text {
  claim before json.encode<Document>(document) {
    summary.adds_up(document.totals, (old report).findings)
      and summary.has_each_customer(document.customers, (old report).findings)
      and every customer in document.customers {
        summary.has_advice(customer, (old report).findings, (old report).replacements)
      }
      and document.messages == (old report).findings
      and document.unknown_receipts == (old report).carrier_notes?.unknown_receipts
      and document.ambiguous_receipts == (old report).carrier_notes?.ambiguous_receipts
      and document.unknown_statuses == (old report).carrier_notes?.unknown_statuses
  }

  var document = Document {
    totals: summary.totals(report.findings),
    customers: summary.by_customer(report.findings, report.replacements),
    messages: take report.findings,
  }

  if take report.carrier_notes is some(notes) {
    document.unknown_receipts = take notes.unknown_receipts
    document.ambiguous_receipts = take notes.ambiguous_receipts
    document.unknown_statuses = take notes.unknown_statuses
  }

  json.encode(document) + "\n"
}
