// Writes the report for other programs. It has every message and every unused receipt.
import json { Json }
import ./audit { Audit, Finding, UnknownStatus }
import ./matching { Receipt }
import ./summary { Customer, Totals }

data Document {
  totals: Totals,
  customers: List<Customer>,
  messages: List<Finding>,
  unknown_receipts: List<Receipt>,
  ambiguous_receipts: List<Receipt>,
  unknown_statuses: List<UnknownStatus>,
}

Document is Json

pub fn write(take report: Audit) -> Text {
  claim before json.encode<Document>(document) {
    summary.adds_up(document.totals, (old report).findings)
      and summary.has_each_customer(document.customers, (old report).findings)
      and every customer in document.customers {
        summary.has_advice(customer, (old report).findings, (old report).replacements)
      }
      and document.messages == (old report).findings
      and document.unknown_receipts == (old report).unknown_receipts
      and document.ambiguous_receipts == (old report).ambiguous_receipts
      and document.unknown_statuses == (old report).unknown_statuses
  }

  document = Document {
    totals: summary.totals(report.findings),
    customers: summary.by_customer(report.findings, report.replacements),
    messages: take report.findings,
    unknown_receipts: take report.unknown_receipts,
    ambiguous_receipts: take report.ambiguous_receipts,
    unknown_statuses: take report.unknown_statuses,
  }

  json.encode(document) + "\n"
}
