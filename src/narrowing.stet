// Cuts an audit down to what can be sent to one customer.
import ./audit { Audit }

// Leaves only what's that customer's business. This comes after the audit, since everybody else's
// parts are still rivals for the receipts.
pub fn narrow(edit report: Audit, customer: [u8]) {
  claim is_narrowed(report, old report, customer)

  report.findings.retain(finding => finding.customer.bytes == customer)
  report.carrier_notes = none
}

// `own` has each of the customer's findings, unchanged and in order, and nothing else that was
// found.
pub spec fn is_narrowed(own: Audit, whole: Audit, customer: [u8]) -> Bool {
  own.findings == whole.findings.filter(finding => finding.customer.bytes == customer)
    and own.carrier_notes is none
    and identical(own.replacements, whole.replacements)
}
