// Writes the report for other programs. It has each of the report's messages and unused receipts.
import json { Json }
import ./audit { Audit }
import ./judging { Finding }
import ./matching { Receipt }
import ./savings { Tally }
import ./summary { CostlyCharacter, Customer, Totals }
import ./unknown_words { UnknownWord }

data CustomerEntry {
  name: Text,
  totals: Totals,
  costly_characters: List<CostlyCharacter>,
  // These are absent if no advice was asked for, since [] would say that there was none to give.
  savings: List<Tally>?,
  unreplaced: List<Tally>?,
}

data Document {
  totals: Totals,
  customers: List<CustomerEntry>,
  messages: List<Finding>,
  // These are absent if there are no notes on the carrier, since [] would say that there were none.
  stray_receipts: List<Receipt>? = none,
  ambiguous_receipts: List<Receipt>? = none,
  unknown_words: List<UnknownWord>? = none,
}

Document is Json {
  stray_receipts as "unknown_receipts", unknown_words as "unknown_statuses"
}

// The entry has all of the customer's figures, and has the lists of advice exactly if that was
// asked for.
spec fn is_entry(entry: CustomerEntry, customer: Customer, wants_advice: Bool) -> Bool {
  entry.name == customer.name
    and entry.totals == customer.totals
    and entry.costly_characters == customer.costly_characters
    and if wants_advice {
      entry.savings == customer.savings and entry.unreplaced == customer.unreplaced
    } else {
      entry.savings is none and entry.unreplaced is none
    }
}

fn entries(take customers: List<Customer>, wants_advice: Bool) -> List<CustomerEntry> {
  claim result.size == (old customers).size
  claim every i, customer in old customers { is_entry(result[i], customer, wants_advice) }

  var written = List<CustomerEntry>()
  for customer in take customers {
    Customer { name, totals, costly_characters, savings, unreplaced } = take customer
    written.push(CustomerEntry {
      name,
      totals,
      costly_characters,
      savings: if wants_advice { savings } else { none },
      unreplaced: if wants_advice { unreplaced } else { none },
    })
  }

  written
}

pub fn write(take report: Audit) -> Text {
  claim before json.encode<Document>(document) {
    summary.adds_up(document.totals, (old report).findings)
      and any summary.by_customer(_, _) returned customers {
        summary.has_each_customer(customers, (old report).findings)
          and document.customers.size == customers.size
          and every i, customer in customers {
            summary.has_advice(customer, (old report).findings, (old report).replacements)
              and is_entry(document.customers[i], customer, (old report).replacements is not none)
          }
      }
      and document.messages == (old report).findings
      and document.stray_receipts == (old report).carrier_notes?.stray_receipts
      and document.ambiguous_receipts == (old report).carrier_notes?.ambiguous_receipts
      and document.unknown_words == (old report).carrier_notes?.unknown_words
  }

  customers = summary.by_customer(report.findings, report.replacements)
  var document = Document {
    totals: summary.totals(report.findings),
    customers: entries(customers, wants_advice: report.replacements is not none),
    messages: take report.findings,
  }

  if take report.carrier_notes is some(notes) {
    document.stray_receipts = take notes.stray_receipts
    document.ambiguous_receipts = take notes.ambiguous_receipts
    document.unknown_words = take notes.unknown_words
  }

  json.encode(document) + "\n"
}
