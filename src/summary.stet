// Adds up the findings for each customer.
import json { Json }
import ./audit { Finding }
import ./billing { Charges, Shillings }
import ./delivery { Outcome }

pub data Totals {
  messages: Size,
  whole: Size,
  partial: Size,
  failed: Size,
  unresolved: Size,
  charges: Charges,
}

// A message with several costly characters counts in full for each, since replacing only one of
// them may save nothing.
pub data CostlyCharacter { character: Char, messages: Size, wording_cost: Shillings }

pub data Customer { name: Text, totals: Totals, costly_characters: List<CostlyCharacter> }
pub Customer is Json

fn count(findings: [Finding], outcome: Outcome) -> Size {
  findings.count(finding => finding.outcome == outcome)
}

pub fn totals(findings: [Finding]) -> Totals {
  // Every message is in exactly one column.
  claim result.whole + result.partial + result.failed + result.unresolved == findings.size

  Totals {
    messages: findings.size,
    whole: count(findings, :whole),
    partial: count(findings, :partial),
    failed: count(findings, :failed),
    unresolved: count(findings, :unresolved),
    charges: Charges {
      billed: findings.sum(finding => finding.charges.billed),
      overcharge: findings.sum(finding => finding.charges.overcharge),
      wording_cost: findings.sum(finding => finding.charges.wording_cost),
    },
  }
}

// The costliest comes first.
fn costly_characters(findings: [Finding]) -> List<CostlyCharacter> {
  var costs = Map<Char, CostlyCharacter>()
  for finding in findings {
    for character in finding.costly_characters {
      edit cost =
        costs.get_or_insert(character, CostlyCharacter { character, messages: 0, wording_cost: 0 })
      cost.messages += 1
      cost.wording_cost += finding.charges.wording_cost
    }
  }

  costs.values().sorted_by(cost => (-cost.wording_cost, cost.character))
}

pub fn by_customer(findings: [Finding]) -> List<Customer> {
  var customers = findings.group_by(finding => finding.customer).map((name, own) => {
    Customer { name, totals: totals(own), costly_characters: costly_characters(own) }
  })

  customers.sort_by(customer => customer.name[..])
  customers
}
