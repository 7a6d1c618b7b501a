// Adds up the findings for each customer.
import json { Json }
import ./billing { Charges, Shillings }
import ./delivery { Outcome }
import ./judging { Finding }
import ./replacements { Replacements }
import ./savings { Tally }

pub data Totals {
  messages: Size,
  whole: Size,
  partial: Size,
  failed: Size,
  unresolved: Size,
  charges: Charges,
}

// A message with several costly characters counts in full for each, since replacing only one of
// them may save nothing.
pub data CostlyCharacter { character: Char, messages: Size, wording_cost: Shillings }

pub data Customer {
  name: Text,
  totals: Totals,
  costly_characters: List<CostlyCharacter>,
  savings: List<Tally>,  // these two are empty if no advice was asked for
  unreplaced: List<Tally>,
}

pub Totals is Json
pub CostlyCharacter is Json

// Each column counts the messages with that outcome, and each amount is the sum of theirs.
pub spec fn adds_up(totals: Totals, findings: [Finding]) -> Bool {
  totals.messages == findings.size
    and totals.whole == findings.count(finding => finding.outcome == :whole)
    and totals.partial == findings.count(finding => finding.outcome == :partial)
    and totals.failed == findings.count(finding => finding.outcome == :failed)
    and totals.unresolved == findings.count(finding => finding.outcome == :unresolved)
    and totals.charges.billed == findings.sum(finding => finding.charges.billed)
    and totals.charges.overcharge == findings.sum(finding => finding.charges.overcharge)
    and totals.charges.wording_cost == findings.sum(finding => finding.charges.wording_cost)
}

fn count(findings: [Finding], outcome: Outcome) -> Size {
  findings.count(finding => finding.outcome == outcome)
}

pub fn totals(findings: [Finding]) -> Totals {
  claim adds_up(result, findings)

  // Every message is in exactly one column.
  claim result.whole + result.partial + result.failed + result.unresolved == findings.size

  Totals {
    messages: findings.size,
    whole: count(findings, :whole),
    partial: count(findings, :partial),
    failed: count(findings, :failed),
    unresolved: count(findings, :unresolved),
    charges: Charges {
      billed: findings.sum(finding => finding.charges.billed),
      overcharge: findings.sum(finding => finding.charges.overcharge),
      wording_cost: findings.sum(finding => finding.charges.wording_cost),
    },
  }
}

// The entry counts the messages that blame its character, and adds up what their wording cost.
spec fn is_cost(cost: CostlyCharacter, findings: [Finding]) -> Bool {
  cost.messages == findings.count(finding => finding.costly_characters.has(cost.character))
    and cost.wording_cost == findings.sum(finding => {
      if finding.costly_characters.has(cost.character) { finding.charges.wording_cost } else { 0 }
    })
}

pub spec fn blames_once(findings: [Finding]) -> Bool {
  every finding in findings {
    finding.costly_characters.all_distinct(character => character)
  }
}

// Each character that's blamed has one entry, and no other character has.
spec fn has_each_cost(costs: [CostlyCharacter], findings: [Finding]) -> Bool {
  costs.all_distinct(cost => cost.character)
    and every cost in costs { cost.messages > 0 and is_cost(cost, findings) }
    and every finding in findings {
      every character in finding.costly_characters {
        any cost in costs { cost.character == character }
      }
    }
}

// The costliest comes first.
fn costly_characters(findings: [Finding]) -> List<CostlyCharacter> {
  claim if blames_once(findings) { has_each_cost(result, findings) }

  var costs = Map<Char, CostlyCharacter>()
  for i, finding in findings {
    invariant if blames_once(findings) {
      every c: Char { is_cost_or_unblamed(costs.get(c), c, findings[..i]) }
    }

    for j, character in finding.costly_characters {
      invariant if blames_once(findings) {
        every c: Char {
          is_cost_or_unblamed(
            costs.get(c),
            c,
            findings[..if finding.costly_characters[..j].has(c) { i + 1 } else { i }],
          )
        }
      }

      edit cost =
        costs.get_or_insert(character, CostlyCharacter { character, messages: 0, wording_cost: 0 })
      cost.messages += 1
      cost.wording_cost += finding.charges.wording_cost
    }
  }

  costs.values().sorted_by(cost => (-cost.wording_cost, cost.character))
}

// The character has an entry exactly if one of the findings blames it, and that entry is right.
spec fn is_cost_or_unblamed(entry: CostlyCharacter?, character: Char, findings: [Finding]) -> Bool {
  match entry {
    some(cost) => cost.character == character and cost.messages > 0 and is_cost(cost, findings)
    none => every finding in findings { not finding.costly_characters.has(character) }
  }
}

// The customer has messages, and the row is made of those and of nobody else's.
spec fn is_row(customer: Customer, findings: [Finding]) -> Bool {
  opaque
  own = findings.filter(finding => finding.customer == customer.name)
  own.size > 0
    and adds_up(customer.totals, own)
    and if blames_once(findings) { has_each_cost(customer.costly_characters, own) }
}

// Each customer who has a message has one row, in order of name.
pub spec fn has_each_customer(customers: [Customer], findings: [Finding]) -> Bool {
  every customer in customers { is_row(customer, findings) }
    and every finding in findings {
      any customer in customers { customer.name == finding.customer }
    }
    and every j in 0..customers.size {
      every i in 0..j { customers[i].name < customers[j].name }
    }
}

// The customer's rows of advice are made of their own messages. There are none unless it was asked
// for.
pub spec fn has_advice(
  customer: Customer,
  findings: [Finding],
  replacements: Replacements?,
) -> Bool {
  opaque
  own = findings.filter(finding => finding.customer == customer.name)
  match replacements {
    none => customer.savings.is_empty() and customer.unreplaced.is_empty()
    some(listed) => savings.are_savings(customer.savings, own)
      and savings.are_unreplaced(customer.unreplaced, own, listed)
  }
}

pub fn by_customer(findings: [Finding], replacements: Replacements? = none) -> List<Customer> {
  claim has_each_customer(result, findings)
  claim every customer in result { has_advice(customer, findings, replacements) }

  // No message and no shilling is lost between the customers, or counted for two of them.
  claim result.sum(customer => customer.totals.messages) == findings.size
  claim result.sum(customer => customer.totals.charges.billed)
    == findings.sum(finding => finding.charges.billed)

  groups = findings.group_by(finding => finding.customer)
  var customers = groups.map((name, own) => {
    (saved, unreplaced): (List<Tally>, List<Tally>) = match replacements {
      none => ([], [])
      some(listed) => (savings.saved(own), savings.unreplaced(own, listed))
    }

    Customer {
      name,
      totals: totals(own),
      costly_characters: costly_characters(own),
      savings: saved,
      unreplaced,
    }
  })

  prove every customer in customers { is_row(customer, findings) }
  prove every customer in customers { has_advice(customer, findings, replacements) }
  proof sum_by_groups(findings, finding => finding.customer, groups, _ => 1)
  proof sum_by_groups(
    findings,
    finding => finding.customer,
    groups,
    finding => finding.charges.billed.units,
  )
  prove customers.sum(customer => customer.totals.messages)
    == groups.entry_list().sum(entry => entry.value.sum(_ => 1))
  prove customers.sum(customer => customer.totals.charges.billed.units)
    == groups.entry_list().sum(entry => entry.value.sum(finding => finding.charges.billed.units))

  customers.sort_by(customer => customer.name[..])
  customers
}
