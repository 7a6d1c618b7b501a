// Adds up what rewording would save, and what it would leave. One character may save nothing by
// itself, so a message counts in at most one row of each table, for its whole set of characters.
import json { Json }
import ./billing { Shillings }
import ./judging { Finding }
import ./replacements { Replacements }

pub data Tally { characters: List<Char>, messages: Size, amount: Shillings }
pub Tally is Json

// What one message adds to the row for these characters.
data Share { characters: List<Char>, amount: Shillings }

// The row counts the shares that have exactly its characters, and adds them up.
spec fn is_tally(row: Tally, shares: [Share]) -> Bool {
  own = shares.filter(share => share.characters == row.characters)
  own.size > 0 and row.messages == own.size and row.amount == own.sum(share => share.amount)
}

// Each share counts in one row, and the rows hold nothing else.
spec fn has_each_share(rows: [Tally], shares: [Share]) -> Bool {
  rows.all_distinct(row => row.characters)
    and every row in rows { is_tally(row, shares) }
    and every share in shares {
      any row in rows { row.characters == share.characters }
    }
}

// The largest amount comes first.
fn tally(shares: [Share]) -> List<Tally> {
  claim has_each_share(result, shares)
  claim result.sum(row => row.amount) == shares.sum(share => share.amount)

  groups = shares.group_by(share => share.characters)
  var rows = groups.map((characters, group) => {
    Tally { characters, messages: group.size, amount: group.sum(share => share.amount) }
  })

  prove every row in rows { is_tally(row, shares) }
  proof sum_by_groups(shares, share => share.characters, groups, share => share.amount.units)
  prove rows.sum(row => row.amount.units)
    == groups.entry_list().sum(entry => entry.value.sum(share => share.amount.units))

  rows.sort_by(row => (-row.amount, row.characters[..]))
  rows
}

fn saved_share(finding: Finding) -> Share? {
  claim match result {
    some(share) => finding.rewording is some(some(advice))
      and share.characters == advice.characters
      and share.amount == advice.saving
    none => finding.rewording is not some(some(_))
  }

  some(some(advice)) = finding.rewording else return none
  Share { characters: advice.characters, amount: advice.saving }
}

fn unreplaced_share(finding: Finding, replacements: Replacements) -> Share? {
  claim (result is not none)
    == (finding.charges.wording_cost > judging.promised(finding)
      and any c in finding.costly_characters { not replacements.has(c) })
  claim if result is some(share) {
    share.amount == finding.charges.wording_cost - judging.promised(finding)
      and share.characters.is_sorted()
      and is_permutation(
        share.characters,
        finding.costly_characters.filter(c => not replacements.has(c)),
      )
  }

  amount = finding.charges.wording_cost - (saved_share(finding)?.amount else 0)
  characters = finding.costly_characters.filter(character => not replacements.has(character))
  if amount <= 0 or characters.is_empty() { return none }
  Share { characters: characters.sorted(), amount }
}

// Each message with advice counts in one row, and the rows add up to what the messages were
// promised.
pub spec fn are_savings(rows: [Tally], findings: [Finding]) -> Bool {
  opaque
  has_each_share(rows, findings.filter_map(saved_share))
    and rows.sum(row => row.amount) == findings.sum(judging.promised)
}

pub spec fn are_unreplaced(rows: [Tally], findings: [Finding], replacements: Replacements) -> Bool {
  opaque
  has_each_share(rows, findings.filter_map(finding => unreplaced_share(finding, replacements)))
}

pub fn saved(findings: [Finding]) -> List<Tally> {
  claim are_savings(result, findings)

  tally(findings.filter_map(saved_share))
}

// The cost of wording that's left after the advice, by the blamed characters that the file lacks.
pub fn unreplaced(findings: [Finding], replacements: Replacements) -> List<Tally> {
  claim are_unreplaced(result, findings, replacements)

  tally(findings.filter_map(finding => unreplaced_share(finding, replacements)))
}
