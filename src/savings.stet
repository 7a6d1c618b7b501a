// Adds up what rewording would save, and what it would leave. Characters save nothing unless
// they're replaced together, so a message counts in one row of each table, for its whole set of
// them.
import json { Json }
import ./audit { Finding }
import ./billing { Shillings }
import ./replacements { Replacements }

pub data Tally { characters: List<Char>, messages: Size, amount: Shillings }
pub Tally is Json

// What one message adds to the row for these characters.
data Share { characters: List<Char>, amount: Shillings }

// The largest amount comes first.
fn tally(shares: [Share]) -> List<Tally> {
  groups = shares.group_by(share => share.characters)
  var rows = groups.map((characters, group) => {
    Tally { characters, messages: group.size, amount: group.sum(share => share.amount) }
  })

  rows.sort_by(row => (-row.amount, row.characters[..]))
  rows
}

fn saved_share(finding: Finding) -> Share? {
  some(some(advice)) = finding.rewording else return none
  Share { characters: advice.characters, amount: advice.saving }
}

fn unreplaced_share(finding: Finding, replacements: Replacements) -> Share? {
  amount = finding.charges.wording_cost - (saved_share(finding)?.amount else 0)
  characters = finding.costly_characters.filter(character => not replacements.has(character))
  if amount <= 0 or characters.is_empty() { return none }
  Share { characters: characters.sorted(), amount }
}

pub fn saved(findings: [Finding]) -> List<Tally> { tally(findings.filter_map(saved_share)) }

// The cost of wording that's left after the advice, by the blamed characters that the file lacks.
pub fn unreplaced(findings: [Finding], replacements: Replacements) -> List<Tally> {
  tally(findings.filter_map(finding => unreplaced_share(finding, replacements)))
}
