// Writes the report for people. Every name and word from a server goes through
// `unicode.format_table`, which makes it safe to show in a terminal.
import unicode { Align }
import ./audit { Audit, CarrierNotes }
import ./code_points { describe }
import ./delivery
import ./judging { Finding }
import ./savings { Tally }
import ./summary { Customer, Totals }
import ./unknown_words { UnknownStatus }

type Row = List<Text>

// The first `word_columns` are aligned left, and the rest, which hold numbers, right.
fn section(title: Str, headings: Row, word_columns: Size, rows: List<Row>) -> Text {
  if rows.is_empty() { return "{title}: none\n" }
  alignments =
    List.filled_by(headings.size, i => if i < word_columns { Align.left } else { Align.right })
  "{title}\n{unicode.format_table([headings] + rows, alignments)}"
}

fn totals_row(name: Str, totals: Totals) -> Row {
  [
    name,
    "{totals.messages}",
    "{totals.whole}",
    "{totals.partial}",
    "{totals.failed}",
    "{totals.unresolved}",
    "{totals.charges.billed}",
    "{totals.charges.overcharge}",
    "{totals.charges.wording_cost}",
  ]
}

fn deliveries(customers: [Customer], all: Totals) -> Text {
  section(
    "Deliveries and charges (KES)",
    [
      "Customer", "Messages", "Whole", "Partial", "Failed", "Unresolved", "Billed", "Overcharge",
      "Wording",
    ],
    word_columns: 1,
    rows: customers.map(customer => totals_row(customer.name, customer.totals))
      + [totals_row("(all)", all)],
  )
}

fn overcharges(findings: [Finding]) -> Text {
  rows: List<Row> = findings.filter(finding => finding.charges.overcharge > 0).map(finding => [
    finding.customer,
    finding.id,
    "{finding.billed_parts}",
    "{finding.needed_parts}",
    "{finding.charges.overcharge}",
  ])
  section(
    "Overcharges",
    ["Customer", "Message", "Parts billed", "Parts needed", "Overcharge"],
    2,
    rows,
  )
}

fn unsent_parts(findings: [Finding]) -> Text? {
  var rows = List<Row>()
  for finding in findings {
    sent = delivery.count_sent(finding.attempts, finding.expected_parts)
    if sent < finding.expected_parts {
      rows.push([
        finding.customer,
        finding.id,
        "{finding.billed_parts}",
        "{finding.expected_parts}",
        "{sent}",
      ])
    }
  }

  if rows.is_empty() { return none }
  section(
    "Messages with parts that were never sent",
    ["Customer", "Message", "Parts billed", "Parts expected", "Parts sent"],
    2,
    rows,
  )
}

fn costly_characters(customers: [Customer]) -> Text {
  var rows = List<Row>()
  for customer in customers {
    for cost in customer.costly_characters {
      rows.push([customer.name, describe(cost.character), "{cost.messages}", "{cost.wording_cost}"])
    }
  }

  section("Characters that cost extra", ["Customer", "Character", "Messages", "Wording"], 2, rows)
}

fn describe_all(characters: [Char]) -> Text { characters.map(describe).join(", ") }

const max_characters_shown = 5

// A text in another script may have hundreds, and every row is as wide as the widest.
fn describe_first_few(characters: [Char]) -> Text {
  shown = describe_all(characters.first_items(max_characters_shown))
  more = characters.size - max_characters_shown
  if more > 0 { "{shown} and {more} more" } else { shown }
}

fn tally_row(name: Str, characters: Str, tally: Tally) -> Row {
  [name, characters, "{tally.messages}", "{tally.amount}"]
}

// A table of advice, with the rows that `tallies_of` gives for each customer, and then their total.
fn advice(
  title: Str,
  headings: Row,
  customers: [Customer],
  tallies_of: fn(Customer) -> List<Tally>?,
  describe_characters: fn([Char]) -> Text,
) -> Text {
  var rows = List<Row>(), all = Tally { characters: [], messages: 0, amount: 0 }
  for customer in customers {
    for tally in tallies_of(customer) else panic("advice was asked for") {
      rows.push(tally_row(customer.name, describe_characters(tally.characters), tally))
      all.messages += tally.messages
      all.amount += tally.amount
    }
  }

  if not rows.is_empty() { rows.push(tally_row("(all)", "", all)) }
  section(title, headings, 2, rows)
}

fn messages(findings: [Finding]) -> Text {
  rows: List<Row> = findings.map(finding => [
    finding.customer,
    finding.id,
    finding.outcome.name,
    finding.encoding.name,
    "{finding.delivered_parts}/{finding.expected_parts}",
    "{finding.charges.wording_cost}",
  ])
  section("Messages", ["Customer", "Message", "Outcome", "Encoding", "Arrived", "Wording"], 4, rows)
}

fn unknown_statuses(entries: [UnknownStatus]) -> Text {
  rows: List<Row> = entries.map(entry => [entry.status, "{entry.receipts}"])
  section("Status words that weren't understood", ["Word", "Receipts"], 1, rows)
}

fn unused_receipts(notes: CarrierNotes) -> Text {
  """
    Receipts that fit no part: {notes.unknown_receipts.size}
    Receipts that fit several parts or tries, and weren't used: {notes.ambiguous_receipts.size}

    """
}

pub fn write(report: Audit, lists_messages: Bool) -> Text {
  customers = summary.by_customer(report.findings, report.replacements)
  var sections: List<Text> = [
    deliveries(customers, summary.totals(report.findings)),
    overcharges(report.findings),
  ]
  if unsent_parts(report.findings) is some(unsent) { sections.push(unsent) }
  sections.push(costly_characters(customers))
  if report.replacements is not none {
    sections.push(
      advice(
        "What rewording would save",
        ["Customer", "Replace together", "Messages", "Saving"],
        customers,
        customer => customer.savings,
        describe_all,
      )
    )
    sections.push(
      advice(
        "Characters that have no replacement",
        ["Customer", "Characters", "Messages", "Wording left"],
        customers,
        customer => customer.unreplaced,
        describe_first_few,
      )
    )
  }

  if lists_messages { sections.push(messages(report.findings)) }
  if report.carrier_notes is some(notes) {
    if not notes.unknown_statuses.is_empty() {
      sections.push(unknown_statuses(notes.unknown_statuses))
    }

    sections.push(unused_receipts(notes))
  }

  sections.join("\n")
}
