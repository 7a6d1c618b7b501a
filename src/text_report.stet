// Writes the report for people. Every name and word from a server goes through
// `unicode.format_table`, which makes it safe to show in a terminal.
import unicode { Align }
import ./audit { Audit, CarrierNotes }
import ./code_points { describe }
import ./delivery
import ./judging { Finding }
import ./savings { Tally }
import ./summary { Customer, Totals }
import ./unknown_words { UnknownWord }

type Row = List<Text>

// One table of the report. Its columns of words come first, and are aligned left. Its columns of
// numbers are aligned right.
data Section {
  title: Text,
  word_columns: List<Text>,
  number_columns: List<Text>,
  rows: List<Row>,
  if_empty: IfEmpty = :say_none,
}

type IfEmpty = say_none | leave_out

fn Section.add_to(take self, edit paragraphs: List<Text>) {
  if @rows.is_empty() {
    match @if_empty {
      :say_none => paragraphs.push("{@title}: none\n")
      :leave_out => {}
    }

    return
  }

  alignments = @word_columns.map(_ => Align.left) + @number_columns.map(_ => Align.right)
  headings = @word_columns + @number_columns
  paragraphs.push("{@title}\n{unicode.format_table([headings] + @rows, alignments)}")
}

fn totals_row(name: Str, totals: Totals) -> Row {
  [
    name,
    "{totals.messages}",
    "{totals.whole}",
    "{totals.partial}",
    "{totals.failed}",
    "{totals.unresolved}",
    "{totals.charges.billed}",
    "{totals.charges.overcharge}",
    "{totals.charges.wording_cost}",
  ]
}

fn deliveries(customers: [Customer], all: Totals) -> Section {
  Section {
    title: "Deliveries and charges (KES)",
    word_columns: ["Customer"],
    number_columns: [
      "Messages", "Whole", "Partial", "Failed", "Unresolved", "Billed", "Overcharge", "Wording",
    ],
    rows: customers.map(customer => totals_row(customer.name, customer.totals))
      + [totals_row("(all)", all)],
  }
}

fn overcharges(findings: [Finding]) -> Section {
  rows: List<Row> = findings.filter(finding => finding.charges.overcharge > 0).map(finding => [
    finding.customer,
    finding.id,
    "{finding.billed_parts}",
    "{finding.needed_parts}",
    "{finding.charges.overcharge}",
  ])
  Section {
    title: "Overcharges",
    word_columns: ["Customer", "Message"],
    number_columns: ["Parts billed", "Parts needed", "Overcharge"],
    rows,
  }
}

fn unsent_parts(findings: [Finding]) -> Section {
  var rows = List<Row>()
  for finding in findings {
    sent = delivery.count_sent(finding.tries, finding.expected_parts)
    if sent < finding.expected_parts {
      rows.push([
        finding.customer,
        finding.id,
        "{finding.billed_parts}",
        "{finding.expected_parts}",
        "{sent}",
      ])
    }
  }

  Section {
    title: "Messages with parts that were never sent",
    word_columns: ["Customer", "Message"],
    number_columns: ["Parts billed", "Parts expected", "Parts sent"],
    rows,
    if_empty: :leave_out,
  }
}

fn costly_characters(customers: [Customer]) -> Section {
  var rows = List<Row>()
  for customer in customers {
    for cost in customer.costly_characters {
      rows.push([customer.name, describe(cost.character), "{cost.messages}", "{cost.wording_cost}"])
    }
  }

  Section {
    title: "Characters that cost extra",
    word_columns: ["Customer", "Character"],
    number_columns: ["Messages", "Wording"],
    rows,
  }
}

fn describe_all(characters: [Char]) -> Text { characters.map(describe).join(", ") }

const max_characters_shown = 5

// A text in another script may have hundreds, and every row is as wide as the widest.
fn describe_first_few(characters: [Char]) -> Text {
  shown = describe_all(characters.first_items(max_characters_shown))
  more = characters.size - max_characters_shown
  if more > 0 { "{shown} and {more} more" } else { shown }
}

fn tally_row(name: Str, characters: Str, tally: Tally) -> Row {
  [name, characters, "{tally.messages}", "{tally.amount}"]
}

// The rows that `tallies_of` gives for each customer, and then their total.
fn advice_rows(
  customers: [Customer],
  tallies_of: fn(Customer) -> List<Tally>,
  describe_characters: fn([Char]) -> Text,
) -> List<Row> {
  var rows = List<Row>(), all = Tally { characters: [], messages: 0, amount: 0 }
  for customer in customers {
    for tally in tallies_of(customer) {
      rows.push(tally_row(customer.name, describe_characters(tally.characters), tally))
      all.messages += tally.messages
      all.amount += tally.amount
    }
  }

  if not rows.is_empty() { rows.push(tally_row("(all)", "", all)) }
  rows
}

fn rewording_savings(customers: [Customer]) -> Section {
  Section {
    title: "What rewording would save",
    word_columns: ["Customer", "Replace together"],
    number_columns: ["Messages", "Saving"],
    rows: advice_rows(customers, customer => customer.savings, describe_all),
  }
}

fn unreplaced_characters(customers: [Customer]) -> Section {
  Section {
    title: "Characters that have no replacement",
    word_columns: ["Customer", "Characters"],
    number_columns: ["Messages", "Wording left"],
    rows: advice_rows(customers, customer => customer.unreplaced, describe_first_few),
  }
}

fn messages(findings: [Finding]) -> Section {
  rows: List<Row> = findings.map(finding => [
    finding.customer,
    finding.id,
    finding.outcome.name,
    finding.encoding.name,
    "{finding.delivered_parts}/{finding.expected_parts}",
    "{finding.charges.wording_cost}",
  ])
  Section {
    title: "Messages",
    word_columns: ["Customer", "Message", "Outcome", "Encoding"],
    number_columns: ["Arrived", "Wording"],
    rows,
  }
}

fn unknown_status_words(entries: [UnknownWord]) -> Section {
  Section {
    title: "Status words that weren't understood",
    word_columns: ["Word"],
    number_columns: ["Receipts"],
    rows: entries.map(entry => [entry.word, "{entry.receipts}"]),
    if_empty: :leave_out,
  }
}

fn unused_receipts(notes: CarrierNotes) -> Text {
  """
    Receipts that fit no part: {notes.stray_receipts.size}
    Receipts that fit several parts or tries, and weren't used: {notes.ambiguous_receipts.size}

    """
}

pub fn write(report: Audit, lists_messages: Bool) -> Text {
  customers = summary.by_customer(report.findings, report.replacements)

  var paragraphs = List<Text>()
  deliveries(customers, summary.totals(report.findings)).add_to(edit paragraphs)
  overcharges(report.findings).add_to(edit paragraphs)
  unsent_parts(report.findings).add_to(edit paragraphs)
  costly_characters(customers).add_to(edit paragraphs)
  if report.replacements is not none {
    rewording_savings(customers).add_to(edit paragraphs)
    unreplaced_characters(customers).add_to(edit paragraphs)
  }

  if lists_messages { messages(report.findings).add_to(edit paragraphs) }
  if report.carrier_notes is some(notes) {
    unknown_status_words(notes.unknown_words).add_to(edit paragraphs)
    paragraphs.push(unused_receipts(notes))
  }

  paragraphs.join("\n")
}
