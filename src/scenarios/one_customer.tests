// The report that `--customer` gives. The names that it refuses are in refusals.tests.
import json
import system
import server/scenarios { CommandResult, Peers, write_file }
import ../delivery { Status }
import ../fake_http { page_json }
import ../message { Message }
import ../report_rows { rows }
import ../samples {
  DrawnCustomer, letters, m2_with, ready_replacements, receipt, replacements_json, sent,
  unknown_word_receipt, worded,
}
import ./command { expect_stop, run_day, with_servers }
import ./servers

with scenarios, Peers = servers.with_sample_day()

const demo_day: [u8] = embed "../../demo/day.json"

fn with_demo_day(scene: fn()) {
  day = json.parse(demo_day)
  Peers.messages = day.at("messages").decode<List<Message>>()
  Peers.carrier_says(day.at("receipts").items().map(item => item.json()))
  with_servers(scene: scene)
}

fn outcomes(report: Str) -> List<Text> {
  found = json.parse(report).at("messages").items().list()
  found.map(item => "{item.at("id").text()} {item.at("outcome").text()}")
}

// ## What's in it

test "a customer gets their own rows, in columns as wide as those need" {
  with_demo_day(() => {
    expect run_day("--customer 'Umoja Sacco'") == CommandResult {
      stdout: """
        Deliveries and charges (KES)
        Customer     Messages  Whole  Partial  Failed  Unresolved  Billed  Overcharge  Wording
        Umoja Sacco         2      1        0       0           1  2.4000      0.8000   0.0000
        (all)               2      1        0       0           1  2.4000      0.8000   0.0000

        Overcharges
        Customer     Message  Parts billed  Parts needed  Overcharge
        Umoja Sacco  m3                  2             1      0.8000

        Characters that cost extra: none

        """,
    }
  })
}

test "a customer's advice and messages are their own too" {
  with_demo_day(() => {
    write_file("ready.json", ready_replacements)
    expect run_day("--customer 'Baraka School' --messages --replacements ready.json")
      == CommandResult {
        stdout: """
          Deliveries and charges (KES)
          Customer       Messages  Whole  Partial  Failed  Unresolved  Billed  Overcharge  Wording
          Baraka School         2      1        1       0           0  4.0000      0.0000   2.4000
          (all)                 2      1        1       0           0  4.0000      0.0000   2.4000

          Overcharges: none

          Characters that cost extra
          Customer       Character  Messages  Wording
          Baraka School  U+2019 ’          1   1.6000
          Baraka School  U+0169 ũ          1   0.8000

          What rewording would save
          Customer       Replace together  Messages  Saving
          Baraka School  U+2019 ’                 1  1.6000
          Baraka School  U+0169 ũ                 1  0.8000
          (all)                                   2  2.4000

          Characters that have no replacement: none

          Messages
          Customer       Message  Outcome  Encoding  Arrived  Wording
          Baraka School  m1       whole    unicode       3/3   1.6000
          Baraka School  m2       partial  unicode       1/2   0.8000

          """,
      }
  })
}

test "a customer's report covers several days, and says nothing of the carrier's words" {
  Peers.messages = [
    sent("d1", "Habari", 10h, ["1"]),
    sent("s1", "Habari", 11h, ["2"], customer: "shule"),
    sent("d2", "Habari", 34h, ["3"]),
  ]
  Peers.receipts = [
    receipt("1", 10h),
    unknown_word_receipt("2", 11h, "BUFFRED"),
    unknown_word_receipt("3", 34h, "BUFFRED"),
  ]
  with_servers(() => {
    options = "--through 2027-01-09 --customer duka"
    report = run_day("{options} --json").stdout
    document = json.parse(report)
    expect document.root().entries().map(member => member.name)
      == ["totals", "customers", "messages"]
    expect outcomes(report) == ["d1 whole", "d2 unresolved"]
    expect document.at("totals").at("messages").int() == 2
    expect document.at("totals").at("charges").at("billed").json() == "1.6000"

    run = run_day(options)
    expect run.exit_code == 0 and not run.stdout.contains("BUFFRED")
  })
}

type DrawnEnding = nothing | quote | ellipsis | emoji

table ending_text(ending: DrawnEnding) -> Str {
  :nothing  => ""
  :quote    => "’"
  :ellipsis => "…"
  :emoji    => "🎉"
}

// All of these are sent at once, and each of their parts has an identifier of its own.
data DrawnOrder { customer: DrawnCustomer, ending: DrawnEnding, billed_parts: u8, status: Status? }
type DrawnOrders = List<DrawnOrder> where it.size <= 6

test "a customer's report is the whole report of a day without the others, less the carrier" (
  orders: DrawnOrders,
  chosen: DrawnCustomer,
  has_advice: Bool,
) {
  Peers.messages = []
  Peers.receipts = []
  for i, order in orders {
    message = Message {
      ..worded("m{i}", letters(100) + ending_text(order.ending)),
      customer: order.customer.name,
      billed_parts: order.billed_parts,
    }

    Peers.messages.push(message)
    Peers.receipts.append(message.tries.map(tried => match order.status {
      some(status) => receipt(tried.carrier_id, 10h, status)
      none => unknown_word_receipt(tried.carrier_id, 10h, "BUFFRED")
    }))
  }

  options = if has_advice { "--messages --replacements replacements.json" } else { "--messages" }
  with_servers(() => {
    write_file("replacements.json", replacements_json)
    text = run_day("{options} --customer {chosen.name}")
    document = run_day("{options} --customer {chosen.name} --json")

    Peers.messages.retain(message => message.customer == chosen.name)
    tables = run_day(options).stdout.cut_text("\nStatus words").0.cut_text("\nReceipts that").0
    expect text == CommandResult { stdout: tables }

    members = run_day("{options} --json").stdout.cut_text(`,"unknown_receipts":`).0
    expect document == CommandResult { stdout: members + "}\n" }
  })
}

// ## The other customers still count

test "a customer can't take a receipt that could be another customer's" {
  Peers.messages = [
    sent("d1", "Habari", 10h, ["1"]),
    sent("s1", "Habari", 10h + 2m, ["1"], customer: "shule"),
  ]
  Peers.receipts = [receipt("1", 10h)]
  with_servers(() => {
    expect outcomes(run_day("--customer duka --json").stdout) == ["d1 unresolved"]
    expect outcomes(run_day("--customer duka --json --tolerance 1m").stdout) == ["d1 whole"]
  })
}

test "another customer's contradiction still stops the run" {
  Peers.gateway_pages([m2_with([0]), m2_with([1])])
  with_servers(() => expect_stop(run_day("--customer shule"), ["m2"]))
}

// ## Which name is whose

test "a name that isn't exactly a customer's gets a quiet day" {
  option = "--customer '{each("umoja sacco", "Umoja", "Umoja Sacco ", "(all)", " ")}'"
  with_demo_day(() => {
    expect run_day(option) == CommandResult {
      stdout: """
        Deliveries and charges (KES)
        Customer  Messages  Whole  Partial  Failed  Unresolved  Billed  Overcharge  Wording
        (all)            0      0        0       0           0  0.0000      0.0000   0.0000

        Overcharges: none

        Characters that cost extra: none

        """,
    }

    expect run_day("{option} --json") == CommandResult {
      stdout: `{"totals":{"messages":0,"whole":0,"partial":0,"failed":0,"unresolved":0,`
        + `"charges":{"billed":0.0000,"overcharge":0.0000,"wording_cost":0.0000}},`
        + `"customers":[],"messages":[]}`
        + "\n",
    }
  })
}

// Several of these look alike, and the last has a code point that's escaped in an argument.
const odd_names: List<Text> = [
  "Ũmoja",
  "U\u{303}moja",
  "Ũmoja ",
  "ũmoja",
  "(all)",
  "-x",
  "a=b",
  "Ũmoja\u{10feff}",
]

test "each name finds its own customer, code point for code point" {
  chosen = each(0..odd_names.size)
  Peers.messages =
    List.filled_by(odd_names.size, i => sent("m{i}", "Habari", 10h, ["{i}"], odd_names[i]))

  // The simulated machine leaves that escaping to us. test/odd_names.py tries the real one.
  argument = system.decode_file_name(odd_names[chosen])
  with_servers(() => {
    expect outcomes(run_day("--json '--customer={argument}'").stdout) == ["m{chosen} unresolved"]
  })
}

// Has the gateway list a message for each customer, whose name is given as it's spelled in JSON.
fn gateway_spells(customers: [Text]) {
  items = List.filled_by(customers.size, i => {
    json.encode(sent("m{i}", "Habari", 10h, ["{i}"], customer: "NAME"))
      .replace("NAME", customers[i])
  })

  Peers.scripts["gateway"] = [page_json(items)]
}

test "names that end in half an emoji share a row of the whole report, but no report of their own" {
  gateway_spells([`duka\ud83d`, `duka\ud83c`])
  with_servers(() => {
    run = run_day("--customer duka\u{fffd}")
    expect run is CommandResult { exit_code: 2, stdout: "", .. }
    expect Peers.calls == 0
    expect rows(run_day().stdout).contains("duka\u{fffd} 2 0 0 0 2 1.6000 ")
  })
}

// Every unit is escaped, so two of these names are the same exactly if they're spelled alike.
table NameUnit          | escape: Str {
  letter                | `\u0061`
  high_half             | `\ud83d`
  other_high_half       | `\ud83c`
  low_half              | `\ude00`
  replacement_character | `\ufffd`
}

type DrawnName = List<NameUnit> where 1 <= it.size <= 2
type DrawnNames = List<DrawnName> where 1 <= it.size <= 6

test "however names are spelled, a report has one customer's messages, or is refused" (
  names: DrawnNames,
) {
  spellings = names.map(name => name.map(unit => unit.escape).join(""))
  quoted = "\"{spellings[0]}\""
  gateway_spells(spellings)
  with_servers(() => {
    // The name is typed as the whole report would show it.
    run = run_day("--json --customer {json.decode<Text>(quoted)}")
    if json.has_lone_surrogate(quoted) or names[0].has(:replacement_character) {
      expect run is CommandResult { exit_code: 2, stdout: "", .. }
    } else {
      own = List.filled_by(names.size, i => i).filter(i => names[i] == names[0])
      expect outcomes(run.stdout) == own.map(i => "m{i} unresolved")
    }
  })
}
