// These tests run the real main against two fake servers, on a simulated network and clock.
import json
import system
import server/scenarios { CommandResult, Peers, run_command, start_command, write_file }
import ./delivery { Status }
import ./json_report
import ./message { Message, SentPart }
import ./report_rows { rows }
import ./samples {
  audit_day, letters, m2_with, midnight, ready_replacements, receipt, replacements_json,
  sample_messages, sample_receipts, sent, strange_receipt, worded,
}
import ./scenarios/command { expect_stop, run_day, sample_report, with_servers }
import ./scenarios/servers { page_json }

with scenarios, Peers = servers.with_sample_day()

// ## Tests

test "it reports on a day" {
  with_servers(() => {
    expect run_day() == CommandResult { stdout: sample_report() }
    expect run_day("--messages") == CommandResult { stdout: sample_report(lists_messages: true) }
    expect run_day("--json").stdout
      == json_report.write(audit_day(sample_messages(), sample_receipts()))
  })
}

test "a report may have every table, and a customer's ends with its messages" {
  Peers.messages = [
    Message { ..sent("m1", letters(100) + "’", 10h, ["a1"]), part_count: 2, billed_parts: 3 },
    sent("m2", letters(100) + "🎉", 10h, ["b1", "b2"]),
  ]
  Peers.receipts = [strange_receipt("a1", 10h, "BUFFRED"), receipt("b1", 10h), receipt("b2", 10h)]
  for_customer = """
    Deliveries and charges (KES)
    Customer  Messages  Whole  Partial  Failed  Unresolved  Billed  Overcharge  Wording
    duka             2      1        0       0           1  4.0000      0.8000   1.6000
    (all)            2      1        0       0           1  4.0000      0.8000   1.6000

    Overcharges
    Customer  Message  Parts billed  Parts needed  Overcharge
    duka      m1                  3             2      0.8000

    Messages with parts that were never sent
    Customer  Message  Parts billed  Parts expected  Parts sent
    duka      m1                  3               2           1

    Characters that cost extra
    Customer  Character   Messages  Wording
    duka      U+2019 ’           1   0.8000
    duka      U+1F389 🎉         1   0.8000

    What rewording would save
    Customer  Replace together  Messages  Saving
    duka      U+2019 ’                 1  0.8000
    (all)                              1  0.8000

    Characters that have no replacement
    Customer  Characters  Messages  Wording left
    duka      U+1F389 🎉         1        0.8000
    (all)                        1        0.8000

    Messages
    Customer  Message  Outcome     Encoding  Arrived  Wording
    duka      m1       unresolved  unicode       0/2   0.8000
    duka      m2       whole       unicode       2/2   0.8000

    """
  about_carrier = """
    Status words that weren't understood
    Word     Receipts
    BUFFRED         1

    Receipts that fit no part: 0
    Receipts that fit several parts or tries, and weren't used: 0

    """
  with_servers(() => {
    write_file("ready.json", ready_replacements)
    options = "--replacements ready.json --messages"
    expect run_day(options) == CommandResult { stdout: "{for_customer}\n{about_carrier}" }

    // The last name counts.
    expect run_day("{options} --customer shule --customer duka")
      == CommandResult { stdout: for_customer }
  })
}

test "--through adds days" {
  with_servers(() => {
    expect run_command("2027-01-07 --tables gsm.json").stdout.contains("Overcharges: none")
    expect run_command("2027-01-07 --through 2027-01-08 --tables gsm.json").stdout
      == sample_report()
  })
}

test "a report that can't be written ends with 3" {
  with_servers(() => {
    process = start_command("2027-01-08 --tables gsm.json")
    process.close_output()
    expect process.wait_for_exit(1m) == 3
  })
}

// ## Advice on rewording

fn advised(options: Str = "", file: Str = replacements_json) -> Text {
  write_file("replacements.json", file)
  run = run_day("--replacements replacements.json {options}")
  expect run is CommandResult { exit_code: 0, stderr: "", .. }
  run.stdout
}

// The JSON of one member of each item in one of the report's lists.
fn advised_members(list: Str, name: Str) -> List<Text> {
  document = json.parse(advised("--json"))
  document.at(list).items().map(item => (item.get(name) else panic("each has it")).json())
}

test "each message gets the advice that saves most, whatever its outcome" {
  Peers.messages = [
    worded("m1", letters(100) + "’"),
    worded("m2", letters(150) + "’"),
    worded("m3", letters(100) + "“”’"),
    worded("m4", letters(100) + "’🎉"),
    worded("m5", letters(10) + "’"),
    Message { ..worded("m6", letters(100) + "’"), customer: "shule" },
  ]
  Peers.receipts =
    Peers.messages[1].parts.map(each_part => receipt(each_part.carrier_id, 10h, :failed))
  with_servers(() => {
    expect advised_members("messages", "outcome")[1] == `"failed"`
    expect advised_members("messages", "rewording") == [
      `{"characters":["’"],"parts":1,"saving":0.8000}`,
      `{"characters":["’"],"parts":1,"saving":1.6000}`,
      `{"characters":["’","“","”"],"parts":1,"saving":0.8000}`,
      "null",
      "null",
      `{"characters":["’"],"parts":1,"saving":0.8000}`,
    ]

    expect advised().contains("""
      What rewording would save
      Customer  Replace together              Messages  Saving
      duka      U+2019 ’                             2  2.4000
      duka      U+2019 ’, U+201C “, U+201D ”         1  0.8000
      shule     U+2019 ’                             1  0.8000
      (all)                                          4  4.0000

      Characters that have no replacement
      Customer  Characters  Messages  Wording left
      duka      U+1F389 🎉         1        0.8000
      (all)                        1        0.8000

      Receipts
      """)
  })
}

test "a reworded text is counted as any other, though it's longer or has extension characters" {
  Peers.messages = [
    worded("m1", letters(100) + "’["),
    worded("m2", letters(158) + "’["),
    worded("m3", letters(159) + "€"),
    worded("m4", letters(159) + "…"),
    worded("m5", letters(67) + "…🎉"),
    worded("m6", letters(152) + "\{" + letters(151) + "’"),
  ]
  with_servers(() => {
    expect advised_members("messages", "needed_parts") == ["2", "3", "2", "3", "1", "5"]
    expect advised_members("messages", "rewording") == [
      `{"characters":["’"],"parts":1,"saving":0.8000}`,
      `{"characters":["[","’"],"parts":1,"saving":1.6000}`,
      "null",
      `{"characters":["…"],"parts":2,"saving":0.8000}`,
      "null",
      `{"characters":["’"],"parts":3,"saving":1.6000}`,
    ]

    saved = [
      `{"characters":["’"],"messages":2,"amount":2.4000}`,
      `{"characters":["[","’"],"messages":1,"amount":1.6000}`,
      `{"characters":["…"],"messages":1,"amount":0.8000}`,
    ]
    expect advised_members("customers", "savings") == ["[{saved.join(",")}]"]
    expect advised_members("customers", "unreplaced")
      == [`[{"characters":["{"],"messages":1,"amount":0.8000}]`]
  })
}

test "a saving is of parts that were billed and needed, on the chosen days" {
  text = letters(150) + "’"
  Peers.messages = [
    Message { ..worded("m1", text), billed_parts: 5 },
    Message { ..worded("m2", text), billed_parts: 2 },
    Message { ..worded("m3", text), billed_parts: 1 },
    Message { ..worded("m4", text), price_per_part: 0 },
    sent("m5", text, 24h + 10m, ["1", "2", "3"]),
  ]
  with_servers(() => {
    expect advised_members("messages", "charges")[0].contains(`"overcharge":1.6000`)
    expect advised_members("messages", "rewording") == [
      `{"characters":["’"],"parts":1,"saving":1.6000}`,
      `{"characters":["’"],"parts":1,"saving":0.8000}`,
      "null",
      "null",
    ]

    expect advised_members("customers", "savings")
      == [`[{"characters":["’"],"messages":2,"amount":2.4000}]`]
    expect advised_members("customers", "unreplaced") == ["[]"]
  })
}

test "deleting can save more than the wording cost, but never leaves nothing" {
  Peers.messages = [worded("m1", letters(160) + "\u{200b}"), worded("m2", "\u{200b}".repeat(71))]
  with_servers(() => {
    expect advised_members("messages", "charges")[0].contains(`"wording_cost":0.8000`)
    expect advised_members("messages", "rewording")
      == ["\{\"characters\":[\"\u{200b}\"],\"parts\":1,\"saving\":1.6000}", "null"]
    expect rows(advised()).contains(
      "duka U+200B \u{200b} 1 1.6000\n(all) 1 1.6000\n\nCharacters that have no replacement: none\n"
    )

    expect rows(advised(file: "[]")).contains("""
      What rewording would save: none

      Characters that have no replacement
      Customer Characters Messages Wording left
      duka U+200B \u{200b} 2 1.6000
      (all) 2 1.6000
      """)
  })
}

test "a row of the text shows five characters with no replacement, and the JSON has them all" {
  Peers.messages = [
    worded("m1", letters(100) + "一丁丂七丄"),
    worded("m2", letters(100) + "一丁丂七丄丅"),
  ]
  with_servers(() => {
    file = ready_replacements.utf8_lossy()
    expect rows(advised(file: file)).contains("""
      Characters that have no replacement
      Customer Characters Messages Wording left
      duka U+4E00 一, U+4E01 丁, U+4E02 丂, U+4E03 七, U+4E04 丄 1 0.8000
      duka U+4E00 一, U+4E01 丁, U+4E02 丂, U+4E03 七, U+4E04 丄 and 1 more 1 0.8000
      (all) 2 1.6000
      """)

    duka = json.parse(advised("--json", file)).at("customers").items().list()[0]
    expect duka.at("unreplaced").items().map(row => row.at("characters").items().count()) == [5, 6]
  })
}

// ## One customer's report

const demo_day: [u8] = embed "../demo/day.json"

fn with_demo_day(scene: fn()) {
  day = json.parse(demo_day)
  Peers.messages = day.at("messages").decode<List<Message>>()
  Peers.carrier_says(day.at("receipts").items().map(item => item.json()))
  with_servers(scene: scene)
}

test "a customer gets their own rows, in columns as wide as those need" {
  with_demo_day(() => {
    expect run_day("--customer 'Umoja Sacco'") == CommandResult {
      stdout: """
        Deliveries and charges (KES)
        Customer     Messages  Whole  Partial  Failed  Unresolved  Billed  Overcharge  Wording
        Umoja Sacco         2      1        0       0           1  2.4000      0.8000   0.0000
        (all)               2      1        0       0           1  2.4000      0.8000   0.0000

        Overcharges
        Customer     Message  Parts billed  Parts needed  Overcharge
        Umoja Sacco  m3                  2             1      0.8000

        Characters that cost extra: none

        """,
    }
  })
}

test "a customer's advice and messages are their own too" {
  with_demo_day(() => {
    write_file("ready.json", ready_replacements)
    expect run_day("--customer 'Baraka School' --messages --replacements ready.json")
      == CommandResult {
        stdout: """
          Deliveries and charges (KES)
          Customer       Messages  Whole  Partial  Failed  Unresolved  Billed  Overcharge  Wording
          Baraka School         2      1        1       0           0  4.0000      0.0000   2.4000
          (all)                 2      1        1       0           0  4.0000      0.0000   2.4000

          Overcharges: none

          Characters that cost extra
          Customer       Character  Messages  Wording
          Baraka School  U+2019 ’          1   1.6000
          Baraka School  U+0169 ũ          1   0.8000

          What rewording would save
          Customer       Replace together  Messages  Saving
          Baraka School  U+2019 ’                 1  1.6000
          Baraka School  U+0169 ũ                 1  0.8000
          (all)                                   2  2.4000

          Characters that have no replacement: none

          Messages
          Customer       Message  Outcome  Encoding  Arrived  Wording
          Baraka School  m1       whole    unicode       3/3   1.6000
          Baraka School  m2       partial  unicode       1/2   0.8000

          """,
      }
  })
}

test "a name that isn't exactly a customer's gets a quiet day" {
  option = "--customer '{each("umoja sacco", "Umoja", "Umoja Sacco ", "(all)", " ")}'"
  with_demo_day(() => {
    expect run_day(option) == CommandResult {
      stdout: """
        Deliveries and charges (KES)
        Customer  Messages  Whole  Partial  Failed  Unresolved  Billed  Overcharge  Wording
        (all)            0      0        0       0           0  0.0000      0.0000   0.0000

        Overcharges: none

        Characters that cost extra: none

        """,
    }

    expect run_day("{option} --json") == CommandResult {
      stdout: `{"totals":{"messages":0,"whole":0,"partial":0,"failed":0,"unresolved":0,`
        + `"charges":{"billed":0.0000,"overcharge":0.0000,"wording_cost":0.0000}},`
        + `"customers":[],"messages":[]}`
        + "\n",
    }
  })
}

fn outcomes(report: Str) -> List<Text> {
  found = json.parse(report).at("messages").items().list()
  found.map(item => "{item.at("id").text()} {item.at("outcome").text()}")
}

test "a customer's report covers several days, and says nothing of the carrier's words" {
  Peers.messages = [
    sent("d1", "Habari", 10h, ["1"]),
    sent("s1", "Habari", 11h, ["2"], customer: "shule"),
    sent("d2", "Habari", 34h, ["3"]),
  ]
  Peers.receipts = [
    receipt("1", 10h),
    strange_receipt("2", 11h, "BUFFRED"),
    strange_receipt("3", 34h, "BUFFRED"),
  ]
  with_servers(() => {
    options = "--through 2027-01-09 --customer duka"
    report = run_day("{options} --json").stdout
    document = json.parse(report)
    expect document.root().entries().map(member => member.name)
      == ["totals", "customers", "messages"]
    expect outcomes(report) == ["d1 whole", "d2 unresolved"]
    expect document.at("totals").at("messages").int() == 2
    expect document.at("totals").at("charges").at("billed").json() == "1.6000"

    run = run_day(options)
    expect run.exit_code == 0 and not run.stdout.contains("BUFFRED")
  })
}

test "a customer can't take a receipt that could be another customer's" {
  Peers.messages = [
    sent("d1", "Habari", 10h, ["1"]),
    sent("s1", "Habari", 10h + 2m, ["1"], customer: "shule"),
  ]
  Peers.receipts = [receipt("1", 10h)]
  with_servers(() => {
    expect outcomes(run_day("--customer duka --json").stdout) == ["d1 unresolved"]
    expect outcomes(run_day("--customer duka --json --tolerance 1m").stdout) == ["d1 whole"]
  })
}

test "another customer's contradiction still stops the run" {
  Peers.gateway_pages([m2_with([0]), m2_with([1])])
  with_servers(() => expect_stop(run_day("--customer shule"), ["m2"]))
}

// Several of these look alike, and the last has a code point that's escaped in an argument.
const odd_names: List<Text> = [
  "Ũmoja",
  "U\u{303}moja",
  "Ũmoja ",
  "ũmoja",
  "(all)",
  "-x",
  "a=b",
  "Ũmoja\u{10feff}",
]

test "each name finds its own customer, code point for code point" {
  chosen = each(0..odd_names.size)
  Peers.messages =
    List.filled_by(odd_names.size, i => sent("m{i}", "Habari", 10h, ["{i}"], odd_names[i]))

  // The simulated machine leaves that escaping to us. test/odd_names.py tries the real one.
  argument = system.decode_file_name(odd_names[chosen])
  with_servers(() => {
    expect outcomes(run_day("--json '--customer={argument}'").stdout) == ["m{chosen} unresolved"]
  })
}

// Has the gateway list a message for each customer, whose name is given as it's spelled in JSON.
fn gateway_spells(customers: [Text]) {
  items = List.filled_by(customers.size, i => {
    json.encode(sent("m{i}", "Habari", 10h, ["{i}"], customer: "NAME"))
      .replace("NAME", customers[i])
  })

  Peers.scripts["gateway"] = [page_json(items)]
}

test "names that end in half an emoji share a row of the whole report, but no report of their own" {
  gateway_spells([`duka\ud83d`, `duka\ud83c`])
  with_servers(() => {
    run = run_day("--customer duka\u{fffd}")
    expect run is CommandResult { exit_code: 2, stdout: "", .. }
    expect Peers.calls == 0
    expect rows(run_day().stdout).contains("duka\u{fffd} 2 0 0 0 2 1.6000 ")
  })
}

// Every unit is escaped, so two of these names are the same exactly if they're spelled alike.
table NameUnit          | escape: Str {
  letter                | `\u0061`
  high_half             | `\ud83d`
  other_high_half       | `\ud83c`
  low_half              | `\ude00`
  replacement_character | `\ufffd`
}

type DrawnName = List<NameUnit> where 1 <= it.size <= 2
type DrawnNames = List<DrawnName> where 1 <= it.size <= 6

test "however names are spelled, a report has one customer's messages, or is refused" (
  names: DrawnNames,
) {
  spellings = names.map(name => name.map(unit => unit.escape).join(""))
  quoted = "\"{spellings[0]}\""
  gateway_spells(spellings)
  with_servers(() => {
    // The name is typed as the whole report would show it.
    run = run_day("--json --customer {json.decode<Text>(quoted)}")
    if json.has_lone_surrogate(quoted) or names[0].has(:replacement_character) {
      expect run is CommandResult { exit_code: 2, stdout: "", .. }
    } else {
      own = List.filled_by(names.size, i => i).filter(i => names[i] == names[0])
      expect outcomes(run.stdout) == own.map(i => "m{i} unresolved")
    }
  })
}

type DrawnCustomer = duka | duka_kuu | shule_ya_msingi
type DrawnEnding = nothing | quote | ellipsis | emoji

table ending_text(ending: DrawnEnding) -> Str {
  :nothing  => ""
  :quote    => "’"
  :ellipsis => "…"
  :emoji    => "🎉"
}

// All of these are sent at once, and each of their parts has an identifier of its own.
data DrawnOrder { customer: DrawnCustomer, ending: DrawnEnding, billed_parts: u8, status: Status? }
type DrawnOrders = List<DrawnOrder> where it.size <= 6

test "a customer's report is the whole report of a day without the others, less the carrier" (
  orders: DrawnOrders,
  chosen: DrawnCustomer,
  has_advice: Bool,
) {
  Peers.messages = []
  Peers.receipts = []
  for i, order in orders {
    message = Message {
      ..worded("m{i}", letters(100) + ending_text(order.ending)),
      customer: order.customer.name,
      billed_parts: order.billed_parts,
    }

    Peers.messages.push(message)
    Peers.receipts.append(message.parts.map(tried => match order.status {
      some(status) => receipt(tried.carrier_id, 10h, status)
      none => strange_receipt(tried.carrier_id, 10h, "BUFFRED")
    }))
  }

  options = if has_advice { "--messages --replacements replacements.json" } else { "--messages" }
  with_servers(() => {
    write_file("replacements.json", replacements_json)
    text = run_day("{options} --customer {chosen.name}")
    document = run_day("{options} --customer {chosen.name} --json")

    Peers.messages.retain(message => message.customer == chosen.name)
    tables = run_day(options).stdout.cut_text("\nStatus words").0.cut_text("\nReceipts that").0
    expect text == CommandResult { stdout: tables }

    members = run_day("{options} --json").stdout.cut_text(`,"unknown_receipts":`).0
    expect document == CommandResult { stdout: members + "}\n" }
  })
}

// ## Parts that were never sent

test "messages with parts that were never sent have a table, straight after the overcharges" {
  var twice = sent("m2", letters(200), 11h, ["b1", "b2"])
  twice.parts[1].number = 1
  Peers.messages = [
    Message { ..sent("m1", letters(400), 10h, ["a1", "a2", "a3"]), parts: [] },
    twice,
    sent("m3", letters(100) + "’", 12h, ["c1"], customer: "shule"),
    sent("m4", "Habari", 13h, ["d1"]),
  ]
  Peers.receipts = [receipt("c1", 12h)]
  with_servers(() => {
    report = run_day().stdout
    expect rows(report).contains("(all) 4 0 0 0 4 5.6000 0.0000 ")
    expect report.contains("""
      Overcharges: none

      Messages with parts that were never sent
      Customer  Message  Parts billed  Parts expected  Parts sent
      duka      m1                  3               3           0
      duka      m2                  2               2           1
      shule     m3                  1               2           1

      Characters that cost extra
      """)

    expect run_day("--customer shule").stdout.contains("""
      Messages with parts that were never sent
      Customer  Message  Parts billed  Parts expected  Parts sent
      shule     m3                  1               2           1

      Characters that cost extra
      """)

    Peers.messages = [Peers.messages[3]]
    expect run_day().stdout.contains("Overcharges: none\n\nCharacters that cost extra")
    expect not run_day().stdout.contains("never sent")
  })
}

type FewParts = Int where 1 <= it <= 3

data DrawnSending {
  customer: DrawnCustomer,
  is_in_day: Bool,
  needed_parts: FewParts,
  part_count: FewParts,
  billed_parts: u8,
  tries: List<FewParts>,  // those above `part_count` are left out
  status: Status?,
}

type DrawnSendings = List<DrawnSending> where it.size <= 6

test "the report names exactly the messages that have a part with no try, in order" (
  drawn: DrawnSendings,
  chosen: DrawnCustomer?,
) {
  Peers.messages = []
  Peers.receipts = []
  var expected = List<Text>()
  for i, plan in drawn {
    after = if plan.is_in_day { 10h - 1m * i } else { -1m }
    numbers = plan.tries.first_items(5).filter(number => number <= plan.part_count)
    parts = List.filled_by(numbers.size, p => {
      SentPart { number: numbers[p], carrier_id: "{i}-{p}", submitted_at: midnight() + after }
    })

    base = sent("m{i}", letters(153 * plan.needed_parts), after, ["unused"], plan.customer.name)
    Peers.messages.push(Message {
      ..base,
      billed_parts: plan.billed_parts,
      part_count: plan.part_count,
      parts,
    })

    if plan.status is some(status) {
      Peers.receipts.append(parts.map(tried => receipt(tried.carrier_id, after, status)))
    }

    must_arrive = max(plan.needed_parts, plan.part_count)
    went_out = Set.of(numbers).size
    if plan.is_in_day and plan.customer == (chosen else plan.customer) and went_out < must_arrive {
      expected.push("{plan.customer.name} m{i} {plan.billed_parts} {must_arrive} {went_out}")
    }
  }

  with_servers(() => {
    run = run_day(if chosen is some(customer) { "--customer {customer.name}" } else { "" })
    expect run.exit_code == 0
    if run.stdout.cut_text("Messages with parts that were never sent").1 is some(rest) {
      expect not expected.is_empty()
      expect rows(rest.cut_text("\n\n").0)
        == "\nCustomer Message Parts billed Parts expected Parts sent\n" + expected.join("\n")
    } else {
      expect expected.is_empty()
    }
  })
}
