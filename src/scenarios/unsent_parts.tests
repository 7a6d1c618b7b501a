// The table of messages with parts that were never sent.
import server/scenarios { Peers }
import ../delivery { Status }
import ../message { ListedTry, Message }
import ../report_rows { rows }
import ../samples { DrawnCustomer, letters, midnight, receipt, sent }
import ./command { run_day, with_servers }
import ./servers

with scenarios, Peers = servers.with_sample_day()

test "messages with parts that were never sent have a table, straight after the overcharges" {
  var twice = sent("m2", letters(200), 11h, ["b1", "b2"])
  twice.tries[1].number = 1
  Peers.messages = [
    Message { ..sent("m1", letters(400), 10h, ["a1", "a2", "a3"]), tries: [] },
    twice,
    sent("m3", letters(100) + "’", 12h, ["c1"], customer: "shule"),
    sent("m4", "Habari", 13h, ["d1"]),
  ]
  Peers.receipts = [receipt("c1", 12h)]
  with_servers(() => {
    report = run_day().stdout
    expect rows(report).contains("(all) 4 0 0 0 4 5.6000 0.0000 ")
    expect report.contains("""
      Overcharges: none

      Messages with parts that were never sent
      Customer  Message  Parts billed  Parts expected  Parts sent
      duka      m1                  3               3           0
      duka      m2                  2               2           1
      shule     m3                  1               2           1

      Characters that cost extra
      """)

    expect run_day("--customer shule").stdout.contains("""
      Messages with parts that were never sent
      Customer  Message  Parts billed  Parts expected  Parts sent
      shule     m3                  1               2           1

      Characters that cost extra
      """)

    Peers.messages = [Peers.messages[3]]
    expect run_day().stdout.contains("Overcharges: none\n\nCharacters that cost extra")
    expect not run_day().stdout.contains("never sent")
  })
}

type FewParts = Int where 1 <= it <= 3

data DrawnSending {
  customer: DrawnCustomer,
  is_in_day: Bool,
  needed_parts: FewParts,
  part_count: FewParts,
  billed_parts: u8,
  tries: List<FewParts>,  // those above `part_count` are left out
  status: Status?,
}

type DrawnSendings = List<DrawnSending> where it.size <= 6

test "the report names exactly the messages that have a part with no try, in order" (
  drawn: DrawnSendings,
  chosen: DrawnCustomer?,
) {
  Peers.messages = []
  Peers.receipts = []
  var expected = List<Text>()
  for i, plan in drawn {
    after = if plan.is_in_day { 10h - 1m * i } else { -1m }
    numbers = plan.tries.first_items(5).filter(number => number <= plan.part_count)
    tries = List.filled_by(numbers.size, p => {
      ListedTry { number: numbers[p], carrier_id: "{i}-{p}", submitted_at: midnight() + after }
    })

    base = sent("m{i}", letters(153 * plan.needed_parts), after, ["unused"], plan.customer.name)
    Peers.messages.push(Message {
      ..base,
      billed_parts: plan.billed_parts,
      part_count: plan.part_count,
      tries,
    })

    if plan.status is some(status) {
      Peers.receipts.append(tries.map(tried => receipt(tried.carrier_id, after, status)))
    }

    must_arrive = max(plan.needed_parts, plan.part_count)
    went_out = Set.of(numbers).size
    if plan.is_in_day and plan.customer == (chosen else plan.customer) and went_out < must_arrive {
      expected.push("{plan.customer.name} m{i} {plan.billed_parts} {must_arrive} {went_out}")
    }
  }

  with_servers(() => {
    run = run_day(if chosen is some(customer) { "--customer {customer.name}" } else { "" })
    expect run.exit_code == 0
    if run.stdout.cut_text("Messages with parts that were never sent").1 is some(rest) {
      expect not expected.is_empty()
      expect rows(rest.cut_text("\n\n").0)
        == "\nCustomer Message Parts billed Parts expected Parts sent\n" + expected.join("\n")
    } else {
      expect expected.is_empty()
    }
  })
}
