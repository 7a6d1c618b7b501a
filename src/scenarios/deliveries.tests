// Which try a receipt goes to, and what becomes of its message.
import json
import server/scenarios { Peers }
import ../delivery { Status }
import ../matching { Receipt }
import ../message { ListedTry, Message }
import ../samples { letters, m1, midnight, receipt, sent, unknown_word_receipt }
import ./command { run_day, with_servers }
import ./servers

with scenarios, Peers = servers.with_sample_day()

test "a failed second try doesn't undo a delivery that could be about the first" {
  delivery = receipt("a1", 10h)
  first_failure = receipt("a1", 10h - 1m, :failed)
  second_failure = receipt("a1", 10h + 121s, :failed)
  cases: List<(List<Receipt>, Text)> = [
    ([delivery, second_failure], "whole: delivered, failed"),
    ([delivery, second_failure, first_failure], "unresolved: failed, disputed"),
    ([delivery], "whole: no_receipt, delivered"),
  ]
  (receipts, expected) = cases[each(0..cases.size)]

  again = ListedTry { number: 1, carrier_id: "a1", submitted_at: midnight() + 10h + 119s }
  Peers.messages = [Message { ..m1(), tries: m1().tries + [again] }]
  Peers.receipts = if each(false, true) { receipts.reversed() } else { receipts }
  with_servers(() => {
    report = json.parse(run_day("--json").stdout)
    found = report.at("messages").items().list()[0]
    states = found.at("attempts").items().map(tried => tried.at("state").text())
    expect "{found.at("outcome").text()}: {states.join(", ")}" == expected
    expect report.at("unknown_receipts").json() == "[]"
    expect report.at("ambiguous_receipts").json() == "[]"
  })
}

// ## A model that sees all the records, and compares every receipt with every part

// The times gather at the edges of the day, and of what the command first asks for.
table Edge    | after: Duration {
  days_before | -56h
  hour_before | -1h
  day_start   | 0h
  day_end     | 24h
  hour_after  | 25h
  days_later  | 80h
}

type Minutes = Int where -3 <= it <= 3
type CarrierId = x | y

data DrawnReceipt { skew: Minutes, status: Status? }  // none is a word that we don't know

data DrawnTry {
  is_second: Bool,
  id: CarrierId,
  edge: Edge,
  minutes: Minutes,
  receipts: List<DrawnReceipt>,
}

data DrawnMessage { edge: Edge, minutes: Minutes, is_long: Bool, tries: List<DrawnTry> }

fn drawn_records(drawn: [DrawnMessage]) -> (List<Message>, List<Receipt>) {
  var messages = List<Message>(), receipts = List<Receipt>()
  for i, plan in drawn {
    text = letters(if plan.is_long { 200 } else { 100 })
    var tries = List<ListedTry>()
    for drawn_try in plan.tries {
      after = drawn_try.edge.after + 1m * drawn_try.minutes
      tries.push(ListedTry {
        number: if plan.is_long and drawn_try.is_second { 2 } else { 1 },
        carrier_id: drawn_try.id.name,
        submitted_at: midnight() + after,
      })

      for told in drawn_try.receipts {
        dated = after + 1m * told.skew
        receipts.push(match told.status {
          some(status) => receipt(drawn_try.id.name, dated, status)
          none => unknown_word_receipt(drawn_try.id.name, dated, "BUFFRED")
        })
      }
    }

    base = sent("m{i}", text, plan.edge.after + 1m * plan.minutes, ["unused"])
    messages.push(Message { ..base, part_count: if plan.is_long { 2 } else { 1 }, tries })
  }

  (messages, receipts.reversed())
}

fn fits(told: Receipt, tried: ListedTry) -> Bool {
  told.carrier_id == tried.carrier_id and (told.submitted_at - tried.submitted_at).abs() <= 2m
}

// A try is named by its message's position and its own.
type TryAt = (Int, Int)

fn tries_that_fit(told: Receipt, messages: [Message]) -> List<TryAt> {
  var found = List<TryAt>()
  for m, message in messages {
    for p, tried in message.tries {
      if fits(told, tried) { found.push((m, p)) }
    }
  }

  found
}

fn has_own_failure(at: TryAt, messages: [Message], receipts: [Receipt]) -> Bool {
  receipts.any(told => told.status == :failed and tries_that_fit(told, messages) == [at])
}

fn model_owner(told: Receipt, messages: [Message], receipts: [Receipt]) -> TryAt? {
  tries = tries_that_fit(told, messages)
  parts = Set.of(tries.map(((m, p)) => (m, messages[m].tries[p].number)))
  if parts.size > 1 or (tries.size > 1 and told.status != :delivered) { return none }
  in_order = tries.sorted_by(((m, p)) => messages[m].tries[p].submitted_at)
  try (in_order.last_where(at => not has_own_failure(at, messages, receipts)) else in_order.last())
}

// Returns the final status of a try, if its own receipts agree on one.
fn model_verdict(at: TryAt, messages: [Message], receipts: [Receipt]) -> Status? {
  finals =
    receipts.filter(told => told.status != :interim and model_owner(told, messages, receipts) == at)
  first = try finals.first()
  if finals.all(told => told.status == first.status) { first.status } else { none }
}

fn model_outcome(m: Int, messages: [Message], receipts: [Receipt]) -> Str {
  message = messages[m]
  var arrived = 0, lost = 0
  for number in 1..=message.part_count {
    var verdicts = List<Status?>()
    for p, tried in message.tries {
      if tried.number == number { verdicts.push(model_verdict((m, p), messages, receipts)) }
    }

    if verdicts.any(verdict => verdict == :delivered) { arrived += 1 }
    if verdicts.size > 0 and verdicts.all(verdict => verdict == :failed) { lost += 1 }
  }

  if arrived == message.part_count { return "whole" }
  if lost == message.part_count { return "failed" }
  if arrived > 0 and lost > 0 { "partial" } else { "unresolved" }
}

fn is_in_day(moment: Moment) -> Bool { midnight() <= moment < midnight() + 24h }

type DrawnDay = List<DrawnMessage> where it.size <= 6

test "the outcomes, the unused receipts and the unknown words agree with the model" (
  drawn: DrawnDay,
) {
  (messages, receipts) = drawn_records(drawn)
  Peers.messages = messages
  Peers.receipts = receipts
  with_servers(() => {
    report = json.parse(run_day("--json").stdout)
    expect report.at("messages")
        .items()
        .map(found => "{found.at("id").text()} {found.at("outcome").text()}")
      == List
        .filled_by(messages.size, m => m)
        .filter(m => is_in_day(messages[m].accepted_at))
        .map(m => "{messages[m].id} {model_outcome(m, messages, receipts)}")

    fit_counts = receipts
      .filter(
        told => is_in_day(told.submitted_at) and model_owner(told, messages, receipts) is none
      )
      .map(told => tries_that_fit(told, messages).size)
    expect report.at("unknown_receipts").items().count() == fit_counts.count(count => count == 0)
    expect report.at("ambiguous_receipts").items().count() == fit_counts.count(count => count > 1)

    unknown_words = receipts.count(told => {
      is_ours = is_in_day(told.submitted_at)
        or tries_that_fit(told, messages).any(((m, _)) => is_in_day(messages[m].accepted_at))
      is_ours and told.unknown_word is not none
    })

    expect report.at("unknown_statuses").items().map(entry => entry.at("receipts").int()).sum()
      == unknown_words
  })
}
