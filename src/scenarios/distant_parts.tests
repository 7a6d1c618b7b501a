// Which times the servers are asked about, so that a part is settled wherever it lies.
import json
import time
import server/scenarios { CommandResult, Peers }
import ../message { Message }
import ../samples { m1, m2, midnight, receipt, sent }
import ./command { expect_stop, run_day, sample_report, with_servers }
import ./servers { Latecomer }

with scenarios, Peers = servers.with_sample_day()

// ## Finding its receipts and its rivals

test "a part that was held for days is still settled, and its rivals are still seen" {
  var held = sent("held", "hi", 23h, ["1"])
  held.parts[0].submitted_at = midnight() + 80h
  Peers.messages = [held]
  Peers.receipts = [receipt("1", 80h + 1m)]
  with_servers(() => {
    expect run_day("--messages").stdout.contains("held     whole")

    // The receipt is a minute from our part, and two from the rival.
    Peers.messages = [held, sent("rival", "hi", 80h + 3m, ["1"])]
    expect run_day("--messages").stdout.contains("held     unresolved")
    expect run_day("--messages --tolerance 1m").stdout.contains("held     whole")
  })
}

test "a part that's dated long before its message was accepted is still settled" {
  var early = sent("early", "hi", 1h, ["1"])
  early.parts[0].submitted_at = midnight() - 30h
  Peers.messages = [early]
  Peers.receipts = [receipt("1", -30h - 1m)]
  with_servers(() => {
    expect run_day("--messages").stdout.contains("early    whole")

    Peers.messages = [early, sent("rival", "hi", -30h - 3m, ["1"])]
    expect run_day("--messages").stdout.contains("early    unresolved")
  })
}

test "a receipt and a rival are seen even at the far edge of what's first asked for" {
  (edge, outward) = each((-1h, -2m), (25h - 1ms, 2m))
  var ours = sent("ours", "hi", 12h, ["1"])
  ours.parts[0].submitted_at = midnight() + edge
  Peers.messages = [ours]
  Peers.receipts = [receipt("1", edge + outward)]
  with_servers(() => {
    expect run_day("--messages").stdout.contains("ours     whole")

    Peers.messages = [ours, sent("rival", "hi", edge + outward * 2, ["1"])]
    expect run_day("--messages").stdout.contains("ours     unresolved")
  })
}

test "a message that's sent during the run can't lend its receipt to an earlier one" {
  // A part that was held makes the command read both servers a second time, for two spans.
  (submitted, calls) = each((12h, 2), (80h, 6))
  var ours = sent("ours", "hi", 12h, ["1"])
  ours.parts[0].submitted_at = midnight() + submitted
  Peers.messages = [ours]
  Peers.receipts = []
  Peers.latecomer = Latecomer {
    after_calls: each(0..calls),
    message: sent("rival", "hi", submitted + 1m, ["1"]),
    receipt: receipt("1", submitted + 1m),
  }

  with_servers(() => {
    expect run_day("--messages").stdout.contains("ours     unresolved")
    expect Peers.calls == calls and Peers.messages.size == 2
  })
}

// ## How much is read

test "a part that's far from its day doesn't have all the days between read" {
  away = each(24h * 50, 24h * -365 * 57)
  var far = sent("far", "hi", 12h, ["1"])
  far.parts[0].submitted_at = midnight() + away
  Peers.messages = [far]
  Peers.receipts = [receipt("1", away)]
  with_servers(() => {
    expect run_day("--messages").stdout.contains("far      whole")
    expect not Peers.asked.any(asked => asked.has(midnight() + away / 2))
  })
}

test "a receipt isn't read twice when a wide tolerance makes two spans overlap" {
  var held = sent("held", "hi", 23h, ["1"])
  held.parts[0].submitted_at = midnight() + 28h
  Peers.messages = [held]
  Peers.receipts = [receipt("9", 23h)]
  with_servers(() => {
    expect run_day("--tolerance 6h").stdout.contains("Receipts that fit no part: 1\n")
  })
}

// About a century either way.
type MinutesAway = Int where -50_000_000 <= it <= 50_000_000
type Scattered = List<MinutesAway> where it.size <= 6

test "wherever the parts lie, they're settled, and only the hours around them are read" (
  minutes: Scattered,
) {
  Peers.messages = []
  Peers.receipts = []
  for i, away in minutes {
    var message = sent("m{i}", "hi", 12h, ["{i}"])
    message.parts[0].submitted_at = midnight() + 1m * away
    Peers.messages.push(message)
    Peers.receipts.push(receipt("{i}", 1m * away))
  }

  with_servers(() => {
    found = json.parse(run_day("--json").stdout).at("messages").items().list()
    expect found.size == minutes.size and found.all(item => item.at("outcome").text() == "whole")

    for asked in Peers.asked {
      for_day = if asked.has(midnight()) { 27h } else { 0h }
      for_parts = 3h * minutes.count(away => asked.has(midnight() + 1m * away))
      expect asked.end - asked.start <= for_day + for_parts
    }
  })
}

// ## Times that RFC 3339 can't write

fn at_time(text: Str) -> Moment { time.parse(text) else panic("that's a time") }

test "a part at the very end of 9999, or the start of year 0, stops the run and is named" {
  var far = Message { ..m1(), id: each("m1", "m1\u{1b}[2J\n") }
  far.parts[0].submitted_at = at_time(each("9999-12-31T23:59:59Z", "0000-01-01T00:00:00Z"))
  Peers.messages = [m2(), far]
  with_servers(() => {
    run = run_day()
    expect_stop(run, ["m1"])
    expect not run.stderr.contains("m2") and not run.stderr.contains("\u{1b}")
  })
}

test "a part is settled if the times around it can just be written" {
  // The gateway is asked for an hour and twice the tolerance on each side of it.
  (last_good, outward) = each(("9999-12-31T22:55:59.999999Z", 1us), ("0000-01-01T01:04:00Z", -1us))
  var far = m1()
  far.parts[0].submitted_at = at_time(last_good)
  Peers.messages = [far]
  Peers.receipts = [receipt("a1", at_time(last_good) - midnight())]
  with_servers(() => {
    expect run_day("--messages").stdout.contains("m1       whole")

    far.parts[0].submitted_at += outward
    Peers.messages = [far]
    expect_stop(run_day(), ["m1"])
  })
}

test "such a part does no harm if its message is another day's" {
  var far = sent("far", "hi", -1m, ["1"])
  far.parts[0].submitted_at = at_time("9999-12-31T23:59:59Z")
  Peers.messages.push(far)
  with_servers(() => {
    expect run_day() == CommandResult { stdout: sample_report() }
  })
}
