// Which times the servers are asked about, so that a part is settled wherever it lies.
import json
import time
import server/scenarios { CommandResult, Peers }
import ../message { Message }
import ../samples { m1, m2, midnight, receipt, sent, with_try_at }
import ./command { expect_stop, run_day, sample_report, with_servers }
import ./servers { Latecomer }

with scenarios, Peers = servers.with_sample_day()

// ## Finding its receipts and its rivals

test "a part that was held for days is still settled, and its rivals are still seen" {
  held = with_try_at(sent("held", "hi", 23h, ["1"]), 80h)
  Peers.messages = [held]
  Peers.receipts = [receipt("1", 80h + 1m)]
  with_servers(() => {
    expect run_day("--messages").stdout.contains("held     whole")

    // The receipt is a minute from our part, and two from the rival.
    Peers.messages = [held, sent("rival", "hi", 80h + 3m, ["1"])]
    expect run_day("--messages").stdout.contains("held     unresolved")
    expect run_day("--messages --tolerance 1m").stdout.contains("held     whole")
  })
}

test "a part that's dated long before its message was accepted is still settled" {
  early = with_try_at(sent("early", "hi", 1h, ["1"]), -30h)
  Peers.messages = [early]
  Peers.receipts = [receipt("1", -30h - 1m)]
  with_servers(() => {
    expect run_day("--messages").stdout.contains("early    whole")

    Peers.messages = [early, sent("rival", "hi", -30h - 3m, ["1"])]
    expect run_day("--messages").stdout.contains("early    unresolved")
  })
}

test "a receipt and a rival are seen even at the far edge of what's first asked for" {
  (edge, outward) = each((-1h, -2m), (25h - 1ms, 2m))
  ours = with_try_at(sent("ours", "hi", 12h, ["1"]), edge)
  Peers.messages = [ours]
  Peers.receipts = [receipt("1", edge + outward)]
  with_servers(() => {
    expect run_day("--messages").stdout.contains("ours     whole")

    Peers.messages = [ours, sent("rival", "hi", edge + outward * 2, ["1"])]
    expect run_day("--messages").stdout.contains("ours     unresolved")
  })
}

test "a message that's sent during the run can't lend its receipt to an earlier one" {
  // A part that was held makes the command read both servers a second time, for two spans.
  (submitted, calls) = each((12h, 2), (80h, 6))
  ours = with_try_at(sent("ours", "hi", 12h, ["1"]), submitted)
  Peers.messages = [ours]
  Peers.receipts = []
  Peers.latecomer = Latecomer {
    after_calls: each(0..calls),
    message: sent("rival", "hi", submitted + 1m, ["1"]),
    receipt: receipt("1", submitted + 1m),
  }

  with_servers(() => {
    expect run_day("--messages").stdout.contains("ours     unresolved")
    expect Peers.calls == calls and Peers.messages.size == 2
  })
}

// ## How much is read

test "a part that's far from its day doesn't have all the days between read" {
  away = each(24h * 50, 24h * -365 * 57)
  far = with_try_at(sent("far", "hi", 12h, ["1"]), away)
  Peers.messages = [far]
  Peers.receipts = [receipt("1", away)]
  with_servers(() => {
    expect run_day("--messages").stdout.contains("far      whole")
    expect not Peers.asked.any(asked => asked.has(midnight() + away / 2))
  })
}

test "a receipt isn't read twice when a wide tolerance makes two spans overlap" {
  held = with_try_at(sent("held", "hi", 23h, ["1"]), 28h)
  Peers.messages = [held]
  Peers.receipts = [receipt("9", 23h)]
  with_servers(() => {
    expect run_day("--tolerance 6h").stdout.contains("Receipts that fit no part: 1\n")
  })
}

// About a century either way.
type MinutesAway = Int where -50_000_000 <= it <= 50_000_000
type Scattered = List<MinutesAway> where it.size <= 6

test "wherever the parts lie, they're settled, and only the hours around them are read" (
  minutes: Scattered,
) {
  Peers.messages = []
  Peers.receipts = []
  for i, away in minutes {
    message = with_try_at(sent("m{i}", "hi", 12h, ["{i}"]), 1m * away)
    Peers.messages.push(message)
    Peers.receipts.push(receipt("{i}", 1m * away))
  }

  with_servers(() => {
    found = json.parse(run_day("--json").stdout).at("messages").items().list()
    expect found.size == minutes.size and found.all(item => item.at("outcome").text() == "whole")

    for asked in Peers.asked {
      for_day = if asked.has(midnight()) { 27h } else { 0h }
      for_parts = 3h * minutes.count(away => asked.has(midnight() + 1m * away))
      expect asked.end - asked.start <= for_day + for_parts
    }
  })
}

// ## Times that RFC 3339 can't write

// How long after the start of the sample day that is.
fn time_until(text: Str) -> Duration { (time.parse(text) else panic("that's a time")) - midnight() }

test "a part at the very end of 9999, or the start of year 0, stops the run and is named" {
  far = Message { ..m1(), id: each("m1", "m1\u{1b}[2J\n") }
  away = time_until(each("9999-12-31T23:59:59Z", "0000-01-01T00:00:00Z"))
  Peers.messages = [m2(), with_try_at(far, away)]
  with_servers(() => {
    run = run_day()
    expect_stop(run, ["m1"])
    expect not run.stderr.contains("m2") and not run.stderr.contains("\u{1b}")
  })
}

test "a part is settled if the times around it can just be written" {
  // The gateway is asked for an hour and twice the tolerance on each side of it.
  (last_good, outward) = each(("9999-12-31T22:55:59.999999Z", 1us), ("0000-01-01T01:04:00Z", -1us))
  far = with_try_at(m1(), time_until(last_good))
  Peers.messages = [far]
  Peers.receipts = [receipt("a1", time_until(last_good))]
  with_servers(() => {
    expect run_day("--messages").stdout.contains("m1       whole")

    Peers.messages = [with_try_at(far, time_until(last_good) + outward)]
    expect_stop(run_day(), ["m1"])
  })
}

test "such a part does no harm if its message is another day's" {
  far = with_try_at(sent("far", "hi", -1m, ["1"]), time_until("9999-12-31T23:59:59Z"))
  Peers.messages.push(far)
  with_servers(() => {
    expect run_day() == CommandResult { stdout: sample_report() }
  })
}
