// A server fails, is slow or limits its rate.
import server/scenarios { Behavior, CommandResult, Peers, checkpoint, set_peer_behavior }
import ../samples { audit_day, receipt, sent }
import ../text_report
import ./command { expect_stop, run_day, sample_report, with_servers }
import ./servers { RateLimit, page_size }

with scenarios, Peers = servers.with_sample_day()

// ## Failures

test "whatever fails, it prints the whole report or none of it" {
  with_servers(() => {
    run = simulate(() => run_day())
    expect run.stdout == if run.exit_code == 0 { sample_report() } else { "" }
  })
}

test "a server that keeps failing is tried four times, and named" {
  with_servers(() => {
    name = each("gateway", "carrier")
    status = each(429, 500, 502, 503, 504)
    set_peer_behavior(name, Behavior {
      response: :status(status),
      headers: if status == 429 { [("retry-after", each("0", "1"))] } else { [] },
    })

    since = checkpoint()
    run = run_day()
    expect run.exit_code == 1
      and run.stdout == ""
      and run.stderr.contains("can't read the {name}'s")
    expect since.outgoing_calls(
      if name == "gateway" { "GET /messages" } else { "GET /receipts" }
    ).size == 4
  })
}

test "a server has 30 s to answer" {
  with_servers(() => {
    name = each("gateway", "carrier")
    set_peer_behavior(name, Behavior { delay: 29s })
    expect run_day() == CommandResult { stdout: sample_report() }

    set_peer_behavior(name, Behavior { delay: 31s })
    expect run_day() is CommandResult { exit_code: 1, stdout: "", .. }
  })
}

// ## Rate limits with no Retry-After

test "a rate limit is waited out, each time that it's reached" {
  Peers.messages = List.filled_by(4 * page_size, i => sent("m{i}", "Habari", 10h, ["{i}"]))
  Peers.receipts = [receipt("7", 10h)]

  // The carrier's one page comes first, so these are the gateway's second and fourth.
  Peers.limits = Map.of_pairs([(2, RateLimit { lasts: 60s }), (4, RateLimit { lasts: 60s })])
  with_servers(() => {
    expect run_day() == CommandResult {
      stdout: text_report.write(audit_day(Peers.messages, Peers.receipts), lists_messages: false),
    }

    expect Peers.limits.all((_, limit) => limit.tries.size > 1)
  })
}

// The run ends with no report, and gives the call that's limited for ever a fair trial first.
fn expect_to_give_up(call: Int) {
  expect_stop(run_day(), ["429"])
  limit = Peers.limits.get(call) else panic("that call has a limit")
  expect limit.tries[limit.tries.size - 1] - limit.tries[0] >= 90s
  expect Clock.now() - limit.tries[0] <= 3m
  expect limit.tries.size <= 20
}

test "a rate limit that never ends is given up on" {
  Peers.limits[0] = RateLimit { lasts: 1000h }
  with_servers(() => expect_to_give_up(0))
}

type LimitSeconds = Int where 0 <= it <= 90
type AnswerMs = Int where 0 <= it <= 29_000
type DrawnLimits = List<(LimitSeconds, AnswerMs)> where it.size <= 5

test "any calls may wait up to 90 s, and one that's limited for ever still gets its time" (
  drawn: DrawnLimits,
  endless: AnswerMs?,
) {
  // The sample day has three pages of receipts and two of messages.
  for call, (seconds, delay_ms) in drawn {
    Peers.limits[call] = RateLimit { lasts: 1s * seconds, delay_ms }
  }

  with_servers(() => {
    if endless is some(delay_ms) {
      call = min(drawn.size, 4)
      Peers.limits[call] = RateLimit { lasts: 1000h, delay_ms }
      expect_to_give_up(call)
    } else {
      expect run_day() == CommandResult { stdout: sample_report() }
    }
  })
}
