// The gateway lists a message more than once.
import server/scenarios { CommandResult, Peers }
import ../message { Message }
import ../report_rows { rows }
import ../samples { audit_day, m2, m2_with, receipt, with_try_at }
import ../text_report
import ./command { expect_stop, run_day, with_servers }
import ./servers

with scenarios, Peers = servers.with_sample_day()

test "a message that gains a part between two pages counts once, whichever comes first" {
  Peers.receipts = [receipt("b1", 10h), receipt("b2", 10h)]
  Peers.gateway_pages(if each(true, false) { [m2_with([0]), m2()] } else { [m2(), m2_with([0])] })
  with_servers(() => {
    run = run_day()
    expect run == CommandResult {
      stdout: text_report.write(audit_day([m2()], Peers.receipts), lists_messages: false),
    }

    expect rows(run.stdout).contains("(all) 1 1 0 0 0 1.6000 ")
  })
}

test "two listings that each have a part that the other lacks stop the run" {
  Peers.gateway_pages([m2_with([0]), m2_with([1])])
  with_servers(() => expect_stop(run_day(), ["m2"]))
}

// The gateway is asked for the day, and then for the day again and for the 20th.
fn m2_held() -> Message { with_try_at(m2(), 10h + 24h * 12, position: 1) }

test "a message that's listed alike for two stretches of time is whole" {
  Peers.messages = [m2_held()]
  Peers.receipts = [receipt("b1", 10h), receipt("b2", 10h + 24h * 12)]
  with_servers(() => {
    expect rows(run_day().stdout).contains("(all) 1 1 0 0 0 1.6000 ")
  })
}

test "a price that differs in any one of a message's lists stops the run" {
  var listings = List.filled(3, m2_held())
  listings[each(2, 1, 0)].price_per_part = 5
  Peers.gateway_lists(listings)
  with_servers(() => expect_stop(run_day(), ["m2"]))
}

test "the fuller listing is used, even if the gateway leaves a part out when it's asked again" {
  Peers.receipts = [receipt("b1", 10h), receipt("b2", 10h + 24h * 12)]
  Peers.gateway_lists([m2_held(), m2_with([0]), m2_with([0])])
  with_servers(() => {
    expect rows(run_day().stdout).contains("(all) 1 1 0 0 0 1.6000 ")
  })
}
