// The carrier uses a status word that we don't know.
import json
import server/scenarios { CommandResult, Peers }
import ../delivery { Status }
import ../fake_http { page_json }
import ../message { Message }
import ../report_rows { rows }
import ../samples { audit_day, m1, m2, midnight, receipt, with_try_at }
import ../text_report
import ./command { json_member, run_day, with_servers }
import ./servers { said }

with scenarios, Peers = servers.with_sample_day()

test "an unknown word beside the day, that fits no part, leaves no trace" {
  Peers.messages = [m1()]
  Peers.carrier_says([said("a1", "DELIVRD"), said("zz", "BUFFRED", 24h + 30m)])
  with_servers(() => {
    expect run_day() == CommandResult {
      stdout: text_report.write(audit_day([m1()], [receipt("a1", 10h)]), lists_messages: false),
    }

    expect not run_day().stdout.contains("Status words")
    expect json_member("unknown_statuses") == "[]"
  })
}

test "unknown words settle nothing, and are counted by word" {
  Peers.messages = [m1(), m2()]
  Peers.carrier_says([
    said("a1", "BUFFRED"),
    said("a1", "DELIVRD"),
    said("b1", "DELIVRD"),
    said("b2", "delivrd"),
    said("zz", "BUFFRED"),
  ])
  with_servers(() => {
    expect rows(run_day("--messages").stdout).ends_with("""
      duka m1 whole gsm 1/1 0.0000
      duka m2 unresolved gsm 1/2 0.0000

      Status words that weren't understood
      Word Receipts
      BUFFRED 2
      delivrd 1

      Receipts that fit no part: 1
      Receipts that fit several parts or tries, and weren't used: 0
      """)
    expect json_member("messages").contains(`{"number":2,"state":"in_transit"}`)
  })
}

test "an unknown word after midnight is counted if it fits a part of the day's messages" {
  late = with_try_at(Message { ..m1(), accepted_at: midnight() + 24h - 1s }, 24h + 5s)
  Peers.messages = [late]
  Peers.carrier_says([said("a1", "FAILED", 24h + 5s)])
  with_servers(() => {
    expect run_day("--messages").stdout.contains("m1       unresolved")
    expect json_member("unknown_statuses") == `[{"status":"FAILED","receipts":1}]`
  })
}

type KnownWord = delivrd | undeliv | expired | rejectd | deleted | enroute | acceptd | unknown
type DrawnWord = lower_case(KnownWord) | with_more(KnownWord, Char) | any_text(Text)

test "an unknown word does just what UNKNOWN does, whatever else is said of its part" (
  drawn: DrawnWord,
  others: List<KnownWord>,
  is_first: Bool,
) {
  word: Text = match drawn {
    :lower_case(known) => known.name
    :with_more(known, more) => "{known.name.upper_ascii()}{more}"
    :any_text(text) => text
  }

  if KnownWord.all.any(known => known.name.upper_ascii() == word) { return }
  rest = others.first_items(3).map(known => said("a1", known.name.upper_ascii()))
  Peers.messages = [m1()]
  Peers.scripts["carrier"] = ["UNKNOWN", word[..]].map(status => {
    page_json(if is_first { [said("a1", status)] + rest } else { rest + [said("a1", status)] })
  })

  counted = json.object().put("status", word).put("receipts", 1).finish()
  with_servers(() => {
    usual = run_day("--json").stdout
    expect run_day("--json") == CommandResult {
      stdout: usual.replace(`"unknown_statuses":[]`, `"unknown_statuses":[` + counted + "]"),
    }
  })
}
