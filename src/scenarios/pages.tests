// Which pages and records are read, and which stop the run.
import json
import server/scenarios { Behavior, CommandResult, Peers, set_peer_behavior }
import ../fake_http { page_json }
import ../samples { m1, m2 }
import ./command { expect_stop, json_member, run_day, with_servers }
import ./servers { said }

with scenarios, Peers = servers.with_sample_day()

// ## Bad pages

test "a reply that isn't a page ends the run" {
  with_servers(() => {
    set_peer_behavior(each("gateway", "carrier"), Behavior {
      body: each("<html>", `{}`, `{"items":[`),
    })

    expect run_day() is CommandResult { exit_code: 1, stdout: "", .. }
  })
}

test "a page may have 16 MiB, and no more" {
  (extra, exit_code) = each((0, 0), (1, 1))
  page = page_json([]).pad_end((16 << 20) + extra)
  with_servers(() => {
    set_peer_behavior("carrier", Behavior { body: page })
    expect run_day().exit_code == exit_code
  })
}

// ## Where a list ends

test "a page with no next stops the run" {
  (name, body) = each(
    ("gateway", `{"items":[` + json.encode(m1()) + `],"next_cursor":"1"}`),
    ("carrier", `{"items":[]}`),
  )
  Peers.scripts[name] = [body]
  with_servers(() => expect_stop(run_day(), ["the {name}'s", "next"]))
}

fn empty_pages(count: Size, prefix: Str) -> List<Text> {
  List.filled_by(count, i => page_json([], "{prefix}{i}"))
}

test "there may be 99 empty pages in a row, and a hundredth if it ends the list" {
  Peers.scripts["gateway"] = empty_pages(99, "a")
    + [page_json([json.encode(m1())], "b")]
    + empty_pages(99, "c")
    + [page_json([])]
  with_servers(() => {
    expect json_member("totals").starts_with(`{"messages":1,`)
    expect Peers.scripts["gateway"].is_empty()
  })
}

test "any other hundredth empty page stops the run, and no more are asked for" {
  name = each("gateway", "carrier")
  Peers.scripts[name] = empty_pages(101, "a") + [page_json([])]
  with_servers(() => {
    expect_stop(run_day(), ["the {name}'s", "100 empty pages"])
    expect Peers.scripts[name].size == 2
  })
}

// ## Bad records

test "a bad message is named, with its field" {
  bad = json.encode(m2()).replace("0.8000", "0.123456")
  Peers.scripts["gateway"] = [page_json([json.encode(m1()), bad])]
  with_servers(() => expect_stop(run_day(), ["m2", "items[1].price_per_part"]))
}

test "a receipt whose status isn't a string is named, even beside the day" {
  good = said("zz", "DELIVRD", each(10h, 24h + 30m))
  status = each(`,"status":null`, `,"status":2`, `,"status":["DELIVRD"]`, "")
  Peers.scripts["carrier"] = [page_json([good.replace(`,"status":"DELIVRD"`, status)])]
  with_servers(() => expect_stop(run_day(), ["zz", "status"]))
}
