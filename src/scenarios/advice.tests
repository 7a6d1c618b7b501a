// What to reword, and what that would save.
import json
import server/scenarios { CommandResult, Peers, write_file }
import ../message { Message }
import ../report_rows { rows }
import ../samples { letters, ready_replacements, receipt, replacements_json, sent, worded }
import ./command { run_day, with_servers }
import ./servers

with scenarios, Peers = servers.with_sample_day()

fn advised(options: Str = "", file: Str = replacements_json) -> Text {
  write_file("replacements.json", file)
  run = run_day("--replacements replacements.json {options}")
  expect run is CommandResult { exit_code: 0, stderr: "", .. }
  run.stdout
}

// The JSON of one member of each item in one of the report's lists.
fn advised_members(list: Str, name: Str) -> List<Text> {
  document = json.parse(advised("--json"))
  document.at(list).items().map(item => (item.get(name) else panic("each has it")).json())
}

test "each message gets the advice that saves most, whatever its outcome" {
  Peers.messages = [
    worded("m1", letters(100) + "’"),
    worded("m2", letters(150) + "’"),
    worded("m3", letters(100) + "“”’"),
    worded("m4", letters(100) + "’🎉"),
    worded("m5", letters(10) + "’"),
    Message { ..worded("m6", letters(100) + "’"), customer: "shule" },
  ]
  Peers.receipts = Peers.messages[1].tries.map(tried => receipt(tried.carrier_id, 10h, :failed))
  with_servers(() => {
    expect advised_members("messages", "outcome")[1] == `"failed"`
    expect advised_members("messages", "rewording") == [
      `{"characters":["’"],"parts":1,"saving":0.8000}`,
      `{"characters":["’"],"parts":1,"saving":1.6000}`,
      `{"characters":["’","“","”"],"parts":1,"saving":0.8000}`,
      "null",
      "null",
      `{"characters":["’"],"parts":1,"saving":0.8000}`,
    ]

    expect advised().contains("""
      What rewording would save
      Customer  Replace together              Messages  Saving
      duka      U+2019 ’                             2  2.4000
      duka      U+2019 ’, U+201C “, U+201D ”         1  0.8000
      shule     U+2019 ’                             1  0.8000
      (all)                                          4  4.0000

      Characters that have no replacement
      Customer  Characters  Messages  Wording left
      duka      U+1F389 🎉         1        0.8000
      (all)                        1        0.8000

      Receipts
      """)
  })
}

test "a reworded text is counted as any other, though it's longer or has extension characters" {
  Peers.messages = [
    worded("m1", letters(100) + "’["),
    worded("m2", letters(158) + "’["),
    worded("m3", letters(159) + "€"),
    worded("m4", letters(159) + "…"),
    worded("m5", letters(67) + "…🎉"),
    worded("m6", letters(152) + "\{" + letters(151) + "’"),
  ]
  with_servers(() => {
    expect advised_members("messages", "needed_parts") == ["2", "3", "2", "3", "1", "5"]
    expect advised_members("messages", "rewording") == [
      `{"characters":["’"],"parts":1,"saving":0.8000}`,
      `{"characters":["[","’"],"parts":1,"saving":1.6000}`,
      "null",
      `{"characters":["…"],"parts":2,"saving":0.8000}`,
      "null",
      `{"characters":["’"],"parts":3,"saving":1.6000}`,
    ]

    saved = [
      `{"characters":["’"],"messages":2,"amount":2.4000}`,
      `{"characters":["[","’"],"messages":1,"amount":1.6000}`,
      `{"characters":["…"],"messages":1,"amount":0.8000}`,
    ]
    expect advised_members("customers", "savings") == ["[{saved.join(",")}]"]
    expect advised_members("customers", "unreplaced")
      == [`[{"characters":["{"],"messages":1,"amount":0.8000}]`]
  })
}

test "a saving is of parts that were billed and needed, on the chosen days" {
  text = letters(150) + "’"
  Peers.messages = [
    Message { ..worded("m1", text), billed_parts: 5 },
    Message { ..worded("m2", text), billed_parts: 2 },
    Message { ..worded("m3", text), billed_parts: 1 },
    Message { ..worded("m4", text), price_per_part: 0 },
    sent("m5", text, 24h + 10m, ["1", "2", "3"]),
  ]
  with_servers(() => {
    expect advised_members("messages", "charges")[0].contains(`"overcharge":1.6000`)
    expect advised_members("messages", "rewording") == [
      `{"characters":["’"],"parts":1,"saving":1.6000}`,
      `{"characters":["’"],"parts":1,"saving":0.8000}`,
      "null",
      "null",
    ]

    expect advised_members("customers", "savings")
      == [`[{"characters":["’"],"messages":2,"amount":2.4000}]`]
    expect advised_members("customers", "unreplaced") == ["[]"]
  })
}

test "deleting can save more than the wording cost, but never leaves nothing" {
  Peers.messages = [worded("m1", letters(160) + "\u{200b}"), worded("m2", "\u{200b}".repeat(71))]
  with_servers(() => {
    expect advised_members("messages", "charges")[0].contains(`"wording_cost":0.8000`)
    expect advised_members("messages", "rewording")
      == ["\{\"characters\":[\"\u{200b}\"],\"parts\":1,\"saving\":1.6000}", "null"]
    expect rows(advised()).contains(
      "duka U+200B \u{200b} 1 1.6000\n(all) 1 1.6000\n\nCharacters that have no replacement: none\n"
    )

    expect rows(advised(file: "[]")).contains("""
      What rewording would save: none

      Characters that have no replacement
      Customer Characters Messages Wording left
      duka U+200B \u{200b} 2 1.6000
      (all) 2 1.6000
      """)
  })
}

test "a row of the text shows five characters with no replacement, and the JSON has them all" {
  Peers.messages = [
    worded("m1", letters(100) + "一丁丂七丄"),
    worded("m2", letters(100) + "一丁丂七丄丅"),
  ]
  with_servers(() => {
    file = ready_replacements.utf8_lossy()
    expect rows(advised(file: file)).contains("""
      Characters that have no replacement
      Customer Characters Messages Wording left
      duka U+4E00 一, U+4E01 丁, U+4E02 丂, U+4E03 七, U+4E04 丄 1 0.8000
      duka U+4E00 一, U+4E01 丁, U+4E02 丂, U+4E03 七, U+4E04 丄 and 1 more 1 0.8000
      (all) 2 1.6000
      """)

    duka = json.parse(advised("--json", file)).at("customers").items().list()[0]
    expect duka.at("unreplaced").items().map(row => row.at("characters").items().count()) == [5, 6]
  })
}
