// Runs the real main against the fake servers, on a simulated network and clock.
import json
import server/scenarios { CommandResult, peer_address, run_command, write_file }
import ../main
import ../samples { audit_day, gsm_json, sample_messages, sample_receipts }
import ../text_report

pub fn with_servers(without: Str = "", scene: fn()) {
  variables: [Str] = [
    "GATEWAY_URL={peer_address("gateway")}",
    "GATEWAY_TOKEN=gateway-token",
    "CARRIER_URL={peer_address("carrier")}",
    "CARRIER_TOKEN=carrier-token",
  ]
  settings = variables.filter(variable => variable.cut('=').0 != without)
  scenarios.run(main.main, autostart: false, settings: settings, () => {
    write_file("gsm.json", gsm_json)
    scene()
  })
}

pub fn run_day(options: Str = "") -> CommandResult {
  run_command("2027-01-08 --tables gsm.json {options}")
}

pub fn json_member(name: Str) -> Text { json.parse(run_day("--json").stdout).at(name).json() }

// The run exited with 1 and no report, and its error has each of the words.
pub fn expect_stop(run: CommandResult, words: [Text]) {
  expect run is CommandResult { exit_code: 1, stdout: "", .. }
  for word in words { expect run.stderr.contains(word) }
}

pub fn sample_report(lists_messages: Bool = false) -> Text {
  text_report.write(audit_day(sample_messages(), sample_receipts()), lists_messages)
}
