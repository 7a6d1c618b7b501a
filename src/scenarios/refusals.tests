// The options, settings and files that end a run with 2, before any call.
import server/scenarios { CommandResult, Peers, checkpoint, run_command, write_file }
import ../samples { gsm_json }
import ./command { run_day, with_servers }
import ./servers

with scenarios, Peers = servers.with_sample_day()

const tables_json = `
  {"basic": "abEUR'. ", "extension": "€[",
   "gsm": {"single": 160, "per_part": 153}, "unicode": {"single": 70, "per_part": 67}}
  `

// ## Options, tables and settings

test "bad options and tables are refused before any call" {
  with_servers(() => {
    since = checkpoint()
    expect run_day("--through 2027-01-07").exit_code == 2
    expect run_day("--tolerance=-1s").exit_code == 2
    expect run_command("2027-02-30 --tables gsm.json").exit_code == 2
    expect run_command("2027-01-08 --tables missing.json").exit_code == 2

    write_file("gsm.json", gsm_json.replace("153", "1"))
    expect run_day().stderr.contains("per_part must be at least 2")
    write_file("gsm.json", gsm_json.replace("€", "a"))
    expect run_day() == CommandResult {
      exit_code: 2,
      stderr: "whole-text: U+0061 a is in both of the character tables\n",
    }

    expect since.outgoing_calls("GET").is_empty()
  })
}

test "days and a tolerance that reach such a time are refused before any call" {
  with_servers(() => {
    options = each("0000-01-01", "9999-12-31 --tolerance 1h", "2027-01-08 --tolerance 9000000h")
    expect run_command("{options} --tables gsm.json")
      is CommandResult { exit_code: 2, stdout: "", .. }
    expect Peers.calls == 0
    expect run_command(
      "0000-01-02 --through 9999-12-31 --tolerance 59m --tables gsm.json"
    ).exit_code == 0
  })
}

test "a missing setting is named, and ends the run with 2" {
  missing = each("GATEWAY_URL", "GATEWAY_TOKEN", "CARRIER_URL", "CARRIER_TOKEN")
  with_servers(without: missing, () => {
    run = run_day()
    expect run.exit_code == 2 and run.stdout == "" and run.stderr.contains(missing)
  })
}

test "the first fault in the options or the files is the one that's named" {
  wide_parts = tables_json.replace(`"per_part": 67`, `"per_part": 71`)
  no_extension = tables_json.replace(`"extension": "€[",`, "")
  in_both = tables_json.replace(`"abEUR'. "`, `"abEUR'. ["`)
  basic = `[{"from": "a", "to": "b"}]`
  with_note = `[{"from": "’", "to": "'"}, {"from": "…", "to": "...", "note": "dots"}, {"from": "a", "to": "b"}]`
  (tables, file, options, error) = each(
    (wide_parts[..], basic, "", "per_part"),
    (no_extension[..], basic, "", "extension"),
    (in_both[..], basic, "--replacements replacements.json", "U+005B"),
    (tables_json, with_note, "--replacements replacements.json", "U+2026"),
    (tables_json, basic, "--replacements replacements.json --customer=-x", "U+0061"),
    (tables_json, basic, "--customer duka --customer ''", "empty"),
  )
  with_servers(without: "GATEWAY_URL", () => {
    write_file("tables.json", tables)
    write_file("replacements.json", file)
    run = run_command("2027-01-08 --tables tables.json {options}")
    expect run is CommandResult { exit_code: 2, stdout: "", .. }
    expect run.stderr.contains(error)
  })
}

// ## The replacements file

test "a bad replacement is named by its code, before the servers' settings are looked at" {
  (file, error) = each(
    (
      `[{"from": "’", "to": "'"}, {"from": "a", "to": "b"}]`,
      `replacement 2 (U+0061 a): "from" is a basic character`,
    ),
    (
      `[{"from": "’", "to": "'"}, {"from": "…", "to": "..."}, {"from": "’", "to": "'"}]`,
      `replacement 3 (U+2019 ’): "from" is listed twice`,
    ),
    (
      `[{"from": "€", "to": "EUR"}, {"from": "£", "to": "€"}]`,
      `replacement 2 (U+00A3 £): "to" has a character that isn't basic`,
    ),
    (
      `[{"from": "’", "to": "aaaaaaaaaaaaaaaaaaaa"}, {"from": "…", "to": "....................."}]`,
      `replacement 2 (U+2026 …): "to" has more than 20 characters`,
    ),
    (`[{"from": "’’", "to": ""}]`, `replacement 1: "from" must be one character`),
  )
  with_servers(without: "GATEWAY_URL", () => {
    write_file("tables.json", tables_json)
    write_file("replacements.json", file)
    expect run_command("2027-01-08 --tables tables.json --replacements replacements.json")
      == CommandResult { exit_code: 2, stderr: "whole-text: {error}\n" }
  })
}

test "a replacements file that's missing or isn't a list is refused, but after the tables" {
  with_servers(() => {
    write_file("object.json", "\{}")
    option = "--replacements {each("missing.json", "object.json")}"
    expect run_day(option) is CommandResult { exit_code: 2, stdout: "", .. }
    expect Peers.calls == 0

    write_file("gsm.json", gsm_json.replace("€", "a"))
    expect run_day(option).stderr.contains("both of the character tables")
  })
}

// ## A customer's name

test "an empty name is refused before either file is read" {
  options = each("", "--json --replacements replacements.json")
  has_files = each(true, false)
  with_servers(() => {
    if has_files {
      write_file("tables.json", tables_json)
      write_file("replacements.json", `[{"from": "a", "to": "b"}]`)
    }

    run = run_command("2027-01-08 --tables tables.json {options} --customer ''")
    expect run is CommandResult { exit_code: 2, stdout: "", .. }
    expect run.stderr.contains("--customer") and run.stderr.contains("empty")
  })
}

test "a name with U+FFFD is refused before either file is read, and one with a whole emoji isn't" {
  (tables, options, error) = each(
    (tables_json, "--customer duka\u{fffd}", "U+FFFD"),
    (
      tables_json,
      "--json --replacements replacements.json --customer 'Umoja \u{fffd} Sacco'",
      "U+FFFD",
    ),
    ("\{", "--customer=\u{fffd}", "U+FFFD"),
    (tables_json, "--customer duka🎉 --replacements replacements.json", "U+0061"),
  )
  with_servers(() => {
    write_file("tables.json", tables)
    write_file("replacements.json", `[{"from": "a", "to": "b"}]`)
    run = run_command("2027-01-08 --tables tables.json {options}")
    expect run is CommandResult { exit_code: 2, stdout: "", .. }
    expect run.stderr.contains(error)
  })
}

test "a customer's report is refused for what any other would be" {
  (options, error) = each(
    ("--customer 'Umoja Sacco' --through 2027-01-07", "--through"),
    ("--customer Ũmoja --replacements replacements.json", "U+0061"),
    ("--customer --json", "needs a value"),
  )
  with_servers(() => {
    write_file("tables.json", tables_json)
    write_file("replacements.json", `[{"from": "a", "to": "b"}]`)
    run = run_command("2027-01-08 --tables tables.json {options}")
    expect run is CommandResult { exit_code: 2, stdout: "", .. }
    expect run.stderr.contains(error)
  })
}
