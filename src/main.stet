// whole-text DAY [--through DAY] --tables FILE [--replacements FILE] [--customer NAME]
//
// Reports which of a day's text messages arrived whole, and what their wording added to the bill.
// GATEWAY_URL and CARRIER_URL say where the two servers are, and GATEWAY_TOKEN and CARRIER_TOKEN
// are their tokens.
import cli
import io
import json
import settings
import system
import time
import ./audit { Audit }
import ./carrier
import ./code_points
import ./gateway
import ./gathering
import ./json_report
import ./listing
import ./matching { Tolerance }
import ./narrowing
import ./period
import ./replacements { BadEntry, Replacements }
import ./summary
import ./text_report
import ./wording { Tables, TablesFile }

type CustomerName = Text
  where not it.is_empty(), "can't be empty",
    not system.raw_name_bytes(it).contains("\u{fffd}"),
    "can't contain U+FFFD, which may stand for several customers' names"

// Reports which text messages arrived whole, and what their wording added to the bill.
data Options {
  day: time.Date,             // the day to report on, in Kenyan time, such as 2027-01-08
  through: time.Date?,        // go on to the end of this day
  tables: cli.File,           // the character tables
  replacements: cli.File?,    // advise on rewording, with the replacements in this file
  customer: CustomerName?,    // report on this customer's messages alone
  tolerance: Tolerance = 2m,  // how far the servers' times for one submission may differ
  messages: Bool,             // list every message too
  json: Bool,                 // print everything as JSON
} where day <= (through else day), "--through is before DAY"

Options is cli.Cli {
  day as "DAY", through as "--through DAY", customer as "--customer NAME"
}

// The ways that a run can fail. Each one holds the message for the user.
type Failure = server_failed(Text) | bad_setup(Text) | output_lost(Text)

fn read_tables(file: Path) -> Tables {
  listed = settings.json_file<TablesFile>(file) catch e { fail Failure.bad_setup("{e}") }
  Tables.new(listed) catch e {
    fail Failure.bad_setup("{code_points.describe(e.character)} is in both of the character tables")
  }
}

fn read_replacements(file: Path, tables: Tables) -> Replacements {
  contents = io.read(file) catch e { fail Failure.bad_setup("{e}") }
  replacements.parse(contents, tables) catch e {
    fail Failure.bad_setup(match e {
      json.Error(reason) => "the replacements aren't a JSON list: {reason}"
      BadEntry(bad) => {
        named: Text = if bad.character is some(from) {
          " ({code_points.describe(from)})"
        } else {
          ""
        }

        "replacement {bad.number}{named}: {bad.problem.message}"
      }
    })
  }
}

// What's written is the whole audit, or the part of it that's the chosen customer's.
spec fn is_asked_for(written: Audit, report: Audit, customer: CustomerName?) -> Bool {
  match customer {
    none => written == report
    some(name) => narrowing.is_narrowed(written, report, system.raw_name_bytes(name))
  }
}

// The chosen customer, if there is one, could be handed all of it. A message whose customer was
// read with U+FFFD could be somebody else's, since the gateway may have written any half of an
// emoji.
spec fn is_discreet(written: Audit, customer: CustomerName?) -> Bool {
  if customer is some(name) {
    written.carrier_notes is none and every finding in written.findings {
      finding.customer.bytes == system.raw_name_bytes(name)
        and not finding.customer.bytes.contains("\u{fffd}")
    }
  }
}

// No report is printed from half of the data. Nothing else is printed, apart from the help.
claim before io.write_stdout(_) { gathering.gather returned _ and listing.nothing_failed() }
claim never uses Stdout except [io.write_stdout, cli.read, cli.report]

fn run(options: Options) {
  // What's printed is the audit of all that was read, for the days and the tolerance that were
  // chosen.
  claim before audit.audit(days, messages, receipts, tables, tolerance, listed) {
    days == period.kenyan_days(options.day, options.through else options.day)
      and tolerance == options.tolerance
      and any read_tables(_) returned supplied { identical(supplied, tables) }
      and (listed is none) == (options.replacements is none)
      and if listed is some(used) {
        any read_replacements(_, _) returned supplied { identical(supplied, used) }
      }
      and any gathering.gather(_, _, asked, margin) returned records {
        asked == days
          and margin == tolerance
          and messages == records.messages
          and receipts == records.receipts
      }
  }

  claim before io.write_stdout(output) {
    any audit.audit(_, _, _, _, _, _) returned report {
      if options.json {
        any json_report.write(written) returned text {
          is_asked_for(written, report, options.customer) and text.bytes == output
        }
      } else {
        any text_report.write(written, _) returned text {
          is_asked_for(written, report, options.customer) and text.bytes == output
        }
      }
    }
  }

  // Neither format is even given another customer's message, or anything about other receipts.
  claim before json_report.write(written) { is_discreet(written, options.customer) }
  claim before text_report.write(written, _) { is_discreet(written, options.customer) }

  // The sums for each costly character rely on this.
  claim every audit.audit(_, _, _, _, _, _) returned report { summary.blames_once(report.findings) }

  tables = read_tables(options.tables.path())
  listed = options.replacements.map(file => read_replacements(file.path(), tables))
  (our_server, their_server) = (gateway.from_env(), carrier.from_env()) catch e {
    fail Failure.bad_setup("{e}")
  }

  days = period.kenyan_days(options.day, options.through else options.day)
  if not gathering.can_gather(days, options.tolerance) {
    fail Failure.bad_setup("the days and --tolerance reach times that RFC 3339 can't write")
  }

  records = gathering.gather(our_server, their_server, days, options.tolerance) catch e {
    fail Failure.server_failed("can't read {e.source}: {e.reason.operator_message()}")
  }

  var report =
    audit.audit(days, records.messages, records.receipts, tables, options.tolerance, listed)

  // A few code points are escaped in an argument, so the name is compared as it was typed.
  if options.customer is some(name) { narrowing.narrow(edit report, system.raw_name_bytes(name)) }

  output = if options.json {
    json_report.write(report)
  } else {
    text_report.write(report, options.messages)
  }

  io.write_stdout(output) catch e { fail Failure.output_lost("the report is incomplete: {e}") }
}

fn main() -> u8 {
  options = cli.read<Options>("whole-text") catch e { return cli.report(e) }
  run(options) catch failure {
    (exit_code, message): (u8, Text) = match failure {
      :server_failed(message) => (1, message)
      :bad_setup(message) => (2, message)
      :output_lost(message) => (3, message)
    }

    return io.report(exit_code, "whole-text: {system.unquoted_line(message)}")
  }

  0
}
