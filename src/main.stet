// records-standing RULES HISTORY
//
// Reads the two files, and prints where each requested item stands. It changes nothing.
import cli
import io
import json
import system
import time { Date }
import zone
import ./history
import ./report
import ./rulebook
import ./standing

// Shows where each item of each public records request stands, and what can be appealed.
data Options {
  rules: cli.File,  // each jurisdiction's deadlines, in JSON
  history: cli.File,  // the requests and what has happened to them, in JSON
  on: Date?,  // report as of this day, and not today
  within: Size = standing.default_warning_days,  // warn of your own deadlines this many days ahead
  as_json: Bool,  // print JSON, for other programs
}

Options is cli.Cli {
  rules as "RULES",
  history as "HISTORY",
  on as "--on DATE",
  within as "--within DAYS",
  as_json as "--json"
}

data BadInput { message: Text }

fn read_file(file: cli.File) -> List<u8> {
  io.read(file.path()) catch e { fail BadInput { message: "{e}" } }
}

// Returns the local date, since UTC's may be a day out on the last day to appeal.
fn today() -> Date {
  local = zone.local(system.time_zone()) catch e {
    fail BadInput { message: "{e}, so give the day with --on" }
  }

  local.to_local(Clock.now()).date
}

fn run(options: Options) -> Text {
  rules_source = read_file(options.rules)
  history_source = read_file(options.history)
  on = options.on else today()

  book = rulebook.read(rules_source) catch e { fail BadInput { message: "{options.rules}: {e}" } }
  result = standing.assess(book, history.read(history_source), on, options.within) catch e {
    fail BadInput { message: "{options.history}: {e}" }
  }

  if options.as_json { json.pretty(json.encode(result)) + "\n" } else { report.write(result) }
}

fn main() -> u8 {
  options = cli.read<Options>("records-standing") catch e { return cli.report(e) }
  output = run(options) catch e {
    return io.report(2, "records-standing: {system.unquoted_line(e.message)}")
  }

  io.write_stdout(output) catch e {
    return io.report(3, "records-standing: output was lost: {e}")
  }

  0
}
