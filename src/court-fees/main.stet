// The command that drives the library. It exits with 1 if the input is refused, 2 for a wrong
// option or a file that can't be read, and 3 if the output was lost.
import cli
import court_fees { Lawsuit, Schedule }
import io
import json { Json }
import system
import court_fees/explanation

// Works out a lawsuit's value, and the fees payable to each office.
data Options {
  schedule: cli.File,  // the court's fee schedule, in JSON
  lawsuit: cli.File,   // the parties and claims, in JSON
  as_json: Bool,       // print the assessment as JSON
}

Options is cli.Cli {
  schedule as "SCHEDULE", lawsuit as "LAWSUIT", as_json as "--json"
}

data Failure { exit_code: u8, message: Text }

// Reading is strict, since a misspelled field that was skipped could change the fee.
fn read_json<T: Json + Owned>(file: cli.File) -> T {
  contents = io.read(file.path()) catch e { fail Failure { exit_code: 2, message: e.unquoted() } }
  json.decode_strict<T>(contents) catch e {
    fail Failure { exit_code: 1, message: "{file.path()}: {e}" }
  }
}

fn format_fees(lawsuit: Lawsuit, schedule: Schedule, as_json: Bool) -> Text {
  if not as_json { return explanation.explain(lawsuit, schedule) }
  json.pretty(json.encode(court_fees.assess(lawsuit, schedule))) + "\n"
}

fn run(options: Options) {
  schedule = read_json<Schedule>(options.schedule)
  lawsuit = read_json<Lawsuit>(options.lawsuit)
  output = format_fees(lawsuit, schedule, options.as_json) catch e {
    fail Failure { exit_code: 1, message: "{e}" }
  }

  io.with_stdout(print => print(output)) catch e {
    fail Failure { exit_code: 3, message: "the output is incomplete: {e.text()}" }
  }
}

fn main() -> u8 {
  options = cli.read<Options>("court-fees") catch e { return cli.report(e) }
  run(options) catch failure {
    return io.report(failure.exit_code, "court-fees: {system.unquoted_line(failure.message)}")
  }

  0
}
