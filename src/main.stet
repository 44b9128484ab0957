// exit-refunds [--json] [FILE]
//
// Reads a village's records, and prints the plan for paying its departed residents.
import cli
import io
import json
import system
import ./plan { Plan }
import ./records { Village }
import ./report { report }

// Plans a retirement village's exit refunds, from its records in FILE or on standard input.
data Options {
  file: cli.File?,
  json: Bool,  // print the plan as JSON
}

Options is cli.Cli { file as "FILE" }

// The ways that a run can fail. Each one holds the message for the user.
type Failure = bad_records(Text) | read_failed(Text) | write_failed(Text)

fn run(options: Options) {
  input = io.reader_or_stdin(options.file?.path()).read_all() catch e {
    fail Failure.read_failed("{e}")
  }

  // An unknown field is refused, since a misspelled "guarantee" would silently drop a promise.
  plan = Plan.of(json.decode_strict<Village>(input)) catch e { fail Failure.bad_records("{e}") }
  output = if options.json { "{json.pretty(json.encode(plan))}\n" } else { report(plan) }
  io.with_stdout(printer => printer(output)) catch e {
    fail Failure.write_failed("the output is incomplete: {e.text()}")
  }
}

// Prints the message on standard error, with any control characters escaped, and returns the code.
fn report_error(exit_code: u8, message: Str) -> u8 {
  io.report(exit_code, "exit-refunds: {system.unquoted_line(message)}")
}

fn main() -> u8 {
  options = cli.read<Options>("exit-refunds") catch e { return cli.report(e) }
  run(options) catch failure {
    return match failure {
      :bad_records(message) => report_error(1, message)
      :read_failed(message) => report_error(2, message)
      :write_failed(message) => report_error(3, message)
    }
  }

  0
}
