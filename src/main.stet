// The command, which reads a request as JSON and prints its plan.
import cli
import io
import json
import system
import ./planner
import ./request { Request }
import ./summary { summarize }

// Shares a newsletter's readers among proposed tests. Reads a request from FILE or standard input,
// and prints the plan as JSON.
data Options {
  file: cli.File?,
  summary: Bool,  // print a line about each test instead
}

Options is cli.Cli { file as "FILE" }

fn report_error(exit_code: u8, message: Str) -> u8 {
  io.report(exit_code, "readers: {system.unquoted_line(message)}")
}

fn main() -> u8 {
  options = cli.read<Options>("readers") catch e { return cli.report(e) }
  input = io.reader_or_stdin(options.file?.path()).read_all() catch e {
    return report_error(2, "{e}")
  }

  // If unknown fields were skipped, a misspelled "history" would cut every rest period short.
  request = json.decode_strict<Request>(input) catch e { return report_error(1, "{e}") }
  plan = planner.make_plan(request) catch e { return report_error(1, "{e}") }
  output = if options.summary { summarize(plan) } else { json.pretty(json.encode(plan)) + "\n" }
  io.write_stdout(output) catch e { return report_error(3, "the plan is incomplete: {e}") }

  0
}
