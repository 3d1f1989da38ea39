// upkeep REQUIREMENTS LOG [--on DATE] [--details]
import cli
import io
import system
import time { Date }
import upkeep
import zone
import upkeep/input
import upkeep/report

// Reports each credential as current, in grace or lapsed, with the hours that it still needs.
data Options {
  requirements: cli.File,  // the credentials, as JSON
  log: cli.File,           // the completed courses, as CSV
  on: Date?,               // report as of this day, and not today
  details: Bool,           // show where each course's hours went
}

Options is cli.Cli {
  requirements as "REQUIREMENTS", log as "LOG", on as "--on DATE"
}

type Failure { exit_code: u8, message: Text }

const invalid_input = 1
const cannot_start = 2
const output_lost = 3

fn read_file(file: cli.File) -> Text {
  io.read_text(file.path()) catch e { fail Failure { exit_code: cannot_start, message: "{e}" } }
}

fn local_date() -> Date {
  here = zone.local(system.time_zone()) catch e {
    fail Failure { exit_code: cannot_start, message: "{e}" }
  }

  here.to_local(Clock.now()).date
}

fn run(options: Options) {
  requirements_text = read_file(options.requirements)
  log_text = read_file(options.log)
  today = options.on else local_date()

  credentials = input.read_credentials(requirements_text) catch e {
    fail Failure { exit_code: invalid_input, message: "in the requirements: {e}" }
  }

  log = input.read_log(log_text) catch e {
    fail Failure { exit_code: invalid_input, message: "in the log: {e}" }
  }

  input.check_lists(log, credentials) catch e {
    fail Failure { exit_code: invalid_input, message: "in the log: {e}" }
  }

  statements = upkeep.statements(credentials, log, today) catch e {
    fail Failure { exit_code: invalid_input, message: "in the requirements: {e}" }
  }

  io.write_stdout(report.text(statements, log, today, options.details)) catch e {
    fail Failure { exit_code: output_lost, message: "the report is incomplete: {e}" }
  }
}

fn main() -> u8 {
  options = cli.read<Options>("upkeep") catch e { return cli.report(e) }
  run(options) catch failure {
    return io.report(failure.exit_code, "upkeep: {system.unquoted_line(failure.message)}")
  }

  0
}
