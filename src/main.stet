// The command: reads a plan, and prints how its lineups compare.
import cli
import io
import system
import ./contest { Contest }
import ./lineups
import ./plan { Plan }
import ./plan_file
import ./report

// Compares lineups for a bucket chain.
data Options {
  plan: cli.File,
  all: Bool,  // list every lineup that was tried
}

Options is cli.Cli { plan as "PLAN" }

// Each case holds the message for the user.
type Failure = bad_plan(Text) | read_failed(Text) | write_failed(Text)

fn read_plan(file: cli.File) -> Plan {
  text = io.read_text(file.path()) catch e { fail Failure.read_failed("{e}") }
  plan_file.parse(text) catch mistake {
    place = if mistake.line is some(line) { "{file.text()}:{line}" } else { "{file.text()}" }
    fail Failure.bad_plan("{place}: {mistake.message}")
  }
}

fn run(options: Options) {
  plan = read_plan(options.plan)
  contest = Contest(plan, lineups.candidates(plan))
  io.with_stdout(add => add(report.text(plan, contest, options.all))) catch e {
    fail Failure.write_failed("the report is incomplete: {e.text()}")
  }
}

fn report_error(exit_code: u8, message: Str) -> u8 {
  io.report(exit_code, "bucket-chain: {system.unquoted_line(message)}")
}

fn main() -> u8 {
  options = cli.read<Options>("bucket-chain") catch e { return cli.report(e) }
  run(options) catch failure {
    return match failure {
      :bad_plan(message) => report_error(1, message)
      :read_failed(message) => report_error(2, message)
      :write_failed(message) => report_error(3, message)
    }
  }

  0
}
