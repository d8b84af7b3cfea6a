// The command: reads a plan, prints how its lineups compare, and saves the picture.
import cli
import io
import system
import ./animation { Playback }
import ./contest { Contest }
import ./lineups
import ./picture
import ./plan { Plan }
import ./plan_file
import ./report

const default_out = "bucket-chain.svg"

type Minutes = Int where 1 <= it <= 24 * 60
type Factor = Int where 1 <= it <= 10_000

// Compares lineups for a bucket chain, and draws them at work.
data Options {
  plan: cli.File,
  out: cli.File?,      // where to save the picture, in place of bucket-chain.svg
  show: Minutes = 60,  // the picture shows at most this much of the run
  speed: Factor = 6,   // how many times faster than life it plays
  all: Bool,           // list every lineup that was tried
}

Options is cli.Cli {
  plan as "PLAN", out as "-o --out FILE", show as "--show MINUTES"
}

// Each case holds the message for the user.
type Failure = bad_plan(Text) | read_failed(Text) | out_is_plan | write_failed(Text)

fn read_plan(file: cli.File) -> Plan {
  text = io.read_text(file.path()) catch e { fail Failure.read_failed("{e}") }
  plan_file.parse(text) catch mistake {
    place = if mistake.line is some(line) { "{file.text()}:{line}" } else { "{file.text()}" }
    fail Failure.bad_plan("{place}: {mistake.message}")
  }
}

fn run(options: Options) {
  plan = read_plan(options.plan)
  out: Path = if options.out is some(file) { file.path() } else { default_out }
  is_plan = io.is_same_file(options.plan.path(), out) catch e { fail Failure.write_failed("{e}") }
  if is_plan { fail Failure.out_is_plan }

  contest = Contest(plan, lineups.candidates(plan))
  playback = Playback { shown: min(plan.time, options.show * 60_000), speed: options.speed }
  svg = picture.svg(contest, playback)
  is_printed = io.is_same_file(out, "/dev/stdout") catch e { fail Failure.write_failed("{e}") }
  io.save_or_print(out, add => add(svg)) catch e { fail Failure.write_failed("{e}") }

  saved = "\nSaved the picture as {options.out?.text() else default_out}\n"
  print_report(report.text(contest, options.all) + saved, is_printed)
}

// If the picture has taken standard output, the report goes to standard error.
fn print_report(text: Str, is_stdout_taken: Bool) {
  if is_stdout_taken {
    :done = Stderr.write(text) else fail Failure.write_failed("the report is incomplete")
  } else {
    io.with_stdout(add => add(text)) catch e {
      fail Failure.write_failed("the report is incomplete: {e.text()}")
    }
  }
}

fn report_error(exit_code: u8, message: Str) -> u8 {
  io.report(exit_code, "bucket-chain: {system.unquoted_line(message)}")
}

fn main() -> u8 {
  options = cli.read<Options>("bucket-chain") catch e { return cli.report(e) }
  run(options) catch failure {
    return match failure {
      :bad_plan(message) => report_error(1, message)
      :read_failed(message) => report_error(2, message)
      :out_is_plan => report_error(2, "the picture would overwrite the plan")
      :write_failed(message) => report_error(3, message)
    }
  }

  0
}
