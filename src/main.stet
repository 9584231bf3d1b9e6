// The command, which reads a job from JSON, plans it and prints the outcome.
import cli
import holdplan { Job, Outcome }
import io
import json
import system

// Orders a ship's pours and ballast discharges so that draft, trim and list stay within limits.
//
// Exits with 0 for a plan, 1 if no order works, 2 for refused input, 3 if the search gave up, and 4
// if the output couldn't be written.
data Options {
  job: cli.FileOrDash,                           // the job as JSON, or - for standard input
  max_tries: Size = holdplan.default_max_tries,  // steps to try, before a quarter as many in swaps
}

Options is cli.Cli { job as "JOB" }

fn exit_code(outcome: Outcome) -> u8 {
  match outcome {
    :planned(_) => 0
    :ends_outside_limits(_) | :too_big(_) | :no_order_works(_) => 1
    :gave_up(_) => 3
  }
}

// Reading is strict, since a misspelled "starboard" would otherwise put a pour on the centreline.
fn read_job(file: cli.FileOrDash) -> Job {
  json.decode_strict<Job>(io.reader_or_stdin(file.path()).read_all())
}

fn complain(code: u8, message: Str) -> u8 {
  io.report(code, "holdplan: {system.unquoted_line(message)}")
}

fn main() -> u8 {
  options = cli.read<Options>("holdplan") catch e { return cli.report(e) }
  job = read_job(options.job) catch e { return complain(2, "{e}") }
  outcome = holdplan.plan(job, options.max_tries) catch e { return complain(2, "{e}") }
  io.with_stdout(add => add(holdplan.describe(job, outcome))) catch e {
    return complain(4, "the output is incomplete: {e}")
  }

  exit_code(outcome)
}
