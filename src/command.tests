// Runs the real main on a simulated machine, for the tests of what the command prints.
import json
import server/scenarios { CommandResult, run_command }
import ./job { Job }
import ./main

// `scene` can call `run_command` as often as it likes.
pub fn with_tool(scene: fn()) { scenarios.run(main.main, autostart: false, scene) }

pub fn refused(message: Str) -> CommandResult {
  CommandResult { exit_code: 2, stderr: "holdplan: {message}\n" }
}

pub fn expect_output(job: Job, options: Str, exit_code: u8, stdout: Str) {
  with_tool(() => {
    expect run_command("- {options}", input: json.encode(job))
      == CommandResult { exit_code, stdout }
  })
}

pub fn expect_refusal(job: Job, message: Str) { expect_json_refusal(json.encode(job), message) }

// This is for a mistake that a `Job` can't hold.
pub fn expect_json_refusal(input: Str, message: Str) {
  with_tool(() => { expect run_command("-", input: input) == refused(message) })
}
