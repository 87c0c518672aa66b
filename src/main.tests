// What the tests in src/command/ share. They run the real main on a simulated machine, and each
// file there has one subject.
import server/scenarios { CommandResult }

pub fn with_tool(scene: fn()) { scenarios.run(main, autostart: false, scene) }

pub fn success(stdout: Str) -> CommandResult { CommandResult { exit_code: 0, stdout } }
pub fn unfinished(stdout: Str) -> CommandResult { CommandResult { exit_code: 1, stdout } }

pub fn refusal(message: Str) -> CommandResult {
  CommandResult { exit_code: 2, stderr: "progress: {message}\n" }
}

// One record goes round once at `step`, and then crosses a link to `sink`.
pub const one_loop = """
  worker a
  worker b
  operator step on a
  operator sink on b takes 3
  loop step to step
  exit step to sink
  batch 7 into step loops 1

  """
