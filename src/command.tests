// Runs the real command on a simulated machine, for the tests of any module.
import server/scenarios { CommandResult, run_command }
import ./main

// In the scene, the pattern is in the file `p`, and the wall is in `w`.
pub fn with_files(pattern: [u8], wall: [u8], scene: fn()) {
  scenarios.run(main.main, autostart: false, files: [("p", pattern), ("w", wall)], scene)
}

pub fn run_on(pattern: [u8], wall: [u8], options: Str = "") -> CommandResult {
  var run = CommandResult {}
  with_files(pattern, wall, () => { run = run_command("p w {options}") })
  run
}

pub fn printed(stdout: Str, exit_code: u8 = 0) -> CommandResult {
  CommandResult { exit_code, stdout }
}

pub fn refusal(message: Str) -> CommandResult {
  CommandResult { exit_code: 2, stderr: "stonelist: {message}\n" }
}
