// Runs the real main on a simulated machine. Each command's tests are in src/command_tests/, and
// the samples, coders and other helpers that tests share are in src/fixtures/.

import server/scenarios { CommandResult }

pub fn with_tool(scene: fn()) { scenarios.run(main, autostart: false, scene) }

// What a run gives if it prints only this message, on standard error.
pub fn refusal(exit_code: u8, message: Str) -> CommandResult {
  CommandResult { exit_code, stderr: "flashconf: {message}\n" }
}
