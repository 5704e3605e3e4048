// Runs the real main on a simulated machine. The tests that do so are in src/command/, by subject.
import server/scenarios { CommandResult, run_command }

// Runs a test's commands on a machine where the file `shawl` has this pattern.
pub fn with_pattern(text: Str, scene: fn()) {
  scenarios.run(main, autostart: false, files: [("shawl", text)], scene)
}

pub fn expect_output(arguments: Str, lines: Str) {
  expect run_command(arguments) == CommandResult { stdout: lines + "\n" }
}

pub fn expect_refusal(arguments: Str, message: Str) {
  expect run_command(arguments) == CommandResult { exit_code: 2, stderr: "stitches: {message}\n" }
}
