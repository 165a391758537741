// Runs the real main on a simulated machine. The tests of `rank` and `search` are in end_to_end/,
// with a file for each subject, and they share these helpers.
import server/scenarios { CommandResult, run_command }

pub fn with_tool(scene: fn()) {
  scenarios.run(main, autostart: false, files: [("codes", "# Ours\r\n\r\nsmall = 7,5\r\n")], scene)
}

pub fn refused(message: Str) -> CommandResult {
  CommandResult { exit_code: 2, stderr: "convrank: {message}\n" }
}

// Returns the run's budget and its exit code, once it's seen that the report is as it is without
// one.
pub fn budget_of(command: Str, options: Str) -> (Text, Int) {
  outcome = run_command("{command} {options}")
  budget = outcome.stdout.strip_prefix("{run_command(command).stdout}\n")
    else panic("the report has changed: {outcome.stderr}")
  (budget, outcome.exit_code)
}

test "encode prints the sent bits" with scenarios {
  with_tool(() => {
    expect run_command("encode 7,5 101100") == CommandResult { stdout: "111000010111\n" }
    expect run_command("encode 171,133/110,101 1011000000")
      == CommandResult { stdout: "11101001000011\n" }
    expect run_command("encode 7,5 102") == refused("a message is written in 0s and 1s")
    expect run_command("encode 7,0 1") == refused("7,0: a tap pattern of 0 taps nothing")
  })
}
