// These tests run the real main on a simulated machine.
import server/scenarios { CommandResult, run_command }

fn with_tool(scene: fn()) { scenarios.run(main, autostart: false, scene) }

fn refused(message: Str) -> CommandResult {
  CommandResult { exit_code: 2, stderr: "convrank: {message}\n" }
}

test "encode prints the sent bits" with scenarios {
  with_tool(() => {
    expect run_command("encode 7,5 101100") == CommandResult { stdout: "111000010111\n" }
    expect run_command("encode 7,5 102") == refused("a message is written in 0s and 1s")
    expect run_command("encode 7,0 1") == refused("7,0: a tap pattern of 0 taps nothing")
  })
}
