// These tests run the real main on a simulated machine.
import server/scenarios { CommandResult, run_command }

fn with_tool(scene: fn()) { scenarios.run(main, autostart: false, scene) }

fn refusal(message: Str) -> CommandResult {
  CommandResult { exit_code: 2, stderr: "torus: {message}\n" }
}

test "rule prints the canonical form" with scenarios {
  with_tool(() => {
    expect run_command("rule s32b63") == CommandResult { stdout: "B36/S23\n" }
    expect run_command("rule B9/S")
      == refusal("a rule looks like B3/S23, with neighbor counts from 0 to 8")
  })
}
