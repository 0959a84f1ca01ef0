// Runs `rule` on a simulated machine.
import server/scenarios { CommandResult, run_command }
import ../main { refusal, with_tool }

test "rule prints the canonical form" with scenarios {
  with_tool(() => {
    expect run_command("rule {each("s32b63", "s332b63")}") == CommandResult { stdout: "B36/S23\n" }
    expect run_command("rule B9/S")
      == refusal("a rule looks like B3/S23, with neighbor counts from 0 to 8")
  })
}
