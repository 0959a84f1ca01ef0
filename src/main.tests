// These tests run the real main on a simulated machine.
import server/scenarios { CommandResult, run_command }

const glider: Str = ".O.\n..O\nOOO\n"

fn with_tool(scene: fn()) {
  scenarios.run(main, autostart: false, files: [("glider", glider)], scene)
}

// What `show` prints, given the cells of each row from column 62 on.
fn shown(title: Str, middle: [Str]) -> CommandResult {
  lines = middle.map(cells => (".".repeat(62) + cells).pad_end(128, '.') + "\n")
  CommandResult { stdout: "!{title}\n" + lines.join("") }
}

fn refusal(message: Str) -> CommandResult {
  CommandResult { exit_code: 2, stderr: "torus: {message}\n" }
}

test "rule prints the canonical form" with scenarios {
  with_tool(() => {
    expect run_command("rule s32b63") == CommandResult { stdout: "B36/S23\n" }
    expect run_command("rule B9/S")
      == refusal("a rule looks like B3/S23, with neighbor counts from 0 to 8")
  })
}

test "show prints a generation of a file or of standard input" with scenarios {
  with_tool(() => {
    expect run_command("show b3s23 glider --height 5")
      == shown("B3/S23, generation 0, population 5", ["", ".O.", "..O", "OOO", ""])
    expect run_command("show B3/S23 - -H 5 -g 4", input: glider)
      == shown("B3/S23, generation 4, population 5", ["", "", "..O", "...O", ".OOO"])
  })
}

test "a run can be continued from what show prints" with scenarios {
  with_tool(() => {
    halfway = run_command("show B3/S23 glider -H 6 -g 250").stdout
    expect run_command("show B3/S23 - -H 6 -g 51", input: halfway).stdout.lines()[1..]
      == run_command("show B3/S23 glider -H 6 -g 301").stdout.lines()[1..]
  })
}

test "bad input is refused with a reason" with scenarios {
  with_tool(() => {
    expect run_command("show B3/S23 nowhere -H 5") == refusal("\"nowhere\": no such file or folder")
    expect run_command("show B3/S23 glider -H 2")
      == refusal("line 3: the pattern is taller than the grid; raise --height")
    expect run_command("show B3/S23 glider -H 0").stderr.contains("has to be at least 1")
    expect run_command("show B3/S23 glider -H 5 -g -1").stderr.contains("can't be negative")
  })
}
