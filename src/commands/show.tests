// Runs `show` on a simulated machine.
import server/scenarios { CommandResult, run_command }
import ../main { printed, with_tool }
import ../model
import ../rules
import ../samples { FewSteps, HeightUpTo9, glider, glider_rle }

// What `show` prints, given the cells of each row from column 62 on.
fn shown(title: Str, middle: [Str]) -> CommandResult {
  lines = middle.map(cells => (".".repeat(62) + cells).pad_end(128, '.') + "\n")
  CommandResult { stdout: "!{title}\n" + lines.join("") }
}

test "show prints a generation of a file or of standard input" with scenarios {
  with_tool(() => {
    expect run_command("show b3s23 glider --height 5")
      == shown("B3/S23, generation 0, population 5", ["", ".O.", "..O", "OOO", ""])
    expect run_command("show B3/S23 - -H 5 -g 4", input: "{glider}\n")
      == shown("B3/S23, generation 4, population 5", ["", "", "..O", "...O", ".OOO"])
  })
}

test "a run can be continued from what show prints" with scenarios {
  with_tool(() => {
    halfway = run_command("show B3/S23 glider -H 6 -g 250").stdout
    expect run_command("show B3/S23 - -H 6 -g 51", input: halfway).stdout.lines()[1..]
      == run_command("show B3/S23 glider -H 6 -g 301").stdout.lines()[1..]
  })
}

test "show reaches a far generation by skipping laps" with scenarios {
  with_tool(() => {
    // The glider's period here is 2,560, which divides 10^18.
    expect run_command("show B3/S23 glider -H 5 -g 1000000000000000004")
      == shown("B3/S23, generation 1000000000000000004, population 5", [
        "", "", "..O", "...O", ".OOO",
      ])

    expect run_command("show B3/S23 - -H 5 -g 9223372036854775807", input: "OOO")
      == shown("B3/S23, generation 9223372036854775807, population 3", ["", ".O", ".O", ".O", ""])
  })
}

test "show draws a glider that's crossing the corner where all four edges meet" with scenarios {
  with_tool(() => {
    expect run_command(
      "show B3/S23 - -H 5 -g 1000000000000002555",
      input: "#N Glider\nx = 128, y = 4\n{glider_rle}\n",
    )
      == printed([
        "!B3/S23, generation 1000000000000002555, population 5",
        "OO" + ".".repeat(126),
        "O" + ".".repeat(126) + "O",
        ".".repeat(128),
        ".".repeat(128),
        ".".repeat(127) + "O",
      ])
  })
}

test "what show prints matches the model" (
  rule: rules.Rule,
  seed: u32,
  height: HeightUpTo9,
  steps: FewSteps,
) with scenarios {
  start = model.random_picture(seed, height, 128)
  var picture = copy start
  for _ in 0..steps { picture = model.next(rule.birth, rule.survival, picture) }
  title = "!{rule.canonical()}, generation {steps}, population {picture.join("").count("O")}"
  with_tool(() => {
    expect run_command("show {rule.canonical()} - -H {height} -g {steps}", input: start.join("\n"))
      == CommandResult { stdout: "{title}\n{picture.join("\n")}\n" }
  })
}
