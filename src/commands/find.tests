// Runs `find` on a simulated machine.
import server/scenarios { CommandResult, run_command, write_file }
import ../main { printed, with_tool }
import ../model
import ../rules
import ../samples { HeightUpTo3 }

fn plain_report(rule: rules.Rule, start: model.Picture, limit: Int) -> Text {
  heading = "rule: {rule.canonical()}\ngrid: 128x{start.size}\n"
  cycle = model.find(rule.birth, rule.survival, start, limit)
    else return "{heading}no repeat found by generation {limit}\n"

  populations = cycle.lap.map(picture => "{picture.join("").count("O")}").join(" ")
  "{heading}preperiod: {cycle.preperiod}\nperiod: {cycle.lap.size}\npopulation: {populations}\n"
}

test "find prints the cycle, with populations from its first generation" with scenarios {
  with_tool(() => {
    expect run_command("find s23b3 - -H 8", input: "OO\nO\n...O\n..OO") == CommandResult {
      stdout: "rule: B3/S23\ngrid: 128x8\npreperiod: 0\nperiod: 2\npopulation: 6 8\n",
    }

    // This grows into a traffic light, which is four blinkers.
    expect run_command("find B3/S23 - -H 16", input: "OOO\n.O.") == CommandResult {
      stdout: "rule: B3/S23\ngrid: 128x16\npreperiod: 9\nperiod: 2\npopulation: 12 12\n",
    }
  })
}

test "find says when it reaches the limit" with scenarios {
  with_tool(() => {
    expect run_command("find B3/S23 glider -H 8 --max-steps 511") == CommandResult {
      exit_code: 1,
      stdout: "rule: B3/S23\ngrid: 128x8\nno repeat found by generation 511\n",
    }

    expect run_command("find B3/S23 glider -H 8 --max-steps 512").stdout.contains("period: 512\n")
  })
}

test "find reports a cycle just when its preperiod and period fit the limit" with scenarios {
  with_tool(() => {
    write_file("row.cells", "!Name: ten in a row\r\n**********\r\n")
    expect run_command("find s23/b3 row.cells -H 16 -n 17") == printed([
      "rule: B3/S23",
      "grid: 128x16",
      "preperiod: 2",
      "period: 15",
      "population: 18 40 18 18 20 28 20 20 22 18 22 20 16 12 22",
    ])

    // This is the same row. The rule in its header isn't the one that runs.
    expect run_command("find B3/S23 - -H 16 -n 16", input: "x = 10, y = 1, rule = B2/S\n1\n0o!\n")
      == CommandResult {
        exit_code: 1,
        stdout: "rule: B3/S23\ngrid: 128x16\nno repeat found by generation 16\n",
      }
  })
}

test "on a grid of two rows, the other row counts as both above and below" with scenarios {
  with_tool(() => {
    expect run_command("find B3/S23 - -H 2 -n 300", input: "OOO\nO\n") == printed([
      "rule: B3/S23",
      "grid: 128x2",
      "preperiod: 0",
      "period: 128",
      "population:" + " 4 3".repeat(64),
    ])
  })
}

test "a long lap is printed whole and in order, even if it takes several writes" with scenarios {
  with_tool(() => {
    ship = ".O..O\nO\nO...O\nOOOO"
    expect run_command("find B3/S23 - -H 16", input: ship).stdout.lines()[2..]
      == ["preperiod: 0", "period: 256", "population:" + " 9 12".repeat(128)]
    expect run_command("find B3/S23 glider -H 17").stdout.lines()[2..]
      == ["preperiod: 0", "period: 8704", "population:" + " 5".repeat(8704)]
  })
}

test "find's report matches the model's" (rule: rules.Rule, seed: u32, height: HeightUpTo3)
    with scenarios {
  picture = model.random_picture(seed, height, 4)
  with_tool(() => {
    expect run_command(
      "find {rule.canonical()} - -H {height} -n 20",
      input: picture.join("\n"),
    ).stdout == plain_report(rule, picture, 20)
  })
}

// These take 105 to 377 steps to settle, into laps of 4 to 252, and never a whole number of laps.
test "find's report matches the model's on pictures that fill the width" with scenarios {
  (spelling, height, seed) = each(
    ("B3/S23", 7, u32(44)),
    ("B36/S23", 5, u32(12)),
    ("B36/S125", 9, u32(7)),
    ("B3678/S34678", 10, u32(4)),
    ("B0123478/S01234678", 8, u32(45)),
  )
  picture = model.random_picture(seed, height, 128)
  report = plain_report(rules.parse(spelling), picture, 600)

  // A list that started at the wrong generation could only be noticed if its numbers differ.
  expect Set.of(report.lines()[4].words().list()[1..]).size > 1
  with_tool(() => {
    expect run_command("find {spelling} - -H {height} -n 600", input: picture.join("\n"))
      == CommandResult { stdout: report }
  })
}
