// Checks which input is refused by the commands that read a pattern, and how they say so.
import server/scenarios { CommandResult, run_command }
import ../main { refusal, with_tool }
import ../samples { glider_rle }

const early_end: Str = "a ! that starts a line ends an RLE pattern, but more follows; start every note with # in RLE, or with ! in a picture, or else delete what follows"

test "bad input is refused with a reason" with scenarios {
  with_tool(() => {
    expect run_command("show B3/S23 nowhere -H 5") == refusal("\"nowhere\": no such file or folder")
    expect run_command("show B3/S23 glider -H 2")
      == refusal("line 3: the pattern is taller than the grid; raise --height")
    expect run_command("show B3/S23 glider -H 0").stderr.contains("has to be at least 1")
    expect run_command("show B3/S23 glider -H 5 -g -1").stderr.contains("can't be negative")
  })
}

test "a pattern whose first cells share the header's line isn't run without them" with scenarios {
  with_tool(() => {
    expect run_command("find B3/S23 - -H 8", input: "x = 3, y = 3, rule = B3/S23 bo$2bo$\n3o!")
      == refusal(
        "line 1: an RLE header ends with its size or its rule, and the cells start on the next line"
      )
  })
}

test "a pattern isn't run without the cells below a line that starts with !" with scenarios {
  command = each("find B3/S23 -", "show B3/S23 -", "survey B3/S23 - -n 600 --tally")
  (pattern, line_number) = each(
    ("# period 9\n!soup 35, 6x5, density 40\n.OOO..\n....O.\n...OOO\nO.O..O\n...OOO\n", 2),
    ("x = 3, y = 3\n! a glider\n{glider_rle}\n", 2),
    ("x = 3, y = 3\n! a glider\r{glider_rle}\n", 2),
    ("#N Glider\nx = 3, y = 3\nbo$2bo$\n  !\n\n3o!\n", 4),
  )
  with_tool(() => {
    expect run_command("{command} -H 8", input: pattern)
      == refusal("line {line_number}: {early_end}")
  })
}

test "RLE still runs if only comments follow its ! line, or its ! comes after cells"
    with scenarios {
  (pattern, cycle) = each(
    ("x = 3, y = 1\n3o\n! a blinker\n\n#C found by hand\n", "period: 2\npopulation: 3 3"),
    ("x = 0, y = 0, rule = B3/S23\n!\n", "period: 1\npopulation: 0"),
    ("3o!\n! and a block\n2o$2o!\n", "period: 2\npopulation: 3 3"),
  )
  with_tool(() => {
    expect run_command("find B3/S23 - -H 8", input: pattern)
      == CommandResult { stdout: "rule: B3/S23\ngrid: 128x8\npreperiod: 0\n{cycle}\n" }
  })
}
