// Runs `survey` on a simulated machine. Lists of seeds and tallies have files of their own.
import server/scenarios { CommandResult, run_command }
import ../main { refusal, run_table, with_tool }
import ../rules
import ../samples { FewSteps, HeightUpTo3 }
import ../soups { Density, Seed }

const too_tall: Str = "the pattern is taller than the grid; raise --height"
const one_start: Str = "a survey needs either a PATTERN or --seeds, and not both (see --help)"
const only_for_soups: Str = "--size and --density are only allowed with --seeds (see --help)"
const bad_seeds: Str = "--seeds has to be A or A..B, from 0 to 2^63 - 1 and with A at most B, or several joined by commas (see --help)"

// The last four fields of a survey's row, worked out from a report of `find`.
fn fields_from(report: CommandResult) -> Text {
  if report.exit_code == 1 { return "- - - -" }
  numbers = report.stdout.lines()[2..].map(line => line.words().filter_map(word => word.to_int()))
  lap = numbers[2].sorted()
  "{numbers[0][0]} {numbers[1][0]} {lap[0]} {lap[lap.size - 1]}"
}

// Expects a survey to say what `find` says of each soup that `soup` prints.
fn check_against_find(list: [Text], first: Seed, last: Seed, shape: Str, limits: Str) {
  var rows = List<Text>()
  for rule in Set.of(list).keys().sorted() {
    for seed in first..=last {
      soup = run_command("soup {seed} {shape}").stdout
      rows.push("{rule} {seed} {fields_from(run_command("find {rule} - {limits}", input: soup))}")
    }
  }

  expect run_command("survey {list.join(",")} --seeds {first}..{last} {shape} {limits}")
    == run_table(rows)
}

test "survey runs each rule once on a pattern" with scenarios {
  with_tool(() => {
    expect run_command(
      "survey s32b63,B3/S2..B36/S23,b3s23,B3/S - --height 16 --max-steps 11",
      input: "OOO\n.O.\n",
    )
      == run_table([
        "B3/S - 3 1 0 0",
        "B3/S2 - 4 1 0 0",
        "B3/S23 - 9 2 12 12",
        "B36/S2 - 4 1 0 0",
        "B36/S23 - - - - -",
      ])
  })
}

test "a survey's min and max cover the whole lap, and nothing before it" with scenarios {
  (rule, pattern, row) = each(
    ("B3/S23", "OO\nO\n...O\n..OO", "B3/S23 - 0 2 6 8"),
    ("B3/S23", "OO\nOO\n..OO\n..OO", "B3/S23 - 0 2 6 8"),
    ("B3/S23", "OOOOOOOOOO", "B3/S23 - 2 15 12 40"),
    ("B0/S", ".", "B0/S - 0 2 0 2048"),
  )
  with_tool(() => {
    expect run_command("survey {rule} - -H 16 -n 17", input: pattern) == run_table([row])
  })
}

test "survey runs the soup of each seed" with scenarios {
  with_tool(() => {
    expect run_command("survey B3/S23 --seeds 8..13 --size 5x5 -H 8 -n 60") == run_table([
      "B3/S23 8 38 2 6 6",
      "B3/S23 9 31 6 8 14",
      "B3/S23 10 - - - -",
      "B3/S23 11 48 1 6 6",
      "B3/S23 12 2 1 0 0",
      "B3/S23 13 44 2 9 9",
    ])
  })
}

test "a survey's rows say what find says" (
  rule: rules.Rule,
  last: Seed,
  width: soups.Width,
  height: HeightUpTo3,
  density: Density,
  limit: FewSteps,
) with scenarios {
  with_tool(
    () => check_against_find(
      ["B3/S23", rule.canonical()],
      max(last - 1, 0),
      last,
      "--size {width}x{height} --density {density}",
      "-H 3 -n {limit}",
    )
  )
}

test "a survey has soup's defaults, and can end at the last seed" with scenarios {
  last = Int.max_value()
  with_tool(() => check_against_find(["B36/S125", "B3/S23"], last - 2, last, "", "-H 17 -n 400"))
}

test "survey refuses bad input before it prints anything" with scenarios {
  (arguments, message) = each(
    (
      "B3/S23,B36/S2..B3/S23 glider -H 16 -n 100",
      "a range LOW..HIGH has no rules unless HIGH has all of LOW's counts",
    ),
    (
      "B3/S23,B9/S glider -H 16 -n 100",
      "a rule looks like B3/S23, with neighbor counts from 0 to 8",
    ),
    ("B3/S23 glider -H 2 -n 100", "line 3: the pattern is taller than the grid; raise --height"),
    ("B3/S23 nowhere -H 16 -n 100", "\"nowhere\": no such file or folder"),
    ("B3/S23 glider -H 16", "--max-steps is needed (see --help)"),
    ("B3/S23 glider -n 100", "--height is needed (see --help)"),
    ("B3/S23 --seeds 1..3 -H 15 -n 100", too_tall),
    ("B3/S23 --seeds 1 --size 1x9223372036854775807 --density 0 -H 15 -n 100", too_tall),
    ("B3/S23 -H 16 -n 100", one_start),
    ("B3/S23 glider --seeds 1 -H 16 -n 100", one_start),
    ("B3/S23 glider --size 16x16 -H 16 -n 100", only_for_soups),
    ("B3/S23 glider --density 50 -H 16 -n 100", only_for_soups),
    ("B3/S23 --seeds 3..2 -H 16 -n 100", bad_seeds),
    ("B3/S23 --seeds 1..3,9..7 -H 16 -n 100", bad_seeds),
    ("B3/S23 --seeds 3,,5 -H 16 -n 100", bad_seeds),
  )
  with_tool(() => { expect run_command("survey {arguments}") == refusal(message) })
}
