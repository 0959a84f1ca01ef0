// Runs `survey --tally` on a simulated machine.
import server/scenarios { run_command }
import ../main { tally_table, with_tool }
import ../rules
import ../samples { HeightUpTo3, LowSeed }
import ../soups { Density, Seed }

// The rows that a tally should have, worked out from the survey's own rows.
fn plain_tally(table_text: Str, limit: Int) -> List<Text> {
  runs = table_text.lines()[1..].map(line => line.split('\t').list())
  var outcomes: List<Text> = ["empty"], rows = List<Text>()
  for period in 1..=limit { outcomes.push("{period}") }
  outcomes.push("none")
  for rule in Set.of(runs.map(fields => "{fields[0]}")) {
    for outcome in outcomes {
      alike = runs.filter(fields => fields[0] == rule and plain_outcome(fields) == outcome)
      longest = alike.sorted_by(fields => (-(fields[2].to_int() else 0), fields[1].to_int() else 0))
      if longest.first() is some(fields) {
        rows.push("{rule} {outcome} {alike.size} {fields[2]} {fields[1]}")
      }
    }
  }

  rows
}

fn plain_outcome(fields: [Str]) -> Text {
  match fields[3..] {
    ["-", ..] => "none"
    ["1", "0", "0"] => "empty"
    else => fields[3]
  }
}

fn check_tally(arguments: Str, limit: Int) {
  command = "survey {arguments} -n {limit}"
  rows = plain_tally(run_command(command).stdout, limit)
  expect run_command("{command} --tally") == tally_table(rows)
}

test "a tally counts each rule's runs by their outcome" with scenarios {
  with_tool(() => {
    expect run_command(
      "survey B36/S23,B3/S23 --seeds 1..40 --size 6x5 --density 40 -H 8 -n 100 --tally"
    )
      == tally_table([
        "B3/S23 empty 14 73 39",
        "B3/S23 1 15 68 27",
        "B3/S23 2 6 97 16",
        "B3/S23 9 1 13 35",
        "B3/S23 none 4 - 3",
        "B36/S23 empty 19 71 21",
        "B36/S23 1 11 71 32",
        "B36/S23 2 3 22 6",
        "B36/S23 none 7 - 1",
      ])
  })
}

test "a list's tally counts each seed once, whatever their order" with scenarios {
  list = each("21..40,1..20", "35,21..40,3,1..30,35")
  with_tool(() => {
    expect run_command("survey B3/S23 --seeds {list} --size 6x5 --density 40 -H 8 -n 100 --tally")
      == tally_table([
        "B3/S23 empty 14 73 39",
        "B3/S23 1 15 68 27",
        "B3/S23 2 6 97 16",
        "B3/S23 9 1 13 35",
        "B3/S23 none 4 - 3",
      ])
  })
}

test "a tie in a tally goes to the lowest seed, wherever it comes in the list" with scenarios {
  list = each("9,4..6,20", "4..6,20,9", "20,9,6,5,4")
  with_tool(() => {
    expect run_command("survey B3/S23,B0/S --seeds {list} --size 2x2 --density 0 -H 4 -n 1 --tally")
      == tally_table(["B0/S none 5 - 4", "B3/S23 empty 5 0 4"])
  })
}

test "only a cycle that's just the empty grid is tallied as empty" with scenarios {
  with_tool(() => {
    expect run_command("survey B/S..B0/S8 --seeds 3..5 --size 2x2 --density 0 -H 4 -n 20 --tally")
      == tally_table([
        "B/S empty 3 0 3",
        "B/S8 empty 3 0 3",
        "B0/S 2 3 0 3",
        "B0/S8 1 3 1 3",
      ])
  })
}

test "a pattern's tally has no seed" with scenarios {
  with_tool(() => {
    expect run_command("survey B3/S23,B36/S23,B3/S - -H 16 -n 11 --tally", input: "OOO\n.O.\n")
      == tally_table([
        "B3/S empty 1 3 -",
        "B3/S23 2 1 9 -",
        "B36/S23 none 1 - -",
      ])

    expect run_command("survey B3/S..B3/S23 - -H 16 -n 10 --tally", input: "OOO\n.O.\n")
      == tally_table([
        "B3/S empty 1 3 -",
        "B3/S2 empty 1 4 -",
        "B3/S23 none 1 - -",
        "B3/S3 empty 1 3 -",
      ])
  })
}

test "a tally adds up the survey's rows" (
  rule: rules.Rule,
  last: Seed,
  height: HeightUpTo3,
  density: Density,
) with scenarios {
  soup_options = "--seeds {max(last - 15, 0)}..{last} --size 4x1 --density {density}"
  with_tool(() => check_tally("B3/S23,{rule.canonical()} {soup_options} -H {height}", 20))
}

test "a tally adds up a list's rows" (rule: rules.Rule, first: LowSeed, others: List<LowSeed>)
    with scenarios {
  list = ([first] + others).map(seed => "{3 * seed}..{3 * seed + 3}").join(",")
  with_tool(() => check_tally("B3/S23,{rule.canonical()} --seeds {list} --size 4x1 -H 3", 20))
}

test "a tally's periods rise as numbers, and not as text" with scenarios {
  arguments = "B3/S23..B36/S23 --seeds 0..150 --size 8x4 -H 4"
  with_tool(() => {
    periods = run_command("survey {arguments} -n 150 --tally").stdout
    expect periods.contains("B3/S23\t2\t") and periods.contains("B3/S23\t124\t")
    check_tally(arguments, 150)
  })
}
