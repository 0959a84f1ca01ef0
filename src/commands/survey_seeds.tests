// Runs `survey` on a simulated machine, with lists of seeds.
import server/scenarios { run_command }
import ../main { printed, refusal, run_table, with_tool }
import ../rules
import ../samples { LowSeed }

type Extra = Int where 0 <= it <= 3

test "survey runs a list's seeds in the order in which they're written" with scenarios {
  with_tool(() => {
    expect run_command("survey B3/S23 --seeds 35,3,10..12 --size 6x5 --density 40 -H 8 -n 100")
      == run_table([
        "B3/S23 35 13 9 6 16",
        "B3/S23 3 - - - -",
        "B3/S23 10 55 2 6 8",
        "B3/S23 11 3 1 0 0",
        "B3/S23 12 45 1 10 10",
      ])

    expect run_command("survey B36/S23,B3/S23 --seeds 12..13,8 --size 5x5 -H 8 -n 60")
      == run_table([
        "B3/S23 12 2 1 0 0",
        "B3/S23 13 44 2 9 9",
        "B3/S23 8 38 2 6 6",
        "B36/S23 12 2 1 0 0",
        "B36/S23 13 13 17 14 42",
        "B36/S23 8 - - - -",
      ])
  })
}

test "a seed that's named twice is run only where it first comes" with scenarios {
  with_tool(() => {
    expect run_command("survey B3/S23 --seeds 5,3..6,3 --size 5x5 -H 8 -n 100") == run_table([
      "B3/S23 5 17 2 6 6",
      "B3/S23 3 61 1 4 4",
      "B3/S23 4 77 2 3 3",
      "B3/S23 6 21 1 5 5",
    ])
  })
}

test "a list can go on after the last seed" with scenarios {
  with_tool(() => {
    expect run_command(
      "survey B3/S23 --seeds 9223372036854775806..9223372036854775807,0 -H 16 -n 500"
    )
      == run_table([
        "B3/S23 9223372036854775806 115 1 16 16",
        "B3/S23 9223372036854775807 458 1 30 30",
        "B3/S23 0 353 1 24 24",
      ])
  })
}

test "a second list of seeds replaces the first" with scenarios {
  with_tool(() => {
    expect run_command("survey B3/S23 --seeds 9,10 --seeds 13,8 --size 5x5 -H 8 -n 60")
      == run_table(["B3/S23 13 44 2 9 9", "B3/S23 8 38 2 6 6"])
  })
}

test "a list has the row that each seed has alone, once" (
  rule: rules.Rule,
  drawn: [(LowSeed, Extra); 4],
) with scenarios {
  command = "survey {rule.canonical()} --size 4x2 -H 3 -n 12 --seeds"
  list = drawn.map(((first, extra)) => "{first}..{first + extra}").join(",")
  with_tool(() => {
    var lines = List<Text>()
    for (first, extra) in drawn {
      for seed in first..=first + extra {
        for line in run_command("{command} {seed}").stdout.lines() { lines.push_unique(line) }
      }
    }

    expect run_command("{command} {list}") == printed(lines)
  })
}

test "a number with thousands separators isn't run as a list of seeds" with scenarios {
  (list, item) = each(
    ("1..1,000,000", "000"),
    ("1..10,000", "000"),
    ("1,000..2,500", "000..2"),
    ("008,009", "009"),
    ("5..1,050,000", "050"),
  )
  with_tool(() => {
    expect run_command("survey B3/S23 --seeds {list} -H 16 -n 1000 --tally") == refusal(
      "--seeds has \"{item}\" after a comma; numbers have no thousands separators, and only the first item may have a leading zero (see --help)"
    )
  })
}

test "a zero may be a seed, or lead a list, the end of a range or another number" with scenarios {
  with_tool(() => {
    expect run_command("survey B3/S23 --seeds 007,0,1..02,500 --size 5x5 -H 8 -n 100")
      == run_table([
        "B3/S23 7 13 1 7 7",
        "B3/S23 0 3 2 3 3",
        "B3/S23 1 - - - -",
        "B3/S23 2 15 2 6 6",
        "B3/S23 500 12 2 6 6",
      ])

    expect run_command("survey B3/S23 --seeds 7,0..00 --size 05x05 --density 050 -H 08 -n 0100")
      == run_table(["B3/S23 7 13 1 7 7", "B3/S23 0 3 2 3 3"])
  })
}
