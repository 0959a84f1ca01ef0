// These tests run the real main on a simulated machine.
import server/scenarios { CommandResult, run_command, write_file }
import ./model
import ./samples { HeightUpTo3, HeightUpTo9, glider, glider_rle }
import ./soups { Density, Seed }

fn with_tool(scene: fn()) {
  scenarios.run(main, autostart: false, files: [("glider", "{glider}\n")], scene)
}

// What `show` prints, given the cells of each row from column 62 on.
fn shown(title: Str, middle: [Str]) -> CommandResult {
  lines = middle.map(cells => (".".repeat(62) + cells).pad_end(128, '.') + "\n")
  CommandResult { stdout: "!{title}\n" + lines.join("") }
}

fn printed(lines: [Text]) -> CommandResult { CommandResult { stdout: lines.join("\n") + "\n" } }

// A survey's two tables, from rows that have a space for each tab.
fn run_table(rows: [Text]) -> CommandResult { tabbed("rule seed preperiod period min max", rows) }
fn tally_table(rows: [Text]) -> CommandResult { tabbed("rule outcome runs preperiod seed", rows) }

fn tabbed(heading: Text, rows: [Text]) -> CommandResult {
  printed(([heading] + rows).map(line => line.replace(" ", "\t")))
}

fn refusal(message: Str) -> CommandResult {
  CommandResult { exit_code: 2, stderr: "torus: {message}\n" }
}

test "rule prints the canonical form" with scenarios {
  with_tool(() => {
    expect run_command("rule {each("s32b63", "s332b63")}") == CommandResult { stdout: "B36/S23\n" }
    expect run_command("rule B9/S")
      == refusal("a rule looks like B3/S23, with neighbor counts from 0 to 8")
  })
}

test "show prints a generation of a file or of standard input" with scenarios {
  with_tool(() => {
    expect run_command("show b3s23 glider --height 5")
      == shown("B3/S23, generation 0, population 5", ["", ".O.", "..O", "OOO", ""])
    expect run_command("show B3/S23 - -H 5 -g 4", input: "{glider}\n")
      == shown("B3/S23, generation 4, population 5", ["", "", "..O", "...O", ".OOO"])
  })
}

test "a run can be continued from what show prints" with scenarios {
  with_tool(() => {
    halfway = run_command("show B3/S23 glider -H 6 -g 250").stdout
    expect run_command("show B3/S23 - -H 6 -g 51", input: halfway).stdout.lines()[1..]
      == run_command("show B3/S23 glider -H 6 -g 301").stdout.lines()[1..]
  })
}

test "bad input is refused with a reason" with scenarios {
  with_tool(() => {
    expect run_command("show B3/S23 nowhere -H 5") == refusal("\"nowhere\": no such file or folder")
    expect run_command("show B3/S23 glider -H 2")
      == refusal("line 3: the pattern is taller than the grid; raise --height")
    expect run_command("show B3/S23 glider -H 0").stderr.contains("has to be at least 1")
    expect run_command("show B3/S23 glider -H 5 -g -1").stderr.contains("can't be negative")
  })
}

test "a pattern whose first cells share the header's line isn't run without them" with scenarios {
  with_tool(() => {
    expect run_command("find B3/S23 - -H 8", input: "x = 3, y = 3, rule = B3/S23 bo$2bo$\n3o!")
      == refusal(
        "line 1: an RLE header ends with its size or its rule, and the cells start on the next line"
      )
  })
}

const early_end: Str = "a ! that starts a line ends an RLE pattern, but more follows; start every note with # in RLE, or with ! in a picture, or else delete what follows"

test "a pattern isn't run without the cells below a line that starts with !" with scenarios {
  command = each("find B3/S23 -", "show B3/S23 -", "survey B3/S23 - -n 600 --tally")
  (pattern, line_number) = each(
    ("# period 9\n!soup 35, 6x5, density 40\n.OOO..\n....O.\n...OOO\nO.O..O\n...OOO\n", 2),
    ("x = 3, y = 3\n! a glider\n{glider_rle}\n", 2),
    ("x = 3, y = 3\n! a glider\r{glider_rle}\n", 2),
    ("#N Glider\nx = 3, y = 3\nbo$2bo$\n  !\n\n3o!\n", 4),
  )
  with_tool(() => {
    expect run_command("{command} -H 8", input: pattern)
      == refusal("line {line_number}: {early_end}")
  })
}

test "RLE still runs if only comments follow its ! line, or its ! comes after cells"
    with scenarios {
  (pattern, cycle) = each(
    ("x = 3, y = 1\n3o\n! a blinker\n\n#C found by hand\n", "period: 2\npopulation: 3 3"),
    ("x = 0, y = 0, rule = B3/S23\n!\n", "period: 1\npopulation: 0"),
    ("3o!\n! and a block\n2o$2o!\n", "period: 2\npopulation: 3 3"),
  )
  with_tool(() => {
    expect run_command("find B3/S23 - -H 8", input: pattern)
      == CommandResult { stdout: "rule: B3/S23\ngrid: 128x8\npreperiod: 0\n{cycle}\n" }
  })
}

test "find prints the cycle, with populations from its first generation" with scenarios {
  with_tool(() => {
    expect run_command("find s23b3 - -H 8", input: "OO\nO\n...O\n..OO") == CommandResult {
      stdout: "rule: B3/S23\ngrid: 128x8\npreperiod: 0\nperiod: 2\npopulation: 6 8\n",
    }

    // This grows into a traffic light, which is four blinkers.
    expect run_command("find B3/S23 - -H 16", input: "OOO\n.O.") == CommandResult {
      stdout: "rule: B3/S23\ngrid: 128x16\npreperiod: 9\nperiod: 2\npopulation: 12 12\n",
    }
  })
}

test "find says when it reaches the limit" with scenarios {
  with_tool(() => {
    expect run_command("find B3/S23 glider -H 8 --max-steps 511") == CommandResult {
      exit_code: 1,
      stdout: "rule: B3/S23\ngrid: 128x8\nno repeat found by generation 511\n",
    }

    expect run_command("find B3/S23 glider -H 8 --max-steps 512").stdout.contains("period: 512\n")
  })
}

test "find reports a cycle just when its preperiod and period fit the limit" with scenarios {
  with_tool(() => {
    write_file("row.cells", "!Name: ten in a row\r\n**********\r\n")
    expect run_command("find s23/b3 row.cells -H 16 -n 17") == printed([
      "rule: B3/S23",
      "grid: 128x16",
      "preperiod: 2",
      "period: 15",
      "population: 18 40 18 18 20 28 20 20 22 18 22 20 16 12 22",
    ])

    // This is the same row. The rule in its header isn't the one that runs.
    expect run_command("find B3/S23 - -H 16 -n 16", input: "x = 10, y = 1, rule = B2/S\n1\n0o!\n")
      == CommandResult {
        exit_code: 1,
        stdout: "rule: B3/S23\ngrid: 128x16\nno repeat found by generation 16\n",
      }
  })
}

test "on a grid of two rows, the other row counts as both above and below" with scenarios {
  with_tool(() => {
    expect run_command("find B3/S23 - -H 2 -n 300", input: "OOO\nO\n") == printed([
      "rule: B3/S23",
      "grid: 128x2",
      "preperiod: 0",
      "period: 128",
      "population:" + " 4 3".repeat(64),
    ])
  })
}

fn plain_report(rule: rules.Rule, start: model.Picture, limit: Int) -> Text {
  heading = "rule: {rule.canonical()}\ngrid: 128x{start.size}\n"
  cycle = model.find(rule.birth, rule.survival, start, limit)
    else return "{heading}no repeat found by generation {limit}\n"

  populations = cycle.lap.map(picture => "{picture.join("").count("O")}").join(" ")
  "{heading}preperiod: {cycle.preperiod}\nperiod: {cycle.lap.size}\npopulation: {populations}\n"
}

test "find's report matches the model's" (rule: rules.Rule, seed: u32, height: HeightUpTo3)
    with scenarios {
  picture = model.random_picture(seed, height, 4)
  with_tool(() => {
    expect run_command(
      "find {rule.canonical()} - -H {height} -n 20",
      input: picture.join("\n"),
    ).stdout == plain_report(rule, picture, 20)
  })
}

// These take 105 to 377 steps to settle, into laps of 4 to 252, and never a whole number of laps.
test "find's report matches the model's on pictures that fill the width" with scenarios {
  (spelling, height, seed) = each(
    ("B3/S23", 7, u32(44)),
    ("B36/S23", 5, u32(12)),
    ("B36/S125", 9, u32(7)),
    ("B3678/S34678", 10, u32(4)),
    ("B0123478/S01234678", 8, u32(45)),
  )
  picture = model.random_picture(seed, height, 128)
  report = plain_report(rules.parse(spelling), picture, 600)

  // A list that started at the wrong generation could only be noticed if its numbers differ.
  expect Set.of(report.lines()[4].words().list()[1..]).size > 1
  with_tool(() => {
    expect run_command("find {spelling} - -H {height} -n 600", input: picture.join("\n"))
      == CommandResult { stdout: report }
  })
}

type FewSteps = Int where 0 <= it <= 12

test "what show prints matches the model" (
  rule: rules.Rule,
  seed: u32,
  height: HeightUpTo9,
  steps: FewSteps,
) with scenarios {
  start = model.random_picture(seed, height, 128)
  var picture = copy start
  for _ in 0..steps { picture = model.next(rule.birth, rule.survival, picture) }
  title = "!{rule.canonical()}, generation {steps}, population {picture.join("").count("O")}"
  with_tool(() => {
    expect run_command("show {rule.canonical()} - -H {height} -g {steps}", input: start.join("\n"))
      == CommandResult { stdout: "{title}\n{picture.join("\n")}\n" }
  })
}

test "a long lap is printed whole and in order, even if it takes several writes" with scenarios {
  with_tool(() => {
    ship = ".O..O\nO\nO...O\nOOOO"
    expect run_command("find B3/S23 - -H 16", input: ship).stdout.lines()[2..]
      == ["preperiod: 0", "period: 256", "population:" + " 9 12".repeat(128)]
    expect run_command("find B3/S23 glider -H 17").stdout.lines()[2..]
      == ["preperiod: 0", "period: 8704", "population:" + " 5".repeat(8704)]
  })
}

test "show reaches a far generation by skipping laps" with scenarios {
  with_tool(() => {
    // The glider's period here is 2,560, which divides 10^18.
    expect run_command("show B3/S23 glider -H 5 -g 1000000000000000004")
      == shown("B3/S23, generation 1000000000000000004, population 5", [
        "", "", "..O", "...O", ".OOO",
      ])

    expect run_command("show B3/S23 - -H 5 -g 9223372036854775807", input: "OOO")
      == shown("B3/S23, generation 9223372036854775807, population 3", ["", ".O", ".O", ".O", ""])
  })
}

test "show draws a glider that's crossing the corner where all four edges meet" with scenarios {
  with_tool(() => {
    expect run_command(
      "show B3/S23 - -H 5 -g 1000000000000002555",
      input: "#N Glider\nx = 128, y = 4\n{glider_rle}\n",
    )
      == printed([
        "!B3/S23, generation 1000000000000002555, population 5",
        "OO" + ".".repeat(126),
        "O" + ".".repeat(126) + "O",
        ".".repeat(128),
        ".".repeat(128),
        ".".repeat(127) + "O",
      ])
  })
}

test "soup prints a random picture" with scenarios {
  with_tool(() => {
    expect run_command("soup 7") == printed([
      "!soup 7, 16x16, density 50",
      ".OOO.O...O.O.O..",
      "O..OOOOO.OOOO.OO",
      ".OO...OOOOO.O.OO",
      "...O.O..O..O....",
      "O..OOOO...O..O..",
      ".OOOOO.OOO..OOO.",
      "OO.....O...OOO..",
      "O...O..OOO.OOOO.",
      ".O..OOO...O.OOOO",
      "O.OOO..O..OO.OO.",
      "OO..O.O.OO..OO..",
      "OOOOO.OOO...O...",
      "O.OO........OO..",
      "...OO.OO......OO",
      ".O...O.O...O...O",
      "O.OO.O..O..O..OO",
    ])

    expect run_command("soup 9223372036854775807 --size 9x3 --density 30") == printed([
      "!soup 9223372036854775807, 9x3, density 30",
      "....O....",
      "OOOO...O.",
      "..O..OOOO",
    ])
  })
}

test "a soup can be read as a pattern" with scenarios {
  with_tool(() => {
    soup = run_command("soup 0 --size 128x3").stdout
    expect run_command("show B3/S23 - -H 3", input: soup).stdout.lines()[1..] == soup.lines()[1..]
  })
}

test "soup refuses numbers that are out of range" with scenarios {
  (arguments, message) = each(
    ("-1", "SEED: can't be negative"),
    ("9223372036854775808", "SEED is out of range"),
    ("7 --size 129x1", "--size has to be WxH, with W from 1 to 128 and H at least 1"),
    ("7 --size 1x0", "--size has to be WxH, with W from 1 to 128 and H at least 1"),
    ("7 --density -1", "--density: has to be from 0 to 100"),
    ("7 --density 101", "--density: has to be from 0 to 100"),
  )
  with_tool(() => {
    expect run_command("soup {arguments}") == refusal("{message} (see --help)")
  })
}

test "survey runs each rule once on a pattern" with scenarios {
  with_tool(() => {
    expect run_command(
      "survey s32b63,B3/S2..B36/S23,b3s23,B3/S - --height 16 --max-steps 11",
      input: "OOO\n.O.\n",
    )
      == run_table([
        "B3/S - 3 1 0 0",
        "B3/S2 - 4 1 0 0",
        "B3/S23 - 9 2 12 12",
        "B36/S2 - 4 1 0 0",
        "B36/S23 - - - - -",
      ])
  })
}

test "a survey's min and max cover the whole lap, and nothing before it" with scenarios {
  (rule, pattern, row) = each(
    ("B3/S23", "OO\nO\n...O\n..OO", "B3/S23 - 0 2 6 8"),
    ("B3/S23", "OO\nOO\n..OO\n..OO", "B3/S23 - 0 2 6 8"),
    ("B3/S23", "OOOOOOOOOO", "B3/S23 - 2 15 12 40"),
    ("B0/S", ".", "B0/S - 0 2 0 2048"),
  )
  with_tool(() => {
    expect run_command("survey {rule} - -H 16 -n 17", input: pattern) == run_table([row])
  })
}

const too_tall: Str = "the pattern is taller than the grid; raise --height"
const one_start: Str = "a survey needs either a PATTERN or --seeds, and not both (see --help)"
const only_for_soups: Str = "--size and --density are only allowed with --seeds (see --help)"
const bad_seeds: Str = "--seeds has to be A or A..B, from 0 to 2^63 - 1 and with A at most B, or several joined by commas (see --help)"

test "survey refuses bad input before it prints anything" with scenarios {
  (arguments, message) = each(
    (
      "B3/S23,B36/S2..B3/S23 glider -H 16 -n 100",
      "a range LOW..HIGH has no rules unless HIGH has all of LOW's counts",
    ),
    (
      "B3/S23,B9/S glider -H 16 -n 100",
      "a rule looks like B3/S23, with neighbor counts from 0 to 8",
    ),
    ("B3/S23 glider -H 2 -n 100", "line 3: the pattern is taller than the grid; raise --height"),
    ("B3/S23 nowhere -H 16 -n 100", "\"nowhere\": no such file or folder"),
    ("B3/S23 glider -H 16", "--max-steps is needed (see --help)"),
    ("B3/S23 glider -n 100", "--height is needed (see --help)"),
    ("B3/S23 --seeds 1..3 -H 15 -n 100", too_tall),
    ("B3/S23 --seeds 1 --size 1x9223372036854775807 --density 0 -H 15 -n 100", too_tall),
    ("B3/S23 -H 16 -n 100", one_start),
    ("B3/S23 glider --seeds 1 -H 16 -n 100", one_start),
    ("B3/S23 glider --size 16x16 -H 16 -n 100", only_for_soups),
    ("B3/S23 glider --density 50 -H 16 -n 100", only_for_soups),
    ("B3/S23 --seeds 3..2 -H 16 -n 100", bad_seeds),
    ("B3/S23 --seeds 1..3,9..7 -H 16 -n 100", bad_seeds),
    ("B3/S23 --seeds 3,,5 -H 16 -n 100", bad_seeds),
  )
  with_tool(() => { expect run_command("survey {arguments}") == refusal(message) })
}

test "a number with thousands separators isn't run as a list of seeds" with scenarios {
  (list, item) = each(
    ("1..1,000,000", "000"),
    ("1..10,000", "000"),
    ("1,000..2,500", "000..2"),
    ("008,009", "009"),
    ("5..1,050,000", "050"),
  )
  with_tool(() => {
    expect run_command("survey B3/S23 --seeds {list} -H 16 -n 1000 --tally") == refusal(
      "--seeds has \"{item}\" after a comma; numbers have no thousands separators, and only the first item may have a leading zero (see --help)"
    )
  })
}

test "a zero may be a seed, or lead a list, the end of a range or another number" with scenarios {
  with_tool(() => {
    expect run_command("survey B3/S23 --seeds 007,0,1..02,500 --size 5x5 -H 8 -n 100")
      == run_table([
        "B3/S23 7 13 1 7 7",
        "B3/S23 0 3 2 3 3",
        "B3/S23 1 - - - -",
        "B3/S23 2 15 2 6 6",
        "B3/S23 500 12 2 6 6",
      ])

    expect run_command("survey B3/S23 --seeds 7,0..00 --size 05x05 --density 050 -H 08 -n 0100")
      == run_table(["B3/S23 7 13 1 7 7", "B3/S23 0 3 2 3 3"])
  })
}

test "survey runs the soup of each seed" with scenarios {
  with_tool(() => {
    expect run_command("survey B3/S23 --seeds 8..13 --size 5x5 -H 8 -n 60") == run_table([
      "B3/S23 8 38 2 6 6",
      "B3/S23 9 31 6 8 14",
      "B3/S23 10 - - - -",
      "B3/S23 11 48 1 6 6",
      "B3/S23 12 2 1 0 0",
      "B3/S23 13 44 2 9 9",
    ])
  })
}

test "survey runs a list's seeds in the order in which they're written" with scenarios {
  with_tool(() => {
    expect run_command("survey B3/S23 --seeds 35,3,10..12 --size 6x5 --density 40 -H 8 -n 100")
      == run_table([
        "B3/S23 35 13 9 6 16",
        "B3/S23 3 - - - -",
        "B3/S23 10 55 2 6 8",
        "B3/S23 11 3 1 0 0",
        "B3/S23 12 45 1 10 10",
      ])

    expect run_command("survey B36/S23,B3/S23 --seeds 12..13,8 --size 5x5 -H 8 -n 60")
      == run_table([
        "B3/S23 12 2 1 0 0",
        "B3/S23 13 44 2 9 9",
        "B3/S23 8 38 2 6 6",
        "B36/S23 12 2 1 0 0",
        "B36/S23 13 13 17 14 42",
        "B36/S23 8 - - - -",
      ])
  })
}

test "a seed that's named twice is run only where it first comes" with scenarios {
  with_tool(() => {
    expect run_command("survey B3/S23 --seeds 5,3..6,3 --size 5x5 -H 8 -n 100") == run_table([
      "B3/S23 5 17 2 6 6",
      "B3/S23 3 61 1 4 4",
      "B3/S23 4 77 2 3 3",
      "B3/S23 6 21 1 5 5",
    ])
  })
}

test "a list can go on after the last seed" with scenarios {
  with_tool(() => {
    expect run_command(
      "survey B3/S23 --seeds 9223372036854775806..9223372036854775807,0 -H 16 -n 500"
    )
      == run_table([
        "B3/S23 9223372036854775806 115 1 16 16",
        "B3/S23 9223372036854775807 458 1 30 30",
        "B3/S23 0 353 1 24 24",
      ])
  })
}

test "a second list of seeds replaces the first" with scenarios {
  with_tool(() => {
    expect run_command("survey B3/S23 --seeds 9,10 --seeds 13,8 --size 5x5 -H 8 -n 60")
      == run_table(["B3/S23 13 44 2 9 9", "B3/S23 8 38 2 6 6"])
  })
}

type LowSeed = Int where 0 <= it <= 9
type Extra = Int where 0 <= it <= 3

test "a list has the row that each seed has alone, once" (
  rule: rules.Rule,
  drawn: [(LowSeed, Extra); 4],
) with scenarios {
  command = "survey {rule.canonical()} --size 4x2 -H 3 -n 12 --seeds"
  list = drawn.map(((first, extra)) => "{first}..{first + extra}").join(",")
  with_tool(() => {
    var lines = List<Text>()
    for (first, extra) in drawn {
      for seed in first..=first + extra {
        for line in run_command("{command} {seed}").stdout.lines() { lines.push_unique(line) }
      }
    }

    expect run_command("{command} {list}") == printed(lines)
  })
}

// The last four fields of a survey's row, worked out from a report of `find`.
fn fields_from(report: CommandResult) -> Text {
  if report.exit_code == 1 { return "- - - -" }
  numbers = report.stdout.lines()[2..].map(line => line.words().filter_map(word => word.to_int()))
  lap = numbers[2].sorted()
  "{numbers[0][0]} {numbers[1][0]} {lap[0]} {lap[lap.size - 1]}"
}

// Expects a survey to say what `find` says of each soup that `soup` prints.
fn check_against_find(list: [Text], first: Seed, last: Seed, shape: Str, limits: Str) {
  var rows = List<Text>()
  for rule in Set.of(list).keys().sorted() {
    for seed in first..=last {
      soup = run_command("soup {seed} {shape}").stdout
      rows.push("{rule} {seed} {fields_from(run_command("find {rule} - {limits}", input: soup))}")
    }
  }

  expect run_command("survey {list.join(",")} --seeds {first}..{last} {shape} {limits}")
    == run_table(rows)
}

test "a survey's rows say what find says" (
  rule: rules.Rule,
  last: Seed,
  width: soups.Width,
  height: HeightUpTo3,
  density: Density,
  limit: FewSteps,
) with scenarios {
  with_tool(
    () => check_against_find(
      ["B3/S23", rule.canonical()],
      max(last - 1, 0),
      last,
      "--size {width}x{height} --density {density}",
      "-H 3 -n {limit}",
    )
  )
}

test "a survey has soup's defaults, and can end at the last seed" with scenarios {
  last = Int.max_value()
  with_tool(() => check_against_find(["B36/S125", "B3/S23"], last - 2, last, "", "-H 17 -n 400"))
}

test "a tally counts each rule's runs by their outcome" with scenarios {
  with_tool(() => {
    expect run_command(
      "survey B36/S23,B3/S23 --seeds 1..40 --size 6x5 --density 40 -H 8 -n 100 --tally"
    )
      == tally_table([
        "B3/S23 empty 14 73 39",
        "B3/S23 1 15 68 27",
        "B3/S23 2 6 97 16",
        "B3/S23 9 1 13 35",
        "B3/S23 none 4 - 3",
        "B36/S23 empty 19 71 21",
        "B36/S23 1 11 71 32",
        "B36/S23 2 3 22 6",
        "B36/S23 none 7 - 1",
      ])
  })
}

test "a list's tally counts each seed once, whatever their order" with scenarios {
  list = each("21..40,1..20", "35,21..40,3,1..30,35")
  with_tool(() => {
    expect run_command("survey B3/S23 --seeds {list} --size 6x5 --density 40 -H 8 -n 100 --tally")
      == tally_table([
        "B3/S23 empty 14 73 39",
        "B3/S23 1 15 68 27",
        "B3/S23 2 6 97 16",
        "B3/S23 9 1 13 35",
        "B3/S23 none 4 - 3",
      ])
  })
}

test "a tie in a tally goes to the lowest seed, wherever it comes in the list" with scenarios {
  list = each("9,4..6,20", "4..6,20,9", "20,9,6,5,4")
  with_tool(() => {
    expect run_command("survey B3/S23,B0/S --seeds {list} --size 2x2 --density 0 -H 4 -n 1 --tally")
      == tally_table(["B0/S none 5 - 4", "B3/S23 empty 5 0 4"])
  })
}

test "only a cycle that's just the empty grid is tallied as empty" with scenarios {
  with_tool(() => {
    expect run_command("survey B/S..B0/S8 --seeds 3..5 --size 2x2 --density 0 -H 4 -n 20 --tally")
      == tally_table([
        "B/S empty 3 0 3",
        "B/S8 empty 3 0 3",
        "B0/S 2 3 0 3",
        "B0/S8 1 3 1 3",
      ])
  })
}

test "a pattern's tally has no seed" with scenarios {
  with_tool(() => {
    expect run_command("survey B3/S23,B36/S23,B3/S - -H 16 -n 11 --tally", input: "OOO\n.O.\n")
      == tally_table([
        "B3/S empty 1 3 -",
        "B3/S23 2 1 9 -",
        "B36/S23 none 1 - -",
      ])

    expect run_command("survey B3/S..B3/S23 - -H 16 -n 10 --tally", input: "OOO\n.O.\n")
      == tally_table([
        "B3/S empty 1 3 -",
        "B3/S2 empty 1 4 -",
        "B3/S23 none 1 - -",
        "B3/S3 empty 1 3 -",
      ])
  })
}

// The rows that a tally should have, worked out from the survey's own rows.
fn plain_tally(table_text: Str, limit: Int) -> List<Text> {
  runs = table_text.lines()[1..].map(line => line.split('\t').list())
  var outcomes: List<Text> = ["empty"], rows = List<Text>()
  for period in 1..=limit { outcomes.push("{period}") }
  outcomes.push("none")
  for rule in Set.of(runs.map(fields => "{fields[0]}")) {
    for outcome in outcomes {
      alike = runs.filter(fields => fields[0] == rule and plain_outcome(fields) == outcome)
      longest = alike.sorted_by(fields => (-(fields[2].to_int() else 0), fields[1].to_int() else 0))
      if longest.first() is some(fields) {
        rows.push("{rule} {outcome} {alike.size} {fields[2]} {fields[1]}")
      }
    }
  }

  rows
}

fn plain_outcome(fields: [Str]) -> Text {
  match fields[3..] {
    ["-", ..] => "none"
    ["1", "0", "0"] => "empty"
    else => fields[3]
  }
}

fn check_tally(arguments: Str, limit: Int) {
  command = "survey {arguments} -n {limit}"
  rows = plain_tally(run_command(command).stdout, limit)
  expect run_command("{command} --tally") == tally_table(rows)
}

test "a tally adds up the survey's rows" (
  rule: rules.Rule,
  last: Seed,
  height: HeightUpTo3,
  density: Density,
) with scenarios {
  soup_options = "--seeds {max(last - 15, 0)}..{last} --size 4x1 --density {density}"
  with_tool(() => check_tally("B3/S23,{rule.canonical()} {soup_options} -H {height}", 20))
}

test "a tally adds up a list's rows" (rule: rules.Rule, first: LowSeed, others: List<LowSeed>)
    with scenarios {
  list = ([first] + others).map(seed => "{3 * seed}..{3 * seed + 3}").join(",")
  with_tool(() => check_tally("B3/S23,{rule.canonical()} --seeds {list} --size 4x1 -H 3", 20))
}

test "a tally's periods rise as numbers, and not as text" with scenarios {
  arguments = "B3/S23..B36/S23 --seeds 0..150 --size 8x4 -H 4"
  with_tool(() => {
    periods = run_command("survey {arguments} -n 150 --tally").stdout
    expect periods.contains("B3/S23\t2\t") and periods.contains("B3/S23\t124\t")
    check_tally(arguments, 150)
  })
}
