// Runs `soup` on a simulated machine.
import server/scenarios { run_command }
import ../main { printed, refusal, with_tool }

test "soup prints a random picture" with scenarios {
  with_tool(() => {
    expect run_command("soup 7") == printed([
      "!soup 7, 16x16, density 50",
      ".OOO.O...O.O.O..",
      "O..OOOOO.OOOO.OO",
      ".OO...OOOOO.O.OO",
      "...O.O..O..O....",
      "O..OOOO...O..O..",
      ".OOOOO.OOO..OOO.",
      "OO.....O...OOO..",
      "O...O..OOO.OOOO.",
      ".O..OOO...O.OOOO",
      "O.OOO..O..OO.OO.",
      "OO..O.O.OO..OO..",
      "OOOOO.OOO...O...",
      "O.OO........OO..",
      "...OO.OO......OO",
      ".O...O.O...O...O",
      "O.OO.O..O..O..OO",
    ])

    expect run_command("soup 9223372036854775807 --size 9x3 --density 30") == printed([
      "!soup 9223372036854775807, 9x3, density 30",
      "....O....",
      "OOOO...O.",
      "..O..OOOO",
    ])
  })
}

test "a soup can be read as a pattern" with scenarios {
  with_tool(() => {
    soup = run_command("soup 0 --size 128x3").stdout
    expect run_command("show B3/S23 - -H 3", input: soup).stdout.lines()[1..] == soup.lines()[1..]
  })
}

test "soup refuses numbers that are out of range" with scenarios {
  (arguments, message) = each(
    ("-1", "SEED: can't be negative"),
    ("9223372036854775808", "SEED is out of range"),
    ("7 --size 129x1", "--size has to be WxH, with W from 1 to 128 and H at least 1"),
    ("7 --size 1x0", "--size has to be WxH, with W from 1 to 128 and H at least 1"),
    ("7 --density -1", "--density: has to be from 0 to 100"),
    ("7 --density 101", "--density: has to be from 0 to 100"),
  )
  with_tool(() => {
    expect run_command("soup {arguments}") == refusal("{message} (see --help)")
  })
}
