# torus

torus tells you how a pattern ends up in Conway's Game of Life, or in another cellular automaton of that kind. It's for people who search for oscillators, or who compare many rules on a small closed world.

That world is a grid of live and dead cells. It's 128 columns wide and as tall as you choose, and each edge wraps around to the opposite one. Each step makes a new *generation* of the grid, by a rule that looks at each cell's eight neighbors. Life's rule is written B3/S23, since a dead cell is *born* if it has 3 live neighbors, and a live cell *survives* if it has 2 or 3. Every other cell is dead after the step.

The grid is finite, so every pattern falls into a cycle sooner or later. torus finds the *preperiod*, which is the number of steps before the cycle begins, and the *period*, which is the number of steps in one lap of it. It also gives the *population*, or number of live cells, of each generation in that lap.

## Build it and find a cycle
With the Stet toolchain installed, run `stet release -o out/torus` in this folder. Then draw a pattern, with `O` for a live cell and `.` for a dead one, and give `find` a rule, the pattern and the grid's height.

    $ printf 'OOO\n.O.\n' > t.cells
    $ out/torus find B3/S23 t.cells --height 16
    rule: B3/S23
    grid: 128x16
    preperiod: 9
    period: 2
    population: 12 12

This T of four cells takes 9 steps to grow into four blinkers, which have 12 cells in all and repeat every 2 steps.

A chaotic rule may not repeat in your lifetime, so you can set a limit with `--max-steps N`. A cycle is then reported just when preperiod + period is at most N. `-H` is short for `--height`, and `-n` for `--max-steps`.

    $ out/torus find B3/S23 t.cells -H 16 -n 10
    rule: B3/S23
    grid: 128x16
    no repeat found by generation 10

A 128x128 grid takes about a million steps a second. The search runs the pattern a few times over in place of storing its history, so its memory doesn't grow with the period.

## Look at a generation
`show` prints a generation, as a picture that can be read back as a pattern. Once it meets a cycle it skips whole laps, so even this takes no time. The `-` stands for standard input.

    $ echo OOO | out/torus show B3/S23 - -H 5 --generation 1000000000000000001
    !B3/S23, generation 1000000000000000001, population 3
    ................................................................................................................................
    ...............................................................O................................................................
    ...............................................................O................................................................
    ...............................................................O................................................................
    ................................................................................................................................

## Survey many rules
`survey` runs a pattern under each rule in a list, and prints a row as each run ends, with a tab between fields. `min` and `max` are the least and greatest population in one lap. The limit is required and applies to each run, and a run that reached it has dashes.

    $ out/torus survey B3/S,B3/S2..B36/S23 t.cells -H 16 -n 11
    rule	seed	preperiod	period	min	max
    B3/S	-	3	1	0	0
    B3/S2	-	4	1	0	0
    B3/S23	-	9	2	12	12
    B36/S2	-	4	1	0	0
    B36/S23	-	-	-	-	-

The list is rules and ranges, joined by commas. `LOW..HIGH` is every rule whose birth and survival counts include all of LOW's and are all among HIGH's, so `B/S..B012345678/S012345678` is all 262,144. However you spell a rule, it's printed in one *canonical form*, which the `rule` command gives. A survey runs each rule once, in the ASCII order of those forms.

    $ out/torus rule s32b63
    B36/S23

## Survey random patterns
A *soup* is a random pattern, which is always the same for a seed, a size and a density. The size is 16x16 and the density is 50 percent, unless you give others. In place of a pattern, `--seeds` has a survey run the soup of each seed in a list.

    $ out/torus survey B3/S23 --seeds 35,3,10..12 --size 6x5 --density 40 -H 8 -n 100
    rule	seed	preperiod	period	min	max
    B3/S23	35	13	9	6	16
    B3/S23	3	-	-	-	-
    B3/S23	10	55	2	6	8
    B3/S23	11	3	1	0	0
    B3/S23	12	45	1	10	10

That list is seeds `A` and ranges `A..B`, joined by commas. They're run in the order in which they're written, rising within a range.

`--tally` counts each rule's runs by their outcome. The outcome is `empty` if the cycle is just the empty grid, `none` if no repeat was found, and otherwise the period. A row has the longest preperiod of its runs, and the lowest seed that has it, wherever that comes in the list. The row for `none` has just its lowest seed.

    $ out/torus survey B3/S23 --seeds 1..40 --size 6x5 --density 40 -H 8 -n 100 --tally
    rule	outcome	runs	preperiod	seed
    B3/S23	empty	14	73	39
    B3/S23	1	15	68	27
    B3/S23	2	6	97	16
    B3/S23	9	1	13	35
    B3/S23	none	4	-	3

Seed 35 has period 9. To look into it, have `soup` print it with the same size and density, and give that to `find` or `show` at the same height.

    $ out/torus soup 35 --size 6x5 --density 40 | tee 35.cells
    !soup 35, 6x5, density 40
    .OOO..
    ....O.
    ...OOO
    O.O..O
    ...OOO
    $ out/torus find B3/S23 35.cells -H 8
    rule: B3/S23
    grid: 128x8
    preperiod: 13
    period: 9
    population: 14 6 8 6 6 12 10 16 10

## Pattern files
A pattern is a file, or `-` for standard input, and it's put in the middle of the grid. There are two formats.
- A picture has a line for each row, with `.` for a dead cell and `O` or `*` for a live one. A line that starts with `!` is a comment.
- RLE is the run-length format that other Life programs write, in which a glider is `bo$2bo$3o!`. A line that starts with `#` is a comment, and a `!` ends the pattern. The rule on the command line is the one that runs, whatever an RLE header says.

If RLE's closing `!` is the first thing on its line, spaces aside, it may have been meant as a comment. So the file is then refused unless every later line is blank or a `#` comment. [NOTES.md](NOTES.md) has the finer points of the formats, and of the rest of the program.

## Input that loses cells or seeds with no warning
- Cells that are joined to the end of a comment are part of the comment.
- A `!` that comes after runs on its line ends RLE. Whatever follows is ignored, even a second pattern.
- A count that's joined to the end of an RLE header is read as part of the header. So `rule = B3/S232` and then `o!` is one cell, and so is `x = 2, y = 12` and then `o!`.
- A picture that's cut short is run as a smaller pattern, even if its first line gives a larger population. Two pictures in a file are run as one, the first above the second.
- Numbers have no thousands separators, so `--seeds 1..2,500` is seeds 1, 2 and 500. The mistake is only caught if an item after a comma begins with a 0 and then another digit. That refuses the list, as in `1..1,000,000` or `008,009`.
- A seed that's named more than once is run only where it first comes.

## Exit codes
The exit code is 0 for an answer, and 1 if `find` reached its limit. A finished survey exits with 0 even if its runs reached theirs. It's 2 for bad input, 3 if output was lost, and 102 if the grid needs more memory than the system will give. A reader that stops early, as `head` does, ends the program quietly with 141.

## What's proved, and what's only tested
Stet's prover has shown that these hold for every rule, pattern and height.
- Shifting a row carries the edge cell around, and loses no cell. A step gives each cell the state that the rule gives it, with all four edges wrapped.
- If the search finds preperiod p and period q, generation p equals generation p + q, and no pair with a smaller p or a smaller q does. Given a limit, the search ends, and it finds nothing just when all the generations up to the limit are different. Skipping laps gives the same grid as taking every step.
- A rule is accepted just when it's well spelled, and its canonical form reads back as the same rule.
- A pattern is accepted just when it's well formed and fits the grid, which then has its live cells in the middle, and no others. A line that starts with `!` never hides the cells below it. The cells that are lost in the ways above don't count as part of the pattern.
- A survey runs just the rules and seeds in its lists, once each and in the order given above. Each run agrees with what `find` says of the pattern, or of the picture that `soup` prints. A tally counts each run in exactly one row, which has the right preperiod and seed.
- A command that runs to its end prints exactly its report, with the right cells and populations. One that refuses its rules, its pattern, its seeds or a survey's mix of options has printed nothing.

The proofs start from the parsed command line and the pattern's text, and end at the bytes that are handed to standard output. They rely on Stet's standard library, and say nothing about a run that's out of memory.

The rest is only tested. That includes:
- Parsing the command line, with the text of `--size` and of each item in `--seeds`, and reading the file or standard input.
- That the proofs' definition of a well-formed pattern, in src/formats.stet, agrees with this page and NOTES.md.
- That a command with good input runs to its end, that `show` does skip laps, and that a survey's row is written as soon as its run ends.
- That a soup that fits the grid is a well-formed picture, which is also checked on every run.
- The exit codes, the reason that a refusal gives, and what happens when output is lost.

The tests also compare the program with a slow cell-by-cell model, and with a separate, plain reader of patterns. That a survey's memory doesn't grow with the length of a range was only measured by hand. To check it all, run `stet prove` and `stet test --scripts`.
