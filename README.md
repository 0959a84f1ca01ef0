# torus

Runs a cellular automaton on a grid that's 128 columns wide and wraps on every edge, and finds exactly when it repeats.

Build it with `stet release -o out/torus`.

## Using it
`find` reports the steps before the cycle begins, the period, and the population of each generation in one lap, starting at the preperiod. Here a T of four cells grows into four blinkers.

    $ printf 'OOO\n.O.\n' > t.cells
    $ out/torus find B3/S23 t.cells --height 16
    rule: B3/S23
    grid: 128x16
    preperiod: 9
    period: 2
    population: 12 12

A chaotic rule may not repeat in your lifetime, so you can give `--max-steps N`. A cycle is then reported just when preperiod + period is at most N.

    $ echo 'bo$2bo$3o!' | out/torus find B3/S23 - --height 8 --max-steps 500
    rule: B3/S23
    grid: 128x8
    no repeat found by generation 500

`show` prints a generation, as a picture that can be read back. Once it meets a cycle it skips whole laps, so this takes no time.

    $ out/torus show B3/S23 t.cells --height 16 --generation 1000000000000000000

`rule` prints a rule in its canonical form.

    $ out/torus rule s32b63
    B36/S23

`soup` prints a random picture, which is always the same for a seed, size and density. The size is 16x16 and the density 50 percent, unless you give others.

    $ out/torus soup 9 --size 5x3 --density 40
    !soup 9, 5x3, density 40
    OOO.O
    ...O.
    O...O

A pattern is a file, or `-` for standard input. It's either RLE or a plaintext picture, with `.` for a dead cell and `O` or `*` for a live one. It's put in the middle of the grid. The rule on the command line is the one that runs, whatever an RLE header says.

A note starts with `!` in a picture, and with `#` in RLE. A file that starts with a `#` note is RLE, where a `!` ends the pattern. If that `!` is the first thing on its line, spaces aside, it may have been meant as a note, so the file is refused unless every later line is blank or a `#` comment.

A file holds one pattern. A second one after RLE is ignored, unless that rule refuses the file, and two pictures are run as one.

The exit code is 0 for an answer, 1 if `find` reached its limit (a finished survey exits with 0 even if its runs did), 2 for bad input, 3 if output was lost, and 102 if the grid needs more memory than the system will give. A reader that stops early, as `head` does, ends the program quietly with 141.

A 128x128 grid takes about a million steps a second. The search runs the pattern a few times over in place of storing its history, so its memory doesn't grow with the period.

## Surveys
`survey` runs many rules, and prints a row as each run ends, with a tab between fields. `min` and `max` are the least and greatest population in one lap, and a run that reached the limit has dashes. The limit is required, and applies to each run.

    $ out/torus survey B3/S,B3/S2..B36/S23 t.cells --height 16 --max-steps 11
    rule       seed       preperiod  period     min        max
    B3/S       -          3          1          0          0
    B3/S2      -          4          1          0          0
    B3/S23     -          9          2          12         12
    B36/S2     -          4          1          0          0
    B36/S23    -          -          -          -          -

The first argument is rules and ranges, joined by commas. `LOW..HIGH` is every rule whose birth and survival sets contain LOW's and are contained in HIGH's, so `B/S..B012345678/S012345678` is all 262,144. Each rule is run once, in the ASCII order of the canonical forms.

In place of a pattern, `--seeds` runs the soup of each seed in a list, and takes `--size` and `--density` as `soup` does. The list is seeds `A` and ranges `A..B`, joined by commas. They're run in the order in which they're written, rising within a range. A seed that's named more than once is run only where it first comes.

    $ out/torus survey B3/S23 --seeds 35,3,10..12 --size 6x5 --density 40 -H 8 -n 100
    rule       seed       preperiod  period     min        max
    B3/S23     35         13         9          6          16
    B3/S23     3          -          -          -          -
    B3/S23     10         55         2          6          8
    B3/S23     11         3          1          0          0
    B3/S23     12         45         1          10         10

Numbers have no thousands separators. To catch them, a list is refused if an item after a comma begins with a 0 and then another digit, as in `1..1,000,000` or `008,009`. That can't catch them all: `1..2,500` is seeds 1, 2 and 500, with no warning.

`--tally` counts each rule's runs by their outcome: `empty` if the cycle is just the empty grid, or else its period, or `none` if no repeat was found. A row has the longest preperiod of its runs, and the lowest seed that has it. For `none`, it has just the lowest seed. That's the lowest by number, wherever it comes in the list.

    $ out/torus survey B3/S23 --seeds 1..40 --size 6x5 --density 40 -H 8 -n 100 --tally
    rule       outcome    runs       preperiod  seed
    B3/S23     empty      14         73         39
    B3/S23     1          15         68         27
    B3/S23     2          6          97         16
    B3/S23     9          1          13         35
    B3/S23     none       4          -          3

Seed 35 has period 9. To look at it, make its soup with the same size and density, and run that at the same height. `show` at the preperiod prints the first generation of the cycle.

    $ out/torus soup 35 --size 6x5 --density 40 > 35.cells
    $ out/torus find B3/S23 35.cells -H 8
    rule: B3/S23
    grid: 128x8
    preperiod: 13
    period: 9
    population: 14 6 8 6 6 12 10 16 10
    $ out/torus show B3/S23 35.cells -H 8 --generation 13

## What's proved
These hold for every rule, grid and height.

**Running**
- Shifting a row moves each cell one column, carries the edge cell around, and keeps the number of live cells.
- A step gives each cell the state that the rule gives it from its eight neighbors, with all four edges wrapped.
- If the search finds preperiod p and period q, generation p equals generation p + q, and no pair with a smaller p or a smaller q does.
- Given a step limit, the search ends, and it finds nothing just when all the generations up to the limit are different.
- Skipping laps gives the same grid as taking every step.

**Rules**
- A rule is accepted just when it's a B half and an S half with digits from 0 to 8, in either order and either case, with or without the slash. Its sets are then exactly the digits that were written.
- The canonical form is `B`, the birth counts in rising order, `/S`, and the survival counts in rising order, each count once.
- A rule's canonical form reads back as that rule, so different rules never print alike. A rule is stored as just its two sets, so those with the same sets are the same rule.

**Patterns**
- A picture or RLE is accepted just when it's well formed and fits the grid. The grid then has every live cell of it, in the middle, and no others. Cells in a part of the file that's taken for a comment or a header don't count: see "Where the proofs stop".
- A line that starts with `!` never hides the cells below it. In a picture they're run, and RLE that ends at such a line is refused unless only blank lines and `#` comments follow.
- An RLE header is refused if its line seems to have cells joined to it: if it has a `$` or a `!`, or ends in `b` or `o`.

**Surveys**
- A list of rules is accepted just when each item is a rule, or a range with at least one rule in it. It then gives every rule that it names and no others, each once, in the order of their canonical forms.
- A list of seeds is accepted just when each item is a seed or a range, and no item after a comma begins with a 0 and then another digit. Every seed that it names is then run, and no others. They're run in the written order, rising within a range, and a seed that's named twice is run only the first time. Reading one item as a seed or a range is only tested.
- A run starts from the pattern, or from the picture that `soup` prints for its seed, placed as `find` places it.
- A run has the preperiod and period that `find` gives with the same limit, and the least and greatest population in one lap. It finds no repeat just when `find` wouldn't.
- A tally counts each of a rule's runs in exactly one row, the one for its outcome. The rows come in the order `empty`, rising periods, `none`. Each row has at least one run, and gives the longest preperiod of its runs and the lowest seed with that preperiod. For `none`, it gives just the lowest seed.

**Reports**

These are about a command that runs to its end, with the rule, pattern and options that it was given. Each prints its report and nothing else.
- A population is the number of live cells in the grid.
- `find` prints the preperiod p and the period q that the search found, and then the population of each generation from p to p + q - 1, in order. Or else it says that no repeat was found.
- `show` prints the generation that was asked for, cell for cell, with its population.
- `rule` prints the canonical form.
- `soup` prints its title, and then the cells that the random number generator SplitMix64 gives for that seed, size and density, which depend on nothing else.
- `survey` prints its heading, and then one row for each rule and seed, by rule and then in the order of the list of seeds. With `--tally`, it prints each rule's tally instead.

A command that refuses its rules, its pattern, its seeds or a survey's mix of options has printed nothing.

## Where the proofs stop
- They start from the parsed command line and the pattern's text, and end at the bytes that are handed to standard output. They rely on Stet's standard library, and say nothing about a run that's out of memory.
- src/formats.stet defines "well formed", and which parts of a file are cells, comments and a header. That it agrees with NOTES.md is only tested.
- So it isn't proved that every cell you meant is run. These are well formed, and lose cells with no warning:
  - Cells that are joined to the end of a comment are part of the comment.
  - A `!` that comes after runs on its line ends RLE, whatever follows.
  - A picture that's cut short is run as a smaller pattern.
  - A count that's joined to the end of an RLE header is read as part of the header.

## What's only tested
- Parsing the command line, including the text of `--size` and of each item in `--seeds`, and reading the file or standard input.
- That a command with good input runs to its end, that `show` does skip laps, and what happens when output is lost.
- That a soup that fits the grid is always a well-formed picture. That's also checked on every run.
- That a survey's row is written as soon as its run ends.
- The exit codes, and the reason, line number or item that a refusal gives.

The tests also compare `find` and `show` with a cell-by-cell model that keeps every generation, and damaged patterns with a separate, plain reader. They compare a survey's rows with what `find` says of `soup`'s pictures, a list's rows with those of each seed alone, and a tally with a survey's rows. That a survey's memory doesn't grow with the length of a range was only measured by hand.
