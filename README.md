# torus

Runs a cellular automaton on a grid that's 128 columns wide and wraps on every edge, and finds exactly when it repeats.

Build it with `stet release -o out/torus`.

## Using it
`find` reports the steps before the cycle begins, the period, and the population of each generation in one lap, starting at the preperiod. Here a T of four cells grows into four blinkers.

    $ printf 'OOO\n.O.\n' > t.cells
    $ out/torus find B3/S23 t.cells --height 16
    rule: B3/S23
    grid: 128x16
    preperiod: 9
    period: 2
    population: 12 12

A chaotic rule may not repeat in your lifetime, so give a survey `--max-steps N`. A cycle is then reported just when preperiod + period is at most N.

    $ echo 'bo$2bo$3o!' | out/torus find B3/S23 - --height 8 --max-steps 500
    rule: B3/S23
    grid: 128x8
    no repeat found by generation 500

`show` prints a generation, as a picture that can be read back. Once it meets a cycle it skips whole laps, so this takes no time.

    $ out/torus show B3/S23 t.cells --height 16 --generation 1000000000000000000

`rule` prints a rule in its canonical form.

    $ out/torus rule s32b63
    B36/S23

`soup` prints a random picture, which is always the same for a seed, size and density. The size is 16x16 and the density 50 percent, unless you give others.

    $ out/torus soup 9 --size 5x3 --density 40
    !soup 9, 5x3, density 40
    OOO.O
    ...O.
    O...O

A pattern is a file, or `-` for standard input. It's either RLE or a plaintext picture, with `.` for a dead cell and `O` or `*` for a live one. It's put in the middle of the grid. The rule on the command line is the one that runs, whatever an RLE header says.

The exit code is 0 for an answer, 1 if `find` reached its limit, 2 for bad input, 3 if output was lost, and 102 if the grid needs more memory than the system will give. A reader that stops early, as `head` does, ends the program quietly with 141.

A 128x128 grid takes about a million steps a second. The search runs the pattern a few times over in place of storing its history, so its memory doesn't grow with the period.

## What's proved
These hold for every rule, grid and height.

**Running**
- Shifting a row moves each cell one column, carries the edge cell around, and keeps the number of live cells.
- A step gives each cell the state that the rule gives it from its eight neighbors, with all four edges wrapped.
- If the search finds preperiod p and period q, generation p equals generation p + q, and no pair with a smaller p or a smaller q does.
- Given a step limit, the search ends, and it finds nothing just when all the generations up to the limit are different.
- Skipping laps gives the same grid as taking every step.

**Rules**
- A rule is accepted just when it's a B half and an S half with digits from 0 to 8, in either order and either case, with or without the slash. Its sets are then exactly the digits that were written.
- The canonical form is `B`, the birth counts in rising order, `/S`, and the survival counts in rising order, each count once.
- A rule's canonical form reads back as that rule, so different rules never print alike. A rule is stored as just its two sets, so those with the same sets are the same rule.

**Patterns**
- A picture or RLE is accepted just when it's well formed and fits the grid. The grid then has every live cell of it, in the middle, and no others.
- An RLE header's line that's accepted has no `$` or `!`, and doesn't end in `b` or `o`.

**Reports**

These are about a command that runs to its end, with the rule, pattern and options that it was given. Each prints its report and nothing else.
- A population is the number of live cells in the grid.
- `find` prints the pair that the search found, and then the population of each generation from p to p + q - 1, in order. Or else it says that no repeat was found.
- `show` prints the generation that was asked for, cell for cell, with its population.
- `rule` prints the canonical form.

## Where the proofs stop
- They start from the parsed command line and the pattern's text, and end at the bytes that are handed to standard output. They rely on Stet's standard library, and say nothing about a run that's out of memory.
- src/formats.stet defines "well formed", and which cells a text stands for. That it agrees with NOTES.md is only tested. So is its way of telling a header's rule from cells that were joined to it, beyond what's said above. NOTES.md says how a count that's joined to a header, or the end of a picture that's cut short, can be lost unnoticed.

## What's only tested
- Parsing the command line, and reading the file or standard input.
- That a command with good input runs to its end, that `show` does skip laps, and what happens when output is lost.
- The exit codes, and the reason and line number that a refusal gives.

The tests also compare both reports with a cell-by-cell model that keeps every generation, and damaged patterns with a separate, plain reader.
