# Notes

## Rules that must always hold
1. Shifting a row by one column carries the edge cell around to the other side. No live cell is lost or created.
2. Each generation follows from the one before by my rule, in every cell, with all four edges wrapped.
3. If I'm told preperiod p and period q, generation p equals generation p + q cell for cell, and no pair with a smaller p or a smaller q does.
4. If I'm told that no repeat was found, all the generations up to my limit really are different.
5. The generation and the populations that are printed are the ones that I'd get by taking every step.
6. However I spell a rule, it prints back in one form, and two rules with the same birth and survival sets are the same rule.
7. My pattern is run as I wrote it, or else refused. It's never cropped or folded to fit, and a line that starts with `!` never makes the program drop the cells on the lines below it.
8. Every row of a survey says what `find` would say of that rule and pattern with that height and limit. For a seed, the pattern is what `soup` prints, whatever other seeds are in the list.
9. Each rule that I asked for is run on each pattern exactly once, and no other rule is. A tally counts each run in exactly one row.
10. A seed, size and density always give the same soup.

## Other rules
### Running
- A pattern that has only moved isn't a repeat. A glider repeats when it has gone around the torus and is back where it began.
- On a grid of height 1 or 2, the row above is also the row below. Each of the eight directions is counted, so one cell can count more than once, as if the grid tiled the plane.
- A rule has a B half and an S half, in either order and either case, with or without the slash. Its digits are from 0 to 8 and may come more than once, and a half may have none. The bare form 23/3 is refused, since programs disagree on which half comes first.
- A rule's canonical form is `B`, the birth counts in rising order, `/S`, and the survival counts in rising order, each count once.
- Rules with B0 run as written, so an empty grid fills.
- `--height` is required. Only memory limits it, and a generation or a step limit may be up to 2^63 - 1. `find` has no limit unless one is given.
- An option that's given twice takes its last value, and the first isn't checked.

### Patterns
- A pattern that starts with `.`, `O`, `*` or `!` is a picture, and any other is RLE.
- What's centered is the box of all the cells that a pattern writes, dead ones included, enlarged to an RLE header's size. That box has to fit the grid. An odd spare row or column goes below or to the right.
- A pattern's lines end with LF or CR LF. A comment line with any other line break inside it is refused, since cells may follow that, unless RLE has already ended. Those are a lone CR, a vertical tab, a form feed, U+0085, U+2028 and U+2029.
- On or below a closing `!` that starts its line, each of those breaks begins a later line. So `! a glider`, a CR and `bo$2bo$3o!` is refused, while a `#` comment may follow such a break.
- In a picture, a short line ends in dead cells, and a blank line is a dead row unless no cells follow it. A picture with no cells at all is refused.
- RLE needs its closing `!`, but no header. It has only two states, `b` and `o`. The rest of the `!` line is a comment.
- In RLE, spaces may come between runs, and only ASCII ones count as spaces. A run's count is from 1 to 2^56, and a line break may split it. More than 2^56 row ends in all are refused, even if no cells follow them.
- An RLE header has its line to itself, and has `x`, `y`, an optional `rule` and nothing else. Its size needn't match its cells, since it may give a margin.
- Any one word is taken for a header's rule, unless it may have cells joined to it. It's refused if it has a `$` or a `!`, ends in `b`, ends in an `o` that only digits and `b`s follow, or ends in a `b` and digits without being a rule such as `s23/b3`.

### Soups
- A seed is from 0 to 2^63 - 1, a soup's width from 1 to 128, and its density from 0 to 100. Its height is at least 1, and has no other limit in `soup`.
- Each cell, in reading order, takes the next output of SplitMix64, and is live if that output mod 100 is less than the density. The state starts as the seed. For each output, modulo 2^64:

      state = state + 0x9E3779B97F4A7C15
      z = (state xor (state >> 30)) * 0xBF58476D1CE4E5B9
      z = (z xor (z >> 27)) * 0x94D049BB133111EB
      output = z xor (z >> 31)

- The numbers in `--size` and `--seeds` are plain decimal digits, and the `x` is lower case. A zero may lead any of them, except at the start of an item after a comma.

### Surveys
- A list of rules or of seeds has no spaces and no blank items. One bad item, or one range with nothing in it, refuses the whole list.
- If a list of seeds is refused for a leading zero, the message quotes the first such item, even if an earlier one is bad in another way, as in `5..1,000`.
- Exactly one of PATTERN and `--seeds` is given. `--size` and `--density` are refused with a PATTERN, even at their default values.
- A soup that's taller than the grid is refused, even if its rows are dead.
- Rows come by rule, and then by seed. A tally's rows for a rule come in the order `empty`, rising periods, `none`, and an outcome that no run had has no row.
- Rows aren't held back, even in a pipe or a file. A tally's are written when their rule's last run ends.
- A cycle that only passes through the empty grid, as one may under B0, is tallied by its period and not as `empty`.
- Memory grows with the number of items in a list of seeds and with a tally's rows, but not with the length of a range.
