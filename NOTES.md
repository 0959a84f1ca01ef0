# Notes

## Open questions
- **What does the step limit count?** SPEC.md doesn't say. Here it counts generations of the pattern, and not the search's own work: with a limit of N, a cycle is reported exactly when preperiod + period <= N. There's no limit unless one is given.
- **Is a pattern that has only moved a repeat?** Here it isn't, since SPEC.md says "cell for cell". A glider repeats when it has gone around the torus and is back where it began.
- **Who are a cell's neighbors on a grid of height 1 or 2?** There the row above is also the row below. Each of the eight directions is counted, so one cell can count more than once, as if the grid tiled the plane.
- **Where does an RLE header's rule end?** It isn't run, and other programs write rules in many ways, so any one word is taken for a rule. The word is refused if it may have cells joined to it: if it has a `$` or a `!`, ends in `b`, ends in an `o` that only digits and `b`s follow, or ends in a `b` and digits without being a rule such as `s23/b3`.
- **Should an RLE header's size have to match its cells?** Here it needn't, since a header may give a margin. But a count that's joined to a header can't be told from the header's own digits, so it's lost with no warning: `rule = B3/S232` and then `o!` is one cell, and so is `x = 2, y = 12` and then `o!`. Requiring a match would catch some of these, and refuse every pattern with a margin.
- **Should a picture that `show` printed be checked when it's read back?** Here it isn't. A picture has no mark at its end, so one that's cut short is run as a smaller pattern, with no warning. It could be refused if its cells don't add up to the population in its first line, but so would one that was edited by hand.
- **Should a second pattern in a file be refused?** Here it isn't. After RLE it's a comment, as in other programs, so only the first is run. Two pictures are run as one, the first above the second.

## Rules that must always hold
1. Shifting a row by one column carries the edge cell around to the other side. No live cell is lost or created.
2. Each generation follows from the one before by my rule, in every cell, with all four edges wrapped.
3. If I'm told preperiod p and period q, generation p equals generation p + q cell for cell, and no pair with a smaller p or a smaller q does.
4. If I'm told that no repeat was found, all the generations up to my limit really are different.
5. The generation and the populations that are printed are the ones that I'd get by taking every step.
6. However I spell a rule, it prints back in one form, and two rules with the same birth and survival sets are the same rule.
7. My pattern is run as I wrote it, or else refused. It's never cropped or folded to fit.

## Other rules
- A rule has a B half and an S half, in either order and either case, with or without the slash. Digits may repeat, and a half may have none. The bare form 23/3 is refused, since programs disagree on which half comes first.
- Rules with B0 run as written, so an empty grid fills.
- `--height` is required. Only memory limits it, and a generation or a step limit may be up to 2^63 - 1.
- A pattern that starts with `.`, `O`, `*` or `!` is a picture, and any other is RLE.
- A pattern's lines end with LF or CR LF. A comment line with any other line break inside it is refused, since cells may follow that. Those are a lone CR, a vertical tab, a form feed, U+0085, U+2028 and U+2029.
- In a picture, a line that starts with `!` is a comment, a short line ends in dead cells, and a blank line is a dead row unless no cells follow it. A picture with no cells at all is refused.
- RLE needs its closing `!`, but no header. It has only two states, `b` and `o`. Whatever follows the `!` is a comment.
- In RLE, a line that starts with `#` is a comment, and spaces may come between runs. A run's count is from 1 to 2^56, and a line break may split it. More than 2^56 row ends in all are refused, even if no cells follow them.
- An RLE header has its line to itself, and has `x`, `y`, an optional `rule` and nothing else.
- What's centered is the box of all the cells that a pattern writes, dead ones included, enlarged to an RLE header's size. That box has to fit the grid. An odd spare row or column goes below or to the right.
