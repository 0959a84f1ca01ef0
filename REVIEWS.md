# Reviews

## 2027-01-07, at ed5d35e
One bug, in reading a pattern. None in lists of seeds, surveys, tallies or the search.

### Bug: a picture with a `#` note above its `!` title is run as an empty grid, with no warning

    $ { echo '# period 9'; torus soup 35 --size 6x5 --density 40; } > noted.cells
    $ torus find B3/S23 noted.cells -H 8
    rule: B3/S23
    grid: 128x8
    preperiod: 0
    period: 1
    population: 0

- **The right answer** is preperiod 13 and period 9, as without the note, or else a refusal with exit code 2. Rule 7 in NOTES.md says "My pattern is run as I wrote it, or else refused."
- **What it did:** it lost all 13 live cells, and exited with 0. `show` prints an empty grid, and `survey --tally` counts the file as `empty`. The same file without its `!` title is refused.
- RLE with both kinds of comment is lost in the same way: `printf '#N Glider\n! from the wiki\nx = 3, y = 3\nbo$2bo$3o!\n'` gives period 1 and population 0 at height 8, where a glider has 512 and 5.
- NOTES.md's lines on telling the formats apart, and on RLE's closing `!`, add up to this answer. I count it all the same: nothing names the case, every picture that `soup` or `show` prints starts with a `!` line, and the whole pattern is lost.

### For the owner to decide
These are named in NOTES.md, and behave as it says. Each exits with 0 and gives no warning. All are under B3/S23, and 35.cells is the soup above without the note.

Still open:
- A seed that's named twice is run once, so `--seeds 5,3..6,3` gives four rows. A script that pairs rows with its own list by position would go wrong.

Settled as plain rules by the ticket for surveys, and listed only because they can still give a wrong answer:
- A picture that's cut short is run. `head -n 4 35.cells` gives preperiod 17 and period 1 at height 8, and the whole file 13 and 9.
- Two pictures are run as one. `cat 35.cells 35.cells` gives preperiod 154 at height 16, and one copy 1053. A second pattern after RLE is ignored.
- A count that's joined to an RLE header is lost. `x = 3, y = 1, rule = B3/S233` and then `o!` is one cell, which dies, and not a blinker.

### What I tried
- 1,500 random surveys against a separate Python model, with and without `--tally`, and `soup`, `find` and `show` on one run of each. They had overlapping and unsorted lists, seeds up to 2^63 - 1, ranges of rules, B0, heights from 1 to 9, soups 128 wide and limits from 0. All matched byte for byte.
- The ticket's own case. 107 of the soups 1 to 1000 are unsettled at 2000, and a list of them tallies as 97 of period 2 and 10 of period 512.
- About 30 odd values of `--seeds`, odd numbers in other options, and about 75 odd pattern files: other formats, mixed formats, encodings, line ends and the largest counts.
- Size. 22,000 shuffled seeds took 0.14 s, and all 262,144 rules 0.3 s. An endless range stayed at 700 kB. A picture of 10 million rows read back unchanged. A list of 7,000 seeds of 19 digits is too long for one argument on Linux, so the system refuses it before the program starts.
- Links, folders, pipes, closed streams, a full disk, signals, grids too tall to hold, and a writer and a reader that each stall for two minutes.
