# Reviews

## 2027-01-07, at ed5d35e
One bug, in reading a pattern. None in lists of seeds, surveys, tallies or the search.

### Bug: a picture with a `#` note above its `!` title is run as an empty grid, with no warning

    $ { echo '# period 9'; torus soup 35 --size 6x5 --density 40; } > noted.cells
    $ torus find B3/S23 noted.cells -H 8
    rule: B3/S23
    grid: 128x8
    preperiod: 0
    period: 1
    population: 0

- **The right answer** is preperiod 13 and period 9, as without the note, or else a refusal with exit code 2. Rule 7 in NOTES.md says "My pattern is run as I wrote it, or else refused."
- **What it did:** it lost all 13 live cells, and exited with 0. `show` prints an empty grid, and `survey --tally` counts the file as `empty`. The same file without its `!` title is refused.
- RLE with both kinds of comment is lost in the same way: `printf '#N Glider\n! from the wiki\nx = 3, y = 3\nbo$2bo$3o!\n'` gives period 1 and population 0 at height 8, where a glider has 512 and 5.
- NOTES.md's lines on telling the formats apart, and on RLE's closing `!`, add up to this answer. I count it all the same: nothing names the case, every picture that `soup` or `show` prints starts with a `!` line, and the whole pattern is lost.

### For the owner to decide
These are named in NOTES.md, and behave as it says. Each exits with 0 and gives no warning. All are under B3/S23, and 35.cells is the soup above without the note.

Still open:
- A seed that's named twice is run once, so `--seeds 5,3..6,3` gives four rows. A script that pairs rows with its own list by position would go wrong.

Settled as plain rules by the ticket for surveys, and listed only because they can still give a wrong answer:
- A picture that's cut short is run. `head -n 4 35.cells` gives preperiod 17 and period 1 at height 8, and the whole file 13 and 9.
- Two pictures are run as one. `cat 35.cells 35.cells` gives preperiod 154 at height 16, and one copy 1053. A second pattern after RLE is ignored.
- A count that's joined to an RLE header is lost. `x = 3, y = 1, rule = B3/S233` and then `o!` is one cell, which dies, and not a blinker.

### What I tried
- 1,500 random surveys against a separate Python model, with and without `--tally`, and `soup`, `find` and `show` on one run of each. They had overlapping and unsorted lists, seeds up to 2^63 - 1, ranges of rules, B0, heights from 1 to 9, soups 128 wide and limits from 0. All matched byte for byte.
- The ticket's own case. 107 of the soups 1 to 1000 are unsettled at 2000, and a list of them tallies as 97 of period 2 and 10 of period 512.
- About 30 odd values of `--seeds`, odd numbers in other options, and about 75 odd pattern files: other formats, mixed formats, encodings, line ends and the largest counts.
- Size. 22,000 shuffled seeds took 0.14 s, and all 262,144 rules 0.3 s. An endless range stayed at 700 kB. A picture of 10 million rows read back unchanged. A list of 7,000 seeds of 19 digits is too long for one argument on Linux, so the system refuses it before the program starts.
- Links, folders, pipes, closed streams, a full disk, signals, grids too tall to hold, and a writer and a reader that each stall for two minutes.

## 2027-01-07, second review, at 3254815
No new bug. The one above is still there.

It also happens with no `#` line, which is worth a test when it's fixed. `printf 'x = 3, y = 3\n! a glider\nbo$2bo$3o!\n'` is run as an empty grid, and a `!` line between two lines of cells loses the cells below it. README.md warns only of a file that starts with `#`.

### For the owner to decide
The four cases above still behave as listed. Here are two more, which NOTES.md's rules allow. Each exits with 0 and gives no warning.
- **A number with thousands separators is read as a list of seeds.** `torus survey B3/S23 --seeds 1..1,000,000 -H 16 -n 1000 --tally` tallies two runs, of seeds 1 and 0, where a million were meant. Before lists, it was refused with exit code 2. I don't count it, since `1..1`, `000` and `000` are each a good item. Should an item with a leading zero be refused after a comma? That would also refuse a padded list such as `008,009,010`, and would still let `1..2,500` through.
- **Cells that are joined to the end of a comment are lost.** The T of `printf '!Name: T OOO\n.O.\n'` is run as one cell, and the glider of `printf '#C note bo$2bo$\n3o!\n'` as a blinker. README.md says that cells in a comment don't count, and I see no sure way to tell them from its words.

### What I tried
- The release build, and grids of 10 to 300 rows, since the last review's model stopped at 9 and the step's loop is vectorized. 5,232 random pictures and RLE files went through both builds, and all matched a separate Python model byte for byte. They had patterns that fill the grid, Golly's headers, split counts, CR LF, limits of preperiod + period and one less, and generations up to 2^63 - 1.
- 400 surveys of one seed or one range, against the program as it was before lists. Every output and exit code was the same.
- A tally of 27,000 runs, with periods up to 8,704, against one counted from the survey's rows.
- The command line: extra and empty arguments, spaces in lists, repeated options, odd file names, `..` through a link, and other programs' notations for rules.
- Input from a terminal, a non-blocking pipe, a named pipe with a late writer and a half-read file, and a pattern that's replaced during a survey. A hang-up or a reset partway through the input exits with 2.
- Output to a terminal and a non-blocking pipe, four surveys appending to one file, and a hang-up under `nohup`. Nothing was lost. A limit on file size that cuts off even the last byte exits with 3.
- Size. A list of 9,000 rules took 0.2 s, 4,000 ranges of 512 rules 6 s, 9,000 nested ranges of seeds 0.1 s, and 26 MB of RLE on one line 0.3 s. A million steps at 128x128 took 1.5 s.
