#!/bin/sh
# Runs the built program, $PROGRAM, on the largest surveys and soups, and on ones that never end.
set -eu
export LC_ALL=C

largest=9223372036854775807

# Every rule is run once, in order, even if ranges overlap.
"$PROGRAM" survey B3/S23,B/S..B012345678/S012345678,B3/S..B36/S238 --seeds 1 --size 2x2 -H 2 -n 4 > out
test "$(wc -l < out)" -eq 262145
tail -n +2 out | cut -f 1 | sort -cu

# A tally loses none of a million runs.
"$PROGRAM" survey B3/S23 --seeds 1..1000000 --size 3x3 -H 3 -n 4 --tally > out
test "$(awk 'NR > 1 { runs += $3 } END { print runs }' out)" -eq 1000000

# A list of thousands of seeds is run in its own order, and a range over them adds only the rest.
{ seq 19999 -2 1; seq 0 2 20000; } > expected
"$PROGRAM" survey B3/S23 --seeds "$(seq -s , 19999 -2 1),0..20000,7" --size 3x3 -H 3 -n 4 > out
tail -n +2 out | cut -f 2 | cmp - expected

# A reader that stops early ends output that's too long to hold.
expect_stopped() {
  { "$PROGRAM" "$@" || echo $? > code; } | head -n 1000 > out
  test "$(wc -l < out)" -eq 1000
  test "$(cat code)" = 141
  rm code
}

expect_stopped soup 7 --size "128x$largest"
expect_stopped survey B3/S23 --seeds "0..$largest" -H 16 -n 10
expect_stopped survey B3/S23 --seeds "35,3..$largest,0..$largest" -H 16 -n 10

# The first rule's row arrives while the second rule is still running, as it would for ever.
expect_early() {
  expected=$1
  shift
  mkfifo rows
  timeout 30 "$PROGRAM" survey B/S,B2/S --seeds 1 -H 128 -n "$largest" "$@" > rows &
  row=$(head -n 2 rows | tail -n 1 | tr '\t' ' ')
  kill $!
  wait $! 2> /dev/null || true
  rm rows
  test "$row" = "$expected"
}

expect_early 'B/S 1 1 1 0 0'
expect_early 'B/S empty 1 1 1' --tally
