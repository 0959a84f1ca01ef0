#!/bin/sh
# Runs the built program, $PROGRAM, in an empty folder.
set -eu

# Runs the program with its output in a file, and checks its exit code.
expect_exit() {
  expected=$1
  output=$2
  shift 2
  code=0
  "$PROGRAM" "$@" > "$output" 2> err || code=$?
  [ "$code" = "$expected" ] || { echo "$*: expected exit code $expected, but got $code: $(cat err)"; exit 1; }
}

expect_line() {
  grep -qxF -- "$1" out || { echo "expected '$1', but got: $(cut -c 1-200 out)"; exit 1; }
}

echo 'bo$2bo$3o!' > glider.rle

expect_exit 0 out find --help
expect_line 'usage: torus find [options] RULE PATTERN'

expect_exit 0 out survey --help
grep -q -- '--seeds LIST .* 35,3,10\.\.12' out

expect_exit 0 out rule s32b3
expect_line B3/S23

expect_exit 1 out find B3/S23 glider.rle --height 8 --max-steps 511
expect_line 'no repeat found by generation 511'

expect_exit 2 out find B3/S23 missing.rle --height 8

# A comment may be in any encoding, such as Latin-1, and a stray byte can't swallow its line's end.
printf '#O Ren\351\nbo$2bo$3o!\n' > latin1.rle
expect_exit 0 out find B3/S23 latin1.rle --height 8
expect_line 'period: 512'

# No machine has room for this grid.
expect_exit 102 out find B3/S23 glider.rle --height 9223372036854775807

# A reader that stops early ends the program, as it does any other in a pipeline.
{ "$PROGRAM" show B3/S23 glider.rle --height 100000 || echo $? > code; } | head -n 1 > out
test "$(cat code)" = 141

if [ -w /dev/full ]; then
  expect_exit 3 /dev/full find B3/S23 glider.rle --height 8
  expect_exit 3 /dev/full find B3/S23 glider.rle --height 8 --max-steps 1
  expect_exit 3 /dev/full show B3/S23 glider.rle --height 8
  expect_exit 3 /dev/full rule B3/S23
  expect_exit 3 /dev/full soup 7
  expect_exit 3 /dev/full survey B3/S23 glider.rle --height 8 --max-steps 1
  expect_exit 3 /dev/full survey B3/S23 --seeds 1..3 --height 16 --max-steps 1 --tally
  expect_exit 3 /dev/full --help
  for command in find show rule soup survey; do expect_exit 3 /dev/full "$command" --help; done
fi

# A long cycle: the glider takes 4 steps a cell, and is home after 128 * 127 cells.
expect_exit 0 out find B3/S23 glider.rle --height 127
expect_line 'period: 65024'
test "$(tail -n 1 out | tr ' ' '\n' | grep -cx 5)" = 65024

# A tall grid, which is read back from what show prints.
expect_exit 0 tall show B3/S23 glider.rle --height 200000 --generation 40
expect_exit 0 out show B3/S23 tall --height 200000 --generation 60
expect_exit 0 direct show B3/S23 glider.rle --height 200000 --generation 100
test "$(tail -n +2 out | cksum)" = "$(tail -n +2 direct | cksum)"
test "$(wc -l < out)" -eq 200001
