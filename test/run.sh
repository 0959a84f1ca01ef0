#!/bin/sh
# Runs the built program, $PROGRAM, in an empty folder.
set -eu

test "$("$PROGRAM" rule s32b3)" = B3/S23
