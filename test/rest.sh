#!/bin/sh
# Runs the built program, $PROGRAM, on an animal that rests for a million points. That takes about a
# second, and would take ten minutes if the work grew with the square of the track's length.
set -eu

awk 'BEGIN { srand(1); print "time,x,y"; for (t = 0; t < 1000000; t++)
  printf "%d,%d,%d\n", t, 10 * int(3 * rand()), 10 * int(3 * rand()) }' > track
timeout 50 "$PROGRAM" run track job --within 5
