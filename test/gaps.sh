#!/bin/sh
# Sends water round the gaps of large terrains, and checks every cell. Set SIDE to time a larger grid.
. test/build_for_c.sh

compile test/large_test.c
for survey in dropouts lakes sieve moats; do
  "$work/large_test" "${SIDE:-2000}" "$survey"
done

# A survey that's been renamed has to fail its script, and not drop out unnoticed.
status=0
"$work/large_test" 1 no-such-survey 2>/dev/null || status=$?
test "$status" = 2
