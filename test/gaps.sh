#!/bin/sh
# Sends water round the gaps of large terrains, and checks every cell. Set SIDE to time a larger grid.
. test/build_for_c.sh

compile test/large_test.c
for survey in dropouts lakes sieve moats; do
  "$work/large_test" "${SIDE:-2000}" "$survey"
done
