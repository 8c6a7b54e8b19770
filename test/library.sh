#!/bin/sh
# Tests the library's C interface, and checks every cell of large terrains that don't set around_gaps.
# Set SIDE to time a larger grid.
. test/build_for_c.sh

compile test/api_test.c
"$work/api_test"

compile test/large_test.c
"$work/large_test" "${SIDE:-2000}"
