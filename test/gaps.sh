#!/bin/sh
# Sends water round the gaps of large terrains, and checks every cell. It runs in the package's
# folder. Set SIDE to time a larger grid.
set -eu

work=$(mktemp -d)
trap 'rm -rf "$work"' EXIT

stet build --lib c drainage.stet -o "$work"
cc -O2 -Wall -Wextra -Werror -iquote "$work" test/large_test.c "$work/libdrainage.a" -lm -o "$work/large_test"
for survey in dropouts lakes sieve moats; do
  "$work/large_test" "${SIDE:-2000}" "$survey"
done
