#!/bin/sh
# Builds the library for C, and runs the C programs that call it. It runs in the package's folder.
set -eu

work=$(mktemp -d)
trap 'rm -rf "$work"' EXIT

stet build --lib c drainage.stet -o "$work"
compile() {
  cc -O2 -Wall -Wextra -Werror -iquote "$work" "$1" "$work/libdrainage.a" -lm -o "$work/$2"
}

compile test/api_test.c api_test
"$work/api_test"

compile hosts/c/drain_asc.c drain_asc
python3 -B test/drain_asc.py "$work/drain_asc"

python3 -B test/readme.py "$work"

# Set SIDE to time a larger grid.
compile test/large_test.c large_test
"$work/large_test" "${SIDE:-2000}"
