#!/bin/sh
# Builds the library for C, and runs the C programs that test it. It runs in the package's folder.
set -eu

work=$(mktemp -d)
trap 'rm -rf "$work"' EXIT

stet build --lib c drainage.stet -o "$work"
compile() {
  cc -O2 -Wall -Wextra -Werror -iquote "$work" "$1" "$work/libdrainage.a" -lm -o "$work/$2"
}

compile test/api_test.c api_test
"$work/api_test"

# Set SIDE to time a larger grid.
compile test/large_test.c large_test
"$work/large_test" "${SIDE:-2000}"
