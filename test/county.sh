#!/bin/sh
# Drains a county's 100,000 culverts on 16 million cells, and checks every cell. It runs in the
# package's folder.
set -eu

work=$(mktemp -d)
trap 'rm -rf "$work"' EXIT

stet build --lib c drainage.stet -o "$work"
cc -O2 -Wall -Wextra -Werror -iquote "$work" test/large_test.c "$work/libdrainage.a" -lm -o "$work/large_test"
"$work/large_test" 4000 county
