#!/bin/sh
# Drains the largest grid that's allowed. It needs Linux, 9 GB of memory and a few minutes, so the
# gate leaves it out. Run it in the package's folder.
set -eu

work=$(mktemp -d)
trap 'rm -rf "$work"' EXIT

stet build --lib c drainage.stet -o "$work"
cc -O2 -Wall -Wextra -Werror -iquote "$work" slow/largest_test.c "$work/libdrainage.a" -lm -o "$work/largest_test"
"$work/largest_test"
"$work/largest_test" around-gaps
