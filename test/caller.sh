#!/bin/sh
# Builds the small caller, and runs its tests and README.md's examples. It runs in the package's folder.
set -eu

work=$(mktemp -d)
trap 'rm -rf "$work"' EXIT

stet build --lib c drainage.stet -o "$work"
cc -O2 -Wall -Wextra -Werror -iquote "$work" hosts/c/drain_asc.c "$work/libdrainage.a" -lm -o "$work/drain_asc"
python3 -B test/drain_asc.py "$work/drain_asc"
python3 -B test/readme.py "$work"
