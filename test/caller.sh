#!/bin/sh
# Runs the small caller's tests, and README.md's examples.
. test/build_for_c.sh

compile hosts/c/drain_asc.c
python3 -B test/drain_asc.py "$work/drain_asc"
python3 -B test/readme.py "$work"
