#!/bin/sh
# Drains the largest grid that's allowed. It needs Linux, 9 GB of memory and a few minutes, so the
# gate leaves it out. Run it in the package's folder.
. test/build_for_c.sh

compile slow/largest_test.c
"$work/largest_test"
"$work/largest_test" around-gaps
