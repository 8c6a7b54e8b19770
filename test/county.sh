#!/bin/sh
# Drains a county's 100,000 culverts on 16 million cells, and checks every cell.
. test/build_for_c.sh

compile test/large_test.c
"$work/large_test" 4000 county
