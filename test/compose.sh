#!/bin/sh
# Runs the built program, $PROGRAM, at full size. It runs in an empty folder.
set -eu

# Twenty full boards, from tens of millions of candidates.
"$PROGRAM" compose --clears 16 --count 20 --unique --seed 7 > full 2> summary
test "$(grep -c '^Puzzle [0-9]*: 16 clears, .*, one answer$' full)" = 20
grep -Eq '^Checked [0-9]{2,3}(,[0-9]{3}){2} candidates' summary

# The number of cores changes nothing.
STET_CORES=1 "$PROGRAM" compose --clears 16 --count 20 --unique --seed 7 > one_core 2> one_summary
cmp full one_core
cmp summary one_summary

# Every line fits a terminal.
test "$(awk 'length > 80' full)" = ""
