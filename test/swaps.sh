#!/bin/sh
# Runs swaps through the built program, $PROGRAM, at full size. It runs in an empty folder.
set -eu

# Every row of every board and frame is the usual one, with two letters exchanged.
rows() { grep '^[RYGBP.*@] '; }
options="--clears 16 --count 20 --seed 7"
"$PROGRAM" compose $options > usual 2> usual_summary
"$PROGRAM" compose $options --swap YG > swapped 2> summary
test "$(grep -c '^Puzzle ' swapped)" = 20
rows < usual | tr YG GY > expected
rows < swapped | cmp expected -
cmp usual_summary summary

# If no later puzzle can refuse a swap, the first is printed long before the run would end.
for steps in X,X,X,X,X,X X,R+G,Y+X,X; do
  "$PROGRAM" compose --script $steps --beam 10 --count 1000000000 --tries 1000 -s 1 --swap RG |
    head -n 1 | grep -q '^Puzzle 1: '
done
