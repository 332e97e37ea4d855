#!/bin/sh
# Runs scripts through the built program, $PROGRAM, at full size. It runs in an empty folder.
set -eu

# Each showpiece is found for every seed, with the default --beam and --tries.
for script in R,Y,G,P,B5,R+Y,P6,G,B8 G6,P,B5,R+Y+G R,Y,G,P,B,R5,Y+G,P,B,R6,Y,G8; do
  for seed in 1 2 3 4 5 6 7 8 9 10; do
    "$PROGRAM" compose --script "$script" --seed "$seed" > out 2> err ||
      { echo "$script with seed $seed: $(cat err)"; exit 1; }
    grep -q '^Puzzle 1: ' out
  done
done

# Scripts that fill the board. The number of cores changes nothing.
for script in X,X,X,X,X,X,X,X,X,X,X,X,X,X,X,X X,X+X+X,X+X+X,X+X+X,X+X+X,X+X+X; do
  options="--script $script --flips 3 --count 3 --seed 7"
  "$PROGRAM" compose $options > full 2>&1
  test "$(grep -c '^Puzzle [0-9]*: [0-9]* clears, 3 flips, ' full)" = 3
  STET_CORES=1 "$PROGRAM" compose $options 2>&1 | cmp full -
  test "$(awk 'length > 80' full)" = ""
done

"$PROGRAM" compose --script R,Y5 --beam 9223372036854775807 --seed 1 > out 2> err
