#!/bin/sh
# However a run ends, the seed that it gave repeats what it printed. It runs in an empty folder.
set -eu

options="--clears 6 --beam 10 --count 10000"
mkfifo pipe
for ending in close TERM HUP KILL; do
  # The run is far too long for the pipe, so it's still going when its first puzzle has been read.
  "$PROGRAM" compose $options > pipe 2> err &
  run=$!
  {
    head -n 30 > seen
    [ "$ending" = close ] || kill -s "$ending" "$run"
  } < pipe

  if wait "$run"; then echo "$ending: the run wasn't cut short"; exit 1; fi

  seed=$(sed -n '1s/.*--seed \([0-9]*\).*/\1/p' err)
  [ -n "$seed" ] || { echo "$ending: a puzzle was printed, but no seed"; exit 1; }
  "$PROGRAM" compose $options --seed "$seed" | head -n 30 | cmp seen -
done
