#!/bin/sh
# Checks README.md's table of flips against the built program, $PROGRAM. It runs in an empty folder.
set -eu

# A failing search is slow in the tests' build. With a fast one, pass a larger number.
seeds=${1:-5}

# Succeeds if most of the seeds find a puzzle with these numbers of clears and flips.
is_usually_found() {
  found=0
  for seed in $(seq "$seeds"); do
    if "$PROGRAM" compose -c "$1" -f "$2" -s "$seed" > out 2> err; then found=$((found + 1)); fi
    if [ $((2 * found)) -gt "$seeds" ]; then return 0; fi
    if [ $((2 * (seed - found))) -ge "$seeds" ]; then return 1; fi
  done
}

set -- $(sed -n 's/^| Most flips |//p' "$(dirname "$0")/../README.md" | tr -d '|')
[ $# = 16 ] || { echo "README.md doesn't give the most flips for 1 to 16 clears"; exit 1; }

clears=0
for most in "$@"; do
  clears=$((clears + 1))
  if ! is_usually_found "$clears" "$most" || is_usually_found "$clears" $((most + 1)); then
    echo "$most isn't the most flips that are usually found in $clears clears"
    exit 1
  fi
done
