#!/bin/sh
# Tests the output and exit codes of the built program, $PROGRAM. It runs in an empty folder.
set -eu

# Runs a command, saves what it prints in the files out and err, and checks its exit code.
expect_exit() {
  expected_code=$1
  shift
  code=0
  "$@" > out 2> err || code=$?
  if [ "$code" != "$expected_code" ]; then
    echo "$*: expected exit code $expected_code, but got $code: $(cat err)"
    exit 1
  fi
}

expect_text() {
  grep -qF -- "$2" "$1" || { echo "expected '$2' in $1, but got: $(cat "$1")"; exit 1; }
}

printf '%s\n' ........ ........ ........ ........ .GP..... .RGY.... .RGP...B YRGPP.BB > board
expect_exit 0 "$PROGRAM" solve board
expect_text out '3 clears, 1 flip, one answer'

expect_exit 2 "$PROGRAM" solve missing
expect_text err 'no such file or folder'

for command in --help -h help 'compose --help' 'solve --help' 'help solve'; do
  expect_exit 0 "$PROGRAM" $command
  expect_text out usage
  test ! -s err
done

# Output that's lost is never a success. Not every system has a device that's always full.
if [ -c /dev/full ]; then
  for command in 'solve board' 'compose --clears 3 --seed 1' \
    --help -h help 'compose --help' 'solve --help' 'help solve'
  do
    expect_exit 3 sh -c '"$PROGRAM" $1 > /dev/full' sh "$command"
    expect_text err 'the output is incomplete'
  done
fi
