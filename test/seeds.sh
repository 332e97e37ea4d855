#!/bin/sh
# A seed has to keep giving the same puzzles. Each checksum is of all that the built program,
# $PROGRAM, prints on both streams, and of its exit code if it fails. It runs in an empty folder.
set -eu

expect_sum() {
  expected=$1
  shift
  sum=$({ "$PROGRAM" compose "$@" 2>&1 || echo "exit $?"; } | cksum | cut -d ' ' -f 1)
  [ "$sum" = "$expected" ] || { echo "compose $*: expected $expected, but got $sum"; exit 1; }
}

printf '%s\n' ........ ........ ........ ........ ........ ........ ..Y..Y.. ..RGGR.. > six
printf '%s\n' = RG.PB..Y RG.PB..Y RG.P...Y P..G...B P..G...B Y..G.... Y..R.... Y....... > towers

expect_sum 3061826881 -c 12 -n 200 --unique -s 1
expect_sum 1425807338 -c 16 -f 6 -n 100 --unique -s 2
expect_sum 3596010813 -c 10 -n 100 --finish six -s 3
expect_sum 4193685157 -c 14 -f 7 --beam 200000 -s 4
expect_sum 609790317 -c 7 -n 5 --finish towers --color always -s 5
expect_sum 3244080010 -c 1 -n 1000 -s 6
expect_sum 2606179322 -c 2 -n 300 --unique --beam 50 -s 7
expect_sum 3815111664 -c 16 -f 9 --tries 3 -s 8
expect_sum 1947111947 -c 9 -f 0 -n 3 --beam 30000 -s 9
expect_sum 1816921347 -c 8 -n 500 --beam 1 -s 10
expect_sum 1781443490 -c 2 --beam 9223372036854775807 -s 11
