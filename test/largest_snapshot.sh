#!/bin/sh
# The snapshot that takes about the most memory: a ball in every block of the largest heap, on a
# table with the most cells. It loads, and is printed just as it was.
set -eu

largest() {
  awk 'BEGIN {
    printf "table 10000 10000\nstep 0\nblocks 16000000\n"
    for (i = 0; i < 16000000; i++) printf "ball %d %d %d %d yellow\n", i, 6 * i % 10000, 6 * i / 10000, i
    print "free"
  }'
}

mkfifo copy
cksum < copy > expected &
largest | tee copy | "$PROGRAM" --load - --to 0 | cksum > printed
wait $!
cmp expected printed
