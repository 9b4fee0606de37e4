#!/bin/sh
# A snapshot's line has at most 200,000,000 bytes, with its comment and its ending.
set -eu

# Takes the line's number, and what to load.
expect_too_long() {
  code=0
  "$PROGRAM" --load "$2" --to 0 > out 2> errors || code=$?
  echo "backspin: line $1: a line may have at most 200000000 bytes" | diff - errors
  [ "$code" = 2 ]
  [ ! -s out ]
}

# 2 GB of zeros, which take no room on the disk.
dd if=/dev/null of=zeros bs=1000000 seek=2000 2> /dev/null
expect_too_long 1 zeros
rm zeros

# The writer is cut off long before its end. It only has one so that a bug can't take all memory.
{ yes | tr -d '\n' | head -c 400000000 && touch read_to_the_end; } | expect_too_long 1 -
[ ! -e read_to_the_end ]

# Prints a snapshot whose fourth line has this many bytes, and then this ending.
padded_to() {
  printf 'table 1 1\nstep 0\nblocks 1\nfree 0 #'
  head -c $(($1 - 8)) /dev/zero
  printf '%b' "$2"
}

printf 'table 1 1\nstep 0\nblocks 1\nfree 0\n' > tidy
try_the_limit() {
  padded_to "$1" "$2" | "$PROGRAM" --load - --to 0 | cmp tidy -
  padded_to $(($1 + 1)) "$2" | expect_too_long 4 -
}

try_the_limit 200000000 ''
try_the_limit 199999999 '\n'
try_the_limit 199999998 '\r\n'
