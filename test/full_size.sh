#!/bin/sh
# Runs the built program, $PROGRAM, at the size that SPEC.md asks for.
set -eu

expect_line() {
  grep -q -- "$1" out || { echo "expected '$1', but got: $(cat out)"; exit 1; }
}

# This takes about 4 s in a release, and 12 s in the less optimized build that scripts may be given.
# The limit leaves room for a slow or busy machine.
timeout 90 "$PROGRAM" --balls 100000 --steps 1000 > out
expect_line '^Forward:  1,000 steps'
expect_line '^Backward: 1,000 steps'
expect_line '^OK: all 3,200,004 bytes match the start'

# The heap fills partway through a step, long after the start.
timeout 90 "$PROGRAM" --balls 100000 --steps 1000 --blocks 105000 > out
expect_line '^The heap was too full for step [1-9][0-9]'
expect_line '^OK: all 1,680,004 bytes match the start'

# The largest rack, on the largest heap.
"$PROGRAM" --balls 8000000 --steps 2 > out
expect_line '^OK: all 256,000,004 bytes match the start'

# The widest table, and the tallest.
"$PROGRAM" --balls 4 --width 65000 --height 2 > out
expect_line '^OK: all 132 bytes match the start'
"$PROGRAM" --balls 4 --width 3 --height 65000 > out
expect_line '^OK: all 132 bytes match the start'
