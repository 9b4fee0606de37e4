#!/bin/sh
# Puts a cue ball on large tables with the built program, $PROGRAM.
set -eu

# The largest rack's heap is already at the limit, so it gets no more. The next largest's does.
"$PROGRAM" --balls 8000000 --cue 0,0 --to 0 | tail -n 2 > end
printf 'ball 8000000 0 0 16777215 red\nfree 8000001-15999999\n' | cmp - end
"$PROGRAM" --balls 7999999 --cue 0,0 --to 0 | tail -n 2 > end
printf 'ball 7999999 0 0 16777215 red\nfree 8000000-15999998\n' | cmp - end

# A table with a cue ball can be saved, and run back to it.
"$PROGRAM" --balls 100000 --cue 0,0 --to 0 > start
"$PROGRAM" --balls 100000 --cue 0,0 --to 100 | "$PROGRAM" --load - --to 0 | cmp start -

# The last cell of the widest table, and of the tallest.
"$PROGRAM" --balls 4 --width 65000 --height 2 --cue 64999,1 > out
grep -q '^OK: all 148 bytes match the start' out
"$PROGRAM" --balls 4 --width 3 --height 65000 --cue 2,64999 > out
grep -q '^OK: all 148 bytes match the start' out

# The last cell of the widest table, with as many rows as it may have. Its snapshot loads.
"$PROGRAM" --balls 4 --width 65000 --height 1538 --cue 64999,1537 --to 0 > out
cmp - out << END
table 65000 1538
step 0
blocks 9
ball 0 32499 768 0 red 1 down 8
ball 1 32498 769 2 green
ball 2 32499 769 4 green 5 across 1
ball 3 32500 769 6 green
ball 4 64999 1537 16777215 red
free 5-8
END
"$PROGRAM" --load out --to 0 | cmp out -
