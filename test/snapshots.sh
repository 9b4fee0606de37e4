#!/bin/sh
# Saves and loads large tables with the built program, $PROGRAM.
set -eu

# Each of these takes under 0.1 s in a release. The limit leaves room for a busy machine.
timeout 5 "$PROGRAM" --balls 100000 --to 0 > start
timeout 5 "$PROGRAM" --load start --to 0 > loaded
cmp start loaded

# One run goes out, and another comes back.
"$PROGRAM" --balls 100000 --to 100 | "$PROGRAM" --load - --to 0 > back
cmp start back

# Writing to a named pipe changes its time, which is no reason to refuse it.
mkfifo pipe
timeout 60 sh -c '{ head -n 3 start; sleep 0.1; tail -n +4 start; } > pipe' &
"$PROGRAM" --load pipe --to 0 | cmp start -
wait $!

# The largest rack, on the largest heap.
"$PROGRAM" --balls 8000000 --to 0 > largest
[ "$(tail -n 1 largest)" = "free 8000000-15999999" ]
"$PROGRAM" --load largest --to 0 | cmp largest -
rm largest

# The longest free list, written out on one line.
{ printf 'table 1 1\nstep 0\nblocks 16000000\nfree '; seq -s ' ' 0 15999999; } |
  "$PROGRAM" --load - --to 0 > empty
[ "$(tail -n 1 empty)" = "free 0-15999999" ]

# The longest line that the command can print is that list with no runs in it.
{ printf 'table 1 1\nstep 0\nblocks 16000000\nfree '; seq -s ' ' 15999999 -1 0; } > falling
"$PROGRAM" --load falling --to 0 | cmp falling -
rm falling

# A table with the most cells that there may be, and a ball in the last.
printf 'table 10000 10000\nstep 0\nblocks 2\nball 1 9999 9999 7 red\nfree 0\n' > vast
"$PROGRAM" --load vast --to 2 > out
printf 'table 10000 10000\nstep 2\nblocks 2\nball 1 9998 9998 7 red\nfree 0\n' | cmp - out
