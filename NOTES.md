# Notes

## Open questions
- Is a full heap a failure? SPEC.md says that it "stops the run cleanly", so the command says that it
  stopped early, makes the return trip, and exits with 0 if the heap matches.
- Is a copy of the starting heap "stored history"? The check needs something to compare with, so one
  copy is kept for that alone. The simulation never sees it.
- Should a huge table be refused? A step's time and memory go by the table's cells, however few the
  balls are. 4 balls on 10,000 by 10,000 take about 20 seconds for the default run, and a table that
  doesn't fit in memory ends with 102, or is killed by the system. Any size is accepted today.
- Should `--watch` print plain frames on a terminal that can't move its cursor (`TERM=dumb`), as it
  does in a pipe? Today it leaves out the colors there, but still sends the codes for the cursor.

## Rules that must always hold
1. After the return trip, every byte of the heap is as it was at the start, free list included, and
   the command never says so unless it is.
2. Allocating and freeing undo each other exactly, and each takes constant time.
3. A block is taken back only once its contents are cleared.
4. No two living balls ever share a block, and every block in use belongs to a ball on the table.
5. Every bounce, split and merge is one-to-one, and loses no ball: going backwards needs no history.
6. A full heap stops the run at a whole step, from which it can still be reversed.
7. A hundred thousand balls run a thousand steps each way in seconds.
8. No history is stored: the way back is worked out step by step, and memory doesn't grow with the
   number of steps.

## Other rules
- The "spawn" of SPEC.md is a split: a new ball only ever comes out of a merged one.
- `--balls` counts the balls in the rack. About half of them start out as merged pairs, which
  `--seed` chooses, and the same options always give the same run.
- The table has to be wide enough for the rack's whole triangle, even if its last row is short.
- By default the heap has two blocks for each racked ball, so it can't fill.
- A step stops at the first split that finds no free block, even if a merge later in that step would
  have freed one.
- The limits on `--balls`, `--width` and `--height` come from the bits that a block has for a ball's
  number and its cell. `--blocks` stops at the most that the largest rack could use.
- A table takes 4 bytes of memory for each cell, so the largest needs 17 GB.
- A caption that's too wide for the window loses whole words from its end. In a window of under 9
  rows, `--watch` shows only the top of each frame.
- If standard output isn't a terminal, `--watch` prints every frame as plain text, without pauses.
- If the reader of a pipe goes away, the command ends quietly with 141.
