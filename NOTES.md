# Notes

## Open questions
None.

## Rules that must always hold
1. A run that's taken back to the step where it began gives exactly that start, with every byte of
   the heap, free list included. That holds for a round trip and for a saved snapshot, and the
   command never says that the bytes match unless they do.
2. Allocating and freeing undo each other exactly, and each takes constant time. A block is taken
   back only once its contents are cleared.
3. No two living balls ever share a block, and every block in use belongs to a ball on the table.
   No snapshot, however wrong, breaks that or crashes the command.
4. Every bounce, split and merge is one-to-one and loses no ball, so no history is stored: the way
   back is worked out step by step, and memory doesn't grow with the number of steps. The one copy
   of the starting heap, which is only compared with, isn't history.
5. A full heap stops the run at a whole step, from which it can still be reversed.
6. A hundred thousand balls run a thousand steps each way in seconds.
7. Every printed snapshot loads as exactly the table that was printed, with every byte of the heap,
   free list included.
8. Placing the cue ball leaves every other ball as it was, in its cell and its block, and the rest of
   the free list in its order.
9. A regular file that's named by `--load` is refused if its size or modification time changes while
   it's being read.
10. Whatever `--load` is given, the memory that it takes has a bound, which README.md gives.

## Other rules
- The "spawn" of SPEC.md is a split: a new ball only ever comes out of a merged one.
- About half of the rack's balls start out as merged pairs, which `--seed` chooses, and `--balls`
  counts such a pair as one. The same options always give the same run.
- The table has to be wide enough for the rack's whole triangle, even if its last row is short.
- By default the heap has two blocks for each racked ball, so it can't fill. The largest rack is
  already at the limit of `--blocks`, so its cue ball gets no block of its own. That would only
  matter if all 8,000,000 started out merged.
- A step stops at the first split that finds no free block, even if a merge later in that step would
  have freed one.
- A table takes 4 bytes of memory for each cell, so the largest needs 400 MB, and a step's time goes
  by the cells too. A snapshot's table is only built once all of the text has been found right.
- A table that has too many cells, and is also too narrow or short for its rack, is refused as too
  small.
- A caption that's too wide for the window loses whole words from its end. In a window of under 9
  rows, `--watch` shows only the top of each frame.
- If standard output isn't a terminal, `--watch` prints every frame as plain text, without pauses.
  A terminal always gets the codes that move the cursor, so on one that can't, pipe the output.
- "too full for step N" has no commas in N on standard error, though the round trip's report has them.
- If `--to` fills the heap and its output is lost too, it exits with 3 or 141, and not with 4.
- A snapshot's numbers are decimal digits, and may have leading zeros. Only the step may have a minus
  sign, and nothing may have a plus sign. Its words are in lower case.
- Only spaces and tabs part a snapshot's words. A CR at the end of a line is ignored, even with no LF
  after it, and so is a byte-order mark at the start of the text. A comment may hold any bytes.
- A line that's too long is refused for its length, whatever else is wrong with it. A byte-order mark
  counts toward the first line's.
- A file whose time changes during the load is refused even if its bytes stay the same, as after
  `touch`. Once its last line has been read and checked, it may change freely.
- `--load /dev/stdin` names a file, so it's checked for changes if that's a regular one.
- A round trip from a snapshot may pass step 1,000,000,000, since it prints no snapshot.
- The numbers in `--cue` may have leading zeros, but no sign. A rack or a snapshot that's wrong in
  itself is refused for that, before the cue ball is tried on it.
- If `--cue` is given twice, only the last one counts, as with the other options.
