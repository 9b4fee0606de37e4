# A Heap That Runs Backwards

`backspin` runs billiard balls on a reversible allocator. They bounce, merge and split, and then it
runs them backward, with no undo log, and checks that every byte of the heap is as it began.

    stet release -o out/backspin              # builds it

    out/backspin                              # draws the start, the turning point and the return
    out/backspin --watch                      # animates every step
    out/backspin --blocks 125                 # fills the heap, so it has to turn back early
    out/backspin --balls 100000 --steps 1000  # takes about 4 seconds

`--help` lists the other options. In the pictures, `o` is a ball, `@` is a merged pair and `_` is a
free block, and what's too large for the screen is shaded by how full it is. The first example ends:

    Forward:  200 steps, with 285 splits and 274 merges.
              686 of the heap's 3,204 bytes had changed.
    Backward: 200 steps, by the inverse rules.
    OK: all 3,204 bytes match the start, free list included.

A table, racked or loaded, has at most 100,000,000 cells, which is its width times its height. The
default tables all fit.

It exits with 0 if the heap matches, even if it filled up, with 1 if it doesn't match, with 2 for
options that can't work or a snapshot that can't be loaded, with 3 if output was lost, with 4 if a
full heap stopped `--to`, and with 102 if memory runs out.

## Saving a table, and running it back
`--to STEP` runs one way, forward or backward, and prints the table as a snapshot. `--load FILE`
starts from one, so another run, which can't have kept a log, takes it back to the rack:

    $ out/backspin --balls 6 --width 7 --height 4 --to 0 > start.txt
    $ out/backspin --load start.txt --to 150 | tee saved.txt
    table 7 4
    step 150
    blocks 12
    ball 0 3 3 0 red 1 down 12
    ball 1 0 3 2 yellow 6 across 14
    ball 2 0 1 4 yellow 5 across 10
    ball 4 5 3 8 green 9 across 6
    ball 5 2 1 10 green 11 across 13
    free 7-8 3 6 9-11
    $ out/backspin --load saved.txt --to 0 | cmp - start.txt && echo same
    same

| Lines, in this order | What they give |
|-|-|
| `table WIDTH HEIGHT` | Each is 1 to 65000, with at most 100,000,000 cells in all |
| `step STEP` | -1000000000 to 1000000000, as for `--to` |
| `blocks COUNT` | 1 to 16000000 |
| `ball BLOCK COLUMN ROW NUMBER COLOR` | One line for each ball. Places count from 0 at the top left. The number is 0 to 16777215, and the color is `red`, `yellow`, `green` or `blue` |
| … `PASSENGER AXIS FUSE` | A merged ball's line goes on with a higher number, `across` or `down`, and 0 to 14 |
| `free BLOCK FIRST-LAST …` | Every free block, from the top of the stack down. A run has to rise |

You can edit a snapshot to set up a collision. The balls may be in any order, and blank lines, extra
spaces or tabs, CRLF and comments from `#` on are ignored. Each block has to be named exactly once,
and no cell or number twice. A line has at most 200,000,000 bytes, counting any comment and its line
ending. A wrong snapshot is refused, with the first line that makes it wrong.

- `--load -` reads standard input. Without `--to`, it makes the usual round trip from the snapshot.
- `--to` with `--watch` shows frames instead of the snapshot.
- If the heap fills, `--to` ends with the last whole step's output, and names the next step on
  standard error.
- `--load` can't be used with the rack's options, or `--to` with `--steps`.

Whatever `--load` is given, the command takes at most about 2 GB of memory. It takes 16,000,000 balls
on the largest table to come near that. A file with no line ends is refused after 200 MB.

A file is refused if its size or modification time changes while it's being read. One that's replaced
by a rename loads as the old one, so that's the safe way to update it. These changes can go unnoticed:

- One that keeps the size and the time. The writer may put the old time back, or write through a
  memory mapping, or write within one tick of the disk's clock after the last change (a few
  milliseconds, or 2 seconds on FAT). A network disk may also report a change late.
- One that was under way before the load began, and stalls or stays in one write until it's over.
- Any change to standard input, even with `--load - < FILE`, or to a pipe or a device.

## Spoiling the way back with a cue ball
`--cue COLUMN,ROW` puts one more ball on the table, racked or loaded, before the run begins. Add one
to the table that was saved above, and the rack no longer forms. These are the last frames of two
runs:

    $ out/backspin --load saved.txt --to 0 --watch
    $ out/backspin --load saved.txt --to 0 --watch --cue 4,1

    Without it     With it
    ┌───────┐      ┌───────┐
    │   @   │      │       │
    │  o@o  │      │      o│
    │  @@   │      │ @ooo@ │
    │       │      │ o oo  │
    └───────┘      └───────┘

The cue ball is a single red ball with the number 16777215, and takes the block on top of the free
list. After that it's like any other ball. Here it ends up as a passenger:

    $ out/backspin --load saved.txt --to 0 --cue 4,1 | grep 16777215
    ball 3 1 2 1 red 16777215 down 7

- Columns and rows count from 0 at the top left, as in a snapshot.
- The table with the cue ball is the run's start, so a round trip comes back to that.
- A rack's default heap gets one more block, up to the limit of `--blocks`. A heap whose size comes
  from `--blocks` or a snapshot keeps that size.
- It's refused if its cell is off the table or has a ball, if no block is free, or if a ball or a
  passenger already has its number. So a table that was saved with a cue ball can't get a second,
  even for a round trip.

## How it works
**The heap** (src/heap.stet) has blocks of 16 bytes, and its free list is a stack that's threaded
through the free ones. Allocating pops a block of zeros, and freeing pushes one. Neither erases
anything, so each undoes the other, and neither has a loop, so each takes constant time.

**The rules** (src/rules.stet) cut the table into squares of 2 by 2 cells, and shift the cuts at each
step. A ball heads into its square, so its position also gives its direction.

| In a square | What happens |
|-|-|
| One ball | A single ball rolls diagonally, and a merged one straight across or down |
| Two single balls, head on | They turn through a right angle |
| Two single balls of different colors, side by side | They glance off each other |
| Two single balls of one color, side by side | They merge. The lower number carries the higher, whose block is cleared and freed |
| A lone merged ball, on every 15th step of its life | It splits, and the passenger gets a new block |
| Any other crowd | The balls slip past each other |
| A cushion | It turns balls back, and leaves no room to merge or split |

**A step backward** (src/world.stet) applies the inverse rules, and meets the splits and merges in the
opposite order, so each finds the very block that it needs on top of the stack. If a split finds the
heap full, the part of the step that was done is run backward too, so a run stops at a whole step.
Most squares take a fast path (src/glide.stet), and the rest a slow one (src/visit.stet).

**A snapshot** is written by src/snapshot.stet. src/loader.stet reads its lines into a draft
(src/draft.stet), which becomes a table once every block has been named.

## What's proved
The proofs cover what's done with a table. They leave out the two ends of a run: that it begins from
the table that your options or snapshot describe, and that the pictures, snapshot and report show
what happened. Those are only tested. The match between the code's rules and the list above is only
tested too.

**The allocator** (src/heap.stet)
- Freeing a block that was just allocated restores the heap exactly, and so does allocating after a
  free.
- A block is taken back if, and only if, it's in use and cleared.
- It never hands out a block that's in use, and only refuses when they all are.

**One square** (src/laws.stet)
- The forward and backward rules undo each other, and both keep every ball and its color. Away from
  the cushions, the forward rule keeps the momentum.

**The whole table** (src/guarantees.stet), for any table, balls and heap
- No two living balls share a block, and every block in use belongs to a ball on the table.
- A step, fast path and all, is the same as applying the rules to each square in turn
  (src/sweep.stet). It fails only if a split would find the heap full, and then it changes nothing.
  It always ends, and never panics unless the number of the step would overflow.
- After a step, the opposite step never finds the heap full, and restores every cell, every block
  and the free list.
- A step never loses a ball, makes one up or changes its color.
- No table of more than 100,000,000 cells is ever made, and a rack with the default width and height
  is never refused as too large.
- The table keeps no history: its size, the number of the step and the heap's bytes decide all of
  it. That no other code keeps a log is only tested.

**A round trip** (src/trip.stet, src/main.stet), unless it's cut short by lost output or a panic
- It takes the steps that were asked for, and only turns back early if a step found the heap full.
- It turns once, and comes back to exactly where it began, by as many steps backward.
- The verdict comes from comparing every byte of the heap with the start, free list included.
- Once the report is printed, the command exits with 0 if those bytes matched, and otherwise with 1.
  Only `--help` and `--to` exit with 0 without a report.

**A one-way run** (the same files), with the same exceptions
- It takes whole steps toward the one that was asked for, and only stops short if the next would find
  the heap full.
- It exits with 0 if it got there, and otherwise with 4. Only part of that is proved: a run that
  stopped short never exits with 0.
- Running a table back to the step where its run began gives exactly that start, even if the heap
  filled. Saving and loading it on the way is only tested.

**Loading** (src/loader.stet, src/draft.stet, src/main.stet)
- The command only reads input through the library's reader of lines, and always gives it a limit of
  at most 200,000,000 bytes. That the reader keeps to it is only tested (test/long_lines.sh).
- No lines, whatever their bytes, make the loader panic or loop forever. Reading the file and cutting
  it into lines is only tested.
- All that's proved of the whole table holds for a loaded one, so no block is shared or lost.
- No two loaded balls have one number, passengers included. That's proved of the draft, which is the
  loader's list of what it has read, but only tested of the table that the loader returns.
- A printed snapshot loads as exactly the table that was printed. It's proved that the right draft
  builds that table, to the last byte. That the text is accepted and gives that draft is only tested.

**The cue ball** (src/cue.stet, src/main.stet), for any table
- It's placed if, and only if, its cell is on the table and empty, its number is unused and a block
  is free. Otherwise nothing changes. Placing it never panics.
- It's a single red ball with the number 16777215, in that cell and in the block that was on top of
  the free list.
- Every other ball stays as it was, in its cell and its block, and the rest of the free list keeps
  its order. If no two balls had one number, no two do afterward.
- Setting up a table places one if `--cue` was given, and otherwise none.

The proofs don't rule out running out of memory, or a panic in the rack, the pictures, the writing of
a snapshot or the round trip's own code.

## What's also checked on each run
These are proved to pass, and the program still checks them.
- That a round trip comes back to the same bytes. A run with `--to` has no such check.
- That a ball's block names the cell that the ball is in, each time that it's moved or drawn on the
  table.

## What's only tested
- That the rules are the ones in the table above. The simulation is compared after each step with a
  plain model that shares no logic with it (src/model.tests).
- That memory doesn't grow with the steps. The trip, the command and `--to` each run 50,000 steps
  each way under a limit that's too small for a log of one byte a step. With `--watch` the command
  runs 2,000, which shows that no frames are kept. That's all on a table of 9 balls.
- That a printed snapshot loads as the same table and runs back to its start, on generated racks and
  with 100,000 balls. The largest rack's is loaded and printed again, and so are the longest free
  list (test/snapshots.sh) and a full heap on the largest table (test/largest_snapshot.sh).
- Which texts are accepted or refused, and the line and the reason that are given.
- That a file that changes during the load is refused, and one that's replaced by a rename isn't. The
  change is tried before each of the load's file operations in turn.
- The default heap's extra block for a cue ball (test/cue.sh has the largest racks), and the reason
  that's given when one is refused.
- That the fast path takes every square that has no cushion, split or merge.
- That each frame of `--watch` fits its window, so that nothing scrolls.
- The rack, the pictures, the report's words and counts, and exit codes 2, 3, 4 and 141.
- That allocating and freeing take constant time. Three million calls on a heap of a million blocks
  have 5 seconds, which rules out a search, but not a slight growth.
- The speed, by test/full_size.sh and test/snapshots.sh, with loose limits.

The bound of 2 GB on `--load` is neither proved nor tested. It was measured by hand, on the largest
snapshots and the longest lines.
