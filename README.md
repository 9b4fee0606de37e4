# A Heap That Runs Backwards

`backspin` shows students of reversible computing that even memory management can run backward. It
runs billiard balls on a table of square cells, and keeps each ball in a block of a small heap. Then
it runs them backward, with no undo log, and checks that every byte of the heap is as it began.

The balls begin in a triangle, which is called the **rack**. Each has a number and a color. When two
of one color meet side by side, they merge: the lower number carries the higher as its
**passenger**, and the passenger's block is freed. A merged ball has a **fuse**, which counts its
steps from 0 to 14, round and round. When the fuse comes back to 0 and the ball has room, it splits,
and the passenger gets a block again. So the heap is in constant use, and all of that has to be
undone.

## Making a round trip
Build the command with `stet release -o out/backspin`. This run racks six balls, takes 20 steps
forward, and takes 20 steps back:

    $ out/backspin --balls 6 --width 7 --height 4 --steps 20
    The start, at step 0
    ┌───────┐
    │   @   │
    │  o@o  │
    │  @@   │
    │       │
    └───────┘
    Heap: 6 of 12 in use. Free list: 6 → 7 → 8 …
    @o@o@@______

    The turning point, at step 20
    ┌───────┐
    │ o  @  │
    │     @@│
    │  @    │
    │  o    │
    └───────┘
    Heap: 6 of 12 in use. Free list: 6 → 7 → 8 …
    o@@o@@______

    Back again, at step 0
    ┌───────┐
    │   @   │
    │  o@o  │
    │  @@   │
    │       │
    └───────┘
    Heap: 6 of 12 in use. Free list: 6 → 7 → 8 …
    @o@o@@______

    Forward:  20 steps, with 3 splits and 3 merges.
              15 of the heap's 196 bytes had changed.
    Backward: 20 steps, by the inverse rules.
    OK: all 196 bytes match the start, free list included.

Each picture has the table, and under it the heap's blocks in order. An `o` is a single ball, an `@`
is a merged pair and an `_` is a free block. The free list gives the blocks that will be handed out
next. What's too large for the screen is shaded by how full it is.

Here are some more runs to try, and `--help` lists the other options.

    out/backspin                              # runs 100 balls for 200 steps each way
    out/backspin --watch                      # animates every step
    out/backspin --blocks 125                 # fills the heap, so it has to turn back early
    out/backspin --balls 100000 --steps 1000  # takes about 4 seconds

## How it works
**The heap** (src/heap.stet) has blocks of 16 bytes, and its free list is a stack that's threaded
through the free ones. Allocating pops a block of zeros, and freeing pushes one. Neither erases
anything, so each undoes the other, and neither has a loop, so each takes constant time.

**The rules** (src/rules.stet) cut the table into squares of 2 by 2 cells, and shift the cuts at
each step. A ball heads into its square, so its position also gives its direction.

| In a square | What happens |
|-|-|
| One ball | A single ball rolls diagonally, and a merged one straight across or down |
| Two single balls, head on | They turn through a right angle |
| Two single balls of different colors, side by side | They glance off each other |
| Two single balls of one color, side by side | They merge. The lower number carries the higher, whose block is cleared and freed |
| A lone merged ball whose fuse comes back to 0 | It splits, and the passenger gets a new block |
| Any other crowd | The balls slip past each other |
| A cushion, at the table's edge | It turns balls back, and leaves no room to merge or split |

**A step backward** (src/world.stet) applies the inverse rules, and meets the splits and merges in
the opposite order, so each finds the very block that it needs on top of the stack. If a split finds
the heap full, the part of the step that was done is run backward too, so a run stops at a whole
step. Most squares take a fast path (src/glide.stet), and the rest a slow one (src/visit.stet).

**A run** is a round trip (src/trip.stet) or goes one way (src/one_way.stet). src/main.stet reads
the options and chooses the exit code, and src/limits.stet has the limits. A module's tests are
beside it. Those in src/end_to_end/ run the whole command, and the scripts in test/ try it at full
size.

## Saving a table, and running it back
`--to STEP` runs one way, forward or backward, and prints the table and its heap as text, which is
called a **snapshot**. `--load FILE` starts from a snapshot. So another run, which can't have kept a
log, can take it back to the rack:

    $ out/backspin --balls 6 --width 7 --height 4 --to 0 > start.txt
    $ out/backspin --load start.txt --to 150 | tee saved.txt
    table 7 4
    step 150
    blocks 12
    ball 0 3 3 0 red 1 down 12
    ball 1 0 3 2 yellow 6 across 14
    ball 2 0 1 4 yellow 5 across 10
    ball 4 5 3 8 green 9 across 6
    ball 5 2 1 10 green 11 across 13
    free 7-8 3 6 9-11
    $ out/backspin --load saved.txt --to 0 | cmp - start.txt && echo same
    same

| Lines, in this order | What they give |
|-|-|
| `table WIDTH HEIGHT` | Each is 1 to 65000, with at most 100,000,000 cells in all |
| `step STEP` | -1000000000 to 1000000000, as for `--to` |
| `blocks COUNT` | 1 to 16000000 |
| `ball BLOCK COLUMN ROW NUMBER COLOR` | One line for each ball. Places count from 0 at the top left. The number is 0 to 16777215, and the color is `red`, `yellow`, `green` or `blue` |
| … `PASSENGER AXIS FUSE` | A merged ball's line goes on with its passenger's higher number, the way that it rolls (`across` or `down`), and its fuse (0 to 14) |
| `free BLOCK FIRST-LAST …` | Every free block, from the top of the stack down. A run has to rise |

You can edit a snapshot to set up a collision. The balls may be in any order, and blank lines, extra
spaces or tabs, CRLF and comments from `#` on are ignored. Each block has to be named exactly once,
and no cell or number twice. A wrong snapshot is refused, with the first line that makes it wrong.

- `--load -` reads standard input. Without `--to`, it makes the usual round trip from the snapshot.
- `--to` with `--watch` shows frames instead of the snapshot.
- If the heap fills, `--to` ends with the last whole step's output, and names the next step on
  standard error.
- `--load` can't be used with the rack's options, or `--to` with `--steps`.

src/snapshot.stet writes a snapshot. src/loader.stet reads its lines into a draft (src/draft.stet),
which is a list of what has been read, and becomes a table once every block has been named.

## Spoiling the way back with a cue ball
`--cue COLUMN,ROW` puts one more ball on the table, racked or loaded, before the run begins. Add one
to the table that was saved above, and the rack no longer forms. These are the last frames of two
runs:

    $ out/backspin --load saved.txt --to 0 --watch
    $ out/backspin --load saved.txt --to 0 --watch --cue 4,1

    Without it     With it
    ┌───────┐      ┌───────┐
    │   @   │      │       │
    │  o@o  │      │      o│
    │  @@   │      │ @ooo@ │
    │       │      │ o oo  │
    └───────┘      └───────┘

The cue ball is a single red ball with the number 16777215, and takes the block on top of the free
list. After that it's like any other ball. Here it ends up as a passenger:

    $ out/backspin --load saved.txt --to 0 --cue 4,1 | grep 16777215
    ball 3 1 2 1 red 16777215 down 7

- Columns and rows count from 0 at the top left, as in a snapshot.
- The table with the cue ball is the run's start, so a round trip comes back to that.
- A rack's default heap gets one more block, up to the limit of `--blocks`. A heap whose size comes
  from `--blocks` or a snapshot keeps that size.
- It's refused if its cell is off the table or has a ball, if no block is free, or if a ball or a
  passenger already has its number. So a table that was saved with a cue ball can't get a second,
  even for a round trip.

## Exit codes and limits
| Code | Meaning |
|-|-|
| 0 | The heap matched, even if it filled up on the way, or `--to` reached its step |
| 1 | The heap didn't match |
| 2 | The options can't work, or the snapshot can't be loaded |
| 3 | Output was lost |
| 4 | A full heap stopped `--to` |
| 102 | Memory ran out |
| 141 | The reader of a pipe went away, so the command ended quietly |

A table, racked or loaded, has at most 100,000,000 cells, which is its width times its height. The
default tables all fit.

A snapshot's line has at most 200,000,000 bytes, counting any comment and its line ending, so a file
with no line ends is refused after 200 MB. Whatever `--load` is given, the command takes at most
about 2 GB of memory. It takes 16,000,000 balls on the largest table to come near that.

A file is refused if its size or modification time changes while it's being read. One that's
replaced by a rename loads as the old one, so that's the safe way to update it. These changes can go
unnoticed:

- One that keeps the size and the time. The writer may put the old time back, or write through a
  memory mapping, or write within one tick of the disk's clock after the last change (a few
  milliseconds, or 2 seconds on FAT). A network disk may also report a change late.
- One that was under way before the load began, and stalls or stays in one write until it's over.
- Any change to standard input, even with `--load - < FILE`, or to a pipe or a device.

## What's proved
`stet prove` checks these statements for every table and heap. The next section has all of their
exceptions.

- **The allocator** (src/heap.stet). Allocating and freeing undo each other exactly, in either
  order. A block is taken back if, and only if, it's in use and cleared. A block that's in use is
  never handed out, and allocating only fails when they all are.
- **One square** (src/laws.stet). The forward and backward rules undo each other, and both keep
  every ball and its color. Away from the cushions, the forward rule keeps the momentum.
- **A table** (src/guarantees.stet), racked or loaded. No two living balls share a block, and every
  block in use belongs to a ball. A table keeps no history, since its size, the number of the step
  and the heap's bytes decide all of it. None has more than 100,000,000 cells, and a rack with the
  default width and height is never refused as too large.
- **A step** (src/world.stet). It always ends, and gives the same table as applying the rules to
  each square in turn (src/sweep.stet). It never loses a ball, makes one up or changes its color. It
  fails only if a split would find the heap full, and then it changes nothing. The opposite step
  never finds the heap full, and restores every cell, every block and the free list.
- **A round trip** (src/trip.stet, src/main.stet). It takes the steps that were asked for, unless
  the heap fills, and comes back to exactly where it began by as many steps backward, turning only
  once. Its verdict comes from comparing every byte of the heap with the start. Once the report is
  printed, the command exits with 0. Only `--help` and `--to` exit with 0 without a report.
- **A one-way run** (src/one_way.stet, src/main.stet). It takes whole steps toward the one that was
  asked for, and only stops short if the next would find the heap full. A run that stopped short
  never exits with 0. Running back to the step where a run began gives exactly that start, even if
  the heap filled.
- **Loading** (src/loader.stet, src/draft.stet, src/main.stet). The command only reads input through
  the library's reader of lines, with a limit of at most 200,000,000 bytes. No line, whatever its
  bytes, makes the loader panic or loop forever. No two balls in a draft have one number, passengers
  included. A complete draft that describes a table builds that very table, to the last byte.
- **The cue ball** (src/cue.stet, src/main.stet). The command tries to place one just when `--cue`
  is given. It's placed if, and only if, its cell is on the table and empty, its number is unused
  and a block is free, and otherwise nothing changes. It has the color, number, cell and block given
  above. Every other ball keeps its cell and its block, the rest of the free list keeps its order,
  and no number comes to be used twice.

Two things that are proved are still checked as the program runs. A round trip compares the bytes,
though a run with `--to` has no such check. And each time that a ball is moved or drawn on the
table, its block has to name the cell that it's in.

## Where the proofs stop
The statements about a run hold unless it's cut short by lost output or a panic, which is a crash.
It's proved that placing the cue ball never panics, and that a step doesn't unless its number would
overflow. Nothing rules out running out of memory, or a panic in the rack, the pictures, the writing
of a snapshot or the round trip's own code.

The bound of 2 GB on `--load` is neither proved nor tested. It was measured by hand, on the largest
snapshots and the longest lines.

Everything in this list is **only tested**, by `stet test --scripts`.

- **The rules.** To check that they're the ones in the table above, the simulation is compared after
  each step with a plain model that shares no logic with it (src/model.tests).
- **The two ends of a run.** Tests check that it begins from the table that your options or snapshot
  describe, and that the pictures, the snapshot and the report's words and counts show what
  happened. They also check that each frame of `--watch` fits its window, so that nothing scrolls.
- **Exit code 1.** A real trip never has a mismatch, so the proofs would pass even if the command
  exited with 0 for one. That it exits with 1 rests on the test "a mismatch is reported, and exits
  with 1" in src/main.tests, which gives the command a trip that goes wrong.
- **The other exit codes.** Tests cover 2, 3, 4 and 141, and the 0 of a one-way run that gets there.
- **Saving and loading.** The proofs don't say that a printed snapshot is accepted and gives the
  right draft, or that the loader's table has distinct numbers as its draft does. Tests load
  snapshots of generated racks and of 100,000 balls, and run them back to their start. They also
  load and print the largest rack, the longest free list (test/snapshots.sh) and a full heap on the
  largest table (test/largest_snapshot.sh).
- **Reading a file.** Tests cover cutting it into lines, the reader's keeping to its limit
  (test/long_lines.sh), which texts are refused, and the line and the reason that are given. They
  check that a file that changes during the load is refused, and that one that's replaced by a
  rename isn't, with the change coming before each of the load's file operations in turn.
- **The cue ball.** Tests cover the default heap's extra block (test/cue.sh has the largest racks),
  and the reason that's given for a refusal.
- **That no code outside the table keeps a log.** The trip, the command and `--to` each run 50,000
  steps each way under a memory limit that's too small for a log of one byte a step. With `--watch`
  the command runs 2,000, which shows that no frames are kept. That's all on a table of 9 balls.
- **Speed.** Three million calls to allocate or free, on a heap of a million blocks, have 5 seconds.
  That rules out a search, but not a slight growth in their time. Another test checks that the fast
  path takes every square that has no cushion, split or merge. test/full_size.sh and
  test/snapshots.sh time large runs, with loose limits.
