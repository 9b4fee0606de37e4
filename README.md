# A Heap That Runs Backwards

`backspin` runs billiard balls on a reversible allocator. They bounce, merge and split, and then it
runs them backward, with no undo log, and checks that every byte of the heap is as it began.

    stet release -o out/backspin              # builds it

    out/backspin                              # draws the start, the turning point and the return
    out/backspin --watch                      # animates every step
    out/backspin --blocks 125                 # fills the heap, so it has to turn back early
    out/backspin --balls 100000 --steps 1000  # takes about 4 seconds

`--help` lists the other options. In the pictures, `o` is a ball, `@` is a merged pair and `_` is a
free block, and what's too large for the screen is shaded by how full it is. The first example ends:

    Forward:  200 steps, with 285 splits and 274 merges.
              686 of the heap's 3,204 bytes had changed.
    Backward: 200 steps, by the inverse rules.
    OK: all 3,204 bytes match the start, free list included.

It exits with 0 if the heap matches, even if it filled up, with 1 if it doesn't match, with 2 for
options that can't work, and with 3 if output was lost.

## How it works
**The heap** (src/heap.stet) has blocks of 16 bytes, and its free list is a stack that's threaded
through the free ones. Allocating pops a block of zeros, and freeing pushes one. Neither erases
anything, so each undoes the other, and neither has a loop, so each takes constant time.

**The rules** (src/rules.stet) cut the table into squares of 2 by 2 cells, and shift the cuts at each
step. A ball heads into its square, so its position also gives its direction.

| In a square | What happens |
|-|-|
| One ball | A single ball rolls diagonally, and a merged one straight across or down |
| Two single balls, head on | They turn through a right angle |
| Two single balls of different colors, side by side | They glance off each other |
| Two single balls of one color, side by side | They merge. The lower number carries the higher, whose block is cleared and freed |
| A lone merged ball, on every 15th step of its life | It splits, and the passenger gets a new block |
| Any other crowd | The balls slip past each other |
| A cushion | It turns balls back, and leaves no room to merge or split |

**A step backward** (src/world.stet) applies the inverse rules, and meets the splits and merges in the
opposite order, so each finds the very block that it needs on top of the stack. If a split finds the
heap full, the part of the step that was done is run backward too, so a run stops at a whole step.

## What's proved
- Freeing a block that was just allocated restores the heap exactly, and so does allocating after a
  free.
- A block is taken back if, and only if, it's in use and cleared.
- The allocator never hands out a block that's in use, and only refuses when they all are.
- For any one square, the forward and backward rules undo each other. The forward rule keeps every
  ball and its color and, away from the cushions, the momentum (src/laws.stet).
- The final check finds no difference exactly when the heap's bytes equal those at the start, and
  those bytes hold every block and the whole free list.

## What's checked on each run
- That the whole trip comes back to the same bytes.
- That a ball's block names the cell that the ball is in, each time that it's moved. Two balls that
  shared a block couldn't both pass.

## What's only tested
- The sweep over the whole table, with its fast path (src/glide.stet) and its stop at a full heap.
  It's compared after each step with a plain model (src/model.tests), and then retraced step by step.
- The rack, the pictures, the report's words and the exit codes.
- The speed, by test/full_size.sh.
