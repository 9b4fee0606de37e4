# Reviews

## 2027-01-06, of a717b1b
**No bug was found.**

### What was tried
- 4,000 generated snapshots, against a separate model of the rules. They ran from empty to packed,
  1 to 130 cells a side, with shuffled and tight heaps, steps at both limits, and a cue ball on half.
  Each was refused as it should be, or was run one way and taken back by a second run. The forward
  ones also made a round trip. The snapshots, pictures, counts and exit codes all agreed, including
  337 runs that filled the heap.
- 20,000 damaged snapshots, against a separate reader. None crashed or loaded wrongly. The only
  difference was harmless: a line may end in two CRs. A snapshot that's cut short at any byte is
  refused, unless only its last LF is lost.
- A snapshot through a link, a FIFO and a pipe from the program itself, twice in one file, and with a
  500 MB comment. Malformed, huge and repeated options, and closed input and output.
- `--watch` on terminals of 88 sizes, a resize during the run, and Ctrl-C.
- 100,000 balls for 1,000 steps each way took 3 s. The largest rack, with a cue ball, was saved, run
  20 steps and taken back to the same text in 10 s. A shuffled free list of 16,000,000 loaded.
- The given cases, and the examples in README.md.

### For the owner to decide
Both are named in NOTES.md, and neither gives a wrong answer.
- **A tiny snapshot can ask for 17 GB, with no warning.** That could hurt a student who loads someone
  else's file. Try the lines `table 65000 65000`, `step 0`, `blocks 1` and `free 0`, with `--to 0`.
  Held to 8 GB, the command stopped with 102 and a stack trace. An empty table of 20000 by 20000 took
  5 s for 20 steps each way. You've settled that huge tables are accepted. Does that go for loaded
  ones too, given that no text may crash the command?
- **A table that was saved with a cue ball can't get another.** `--cue` exits with 2 and says why, even
  on a round trip. The ticket doesn't list that refusal, and the student is back to editing the
  snapshot by hand. This is the open question in NOTES.md.
