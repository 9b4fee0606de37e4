# Reviews

## 2027-01-06, of a717b1b
**No bug was found.**

### What was tried
- 4,000 generated snapshots, against a separate model of the rules. They ran from empty to packed,
  1 to 130 cells a side, with shuffled and tight heaps, steps at both limits, and a cue ball on half.
  Each was refused as it should be, or was run one way and taken back by a second run. The forward
  ones also made a round trip. The snapshots, pictures, counts and exit codes all agreed, including
  337 runs that filled the heap.
- 20,000 damaged snapshots, against a separate reader. None crashed or loaded wrongly. The only
  difference was harmless: a line may end in two CRs. A snapshot that's cut short at any byte is
  refused, unless only its last LF is lost.
- A snapshot through a link, a FIFO and a pipe from the program itself, twice in one file, and with a
  500 MB comment. Malformed, huge and repeated options, and closed input and output.
- `--watch` on terminals of 88 sizes, a resize during the run, and Ctrl-C.
- 100,000 balls for 1,000 steps each way took 3 s. The largest rack, with a cue ball, was saved, run
  20 steps and taken back to the same text in 10 s. A shuffled free list of 16,000,000 loaded.
- The given cases, and the examples in README.md.

### For the owner to decide
Both are named in NOTES.md, and neither gives a wrong answer.
- **A tiny snapshot can ask for 17 GB, with no warning.** That could hurt a student who loads someone
  else's file. Try the lines `table 65000 65000`, `step 0`, `blocks 1` and `free 0`, with `--to 0`.
  Held to 8 GB, the command stopped with 102 and a stack trace. An empty table of 20000 by 20000 took
  5 s for 20 steps each way. You've settled that huge tables are accepted. Does that go for loaded
  ones too, given that no text may crash the command?
- **A table that was saved with a cue ball can't get another.** `--cue` exits with 2 and says why, even
  on a round trip. The ticket doesn't list that refusal, and the student is back to editing the
  snapshot by hand. This is the open question in NOTES.md.

## 2027-01-06, of 1c0a78f
**No bug was found.** The code is the same as above, so this review looked where that one didn't.

### What was tried
- Racks of every size up to 1,000 balls, and five larger, with seeds at both limits. Each fits the
  tightest table and heap, and is refused with one column, row or block fewer.
- 500 colored pictures on terminals, shrunk and not, against the snapshot of the same step. Every
  shade and color of the table and the heap agreed, and so did the count of blocks in use.
- Odd values of `--delay`, terminals of 0 and 65,535 a side, `NO_COLOR`, and stopping and resuming
  `--watch`.
- `--load` with 30 odd file names, /dev/stdin, `<(…)`, a socket, a partly read file, text typed at a
  terminal, and CRLF text that came a byte at a time. Pipes that were nonblocking or stalled for 70 s
  lost nothing, in or out. UTF-16 and lines that end in a lone CR are refused at line 1.
- A file that changes while it's loaded. Replaced by a rename, it loads as the old one, and emptied,
  it's refused. For one that's overwritten in place, see below.
- Hard cases for speed, on the release build: 100,000 balls all on the cushions, all merging at once,
  all splitting at once, or on the tightest table. Each took 3 to 7 s for 1,000 steps each way. A step
  that failed at the last of 2,000,000 splits was taken back exactly, in a run of under 2 s.
- The usual rack, run to steps 10,000,000 and -10,000,000, came back to the same text from both.
- The 65000 by 65000 table, with no memory limit. Balls and a cue ball in its last corner moved just
  as on a small table, in 12 s for 6 steps. Its snapshot loaded and made a round trip.

### For the owner to decide
The two questions above still stand. These two aren't counted as bugs, since most commands that read
a file by lines do the same.
- **A snapshot that's overwritten in place during the load can load as a mix, with no warning.** Save
  `--balls 1000000 --to 0` as `saved`, and make `new` from it by `sed 's/down 1$/down 2/'`. Start
  `--load saved --to 0`, and 50 ms later run `dd if=new of=saved bs=1M conv=notrunc`. In three tries
  of three it exited with 0, and printed the old file's first balls and the new one's last. A mix
  has to be a valid snapshot itself, so no block is shared or lost. A plain `cp` over 100,000 balls
  was refused in all 300 tries, though one got through on the larger file while the loader was
  paused. Should a file that changes during the load always be refused?
- **A wrong file with no line ends is read whole before it's refused.** NOTES.md allows a line of any
  length that fits in memory. A file of 2 GB of zeros took 2 GB to refuse. `--load /dev/zero`, held
  to 8 GB, stopped with 102 and a stack trace. Is that acceptable, given that no text may crash the
  command?
