import tasks
import ./helpers { Few, NearStep, little_memory, load_text }
import ./one_way
import ./rack { Plan }
import ./snapshot

fn refusal(text: Str) -> Text? {
  _ = load_text(text) catch mistake { return mistake.reason.unquoted() }
  none
}

const sample: List<Text> = [
  "table 6 4",
  "step 1",
  "blocks 6",
  "ball 3 1 2 7 red 9 down 0",
  "ball 5 0 0 1 blue",
  "free 0 4 1-2",
]

test "an edited snapshot loads as the tidy one" {
  edited = "# é\n\n \ttable  6\t4 \nstep 01#\nblocks 6\nball 5 0 0 1 blue # 2 down 0\nball 3 1 2 7 red 9 down 0\nfree 0 4 1 2\n\n# the end"
  expect snapshot.text_of(load_text(edited)) == sample.join("\n") + "\n"
}

test "every value may be at its limit" {
  text = each(
    "table 65000 1\nstep -1000000000\nblocks 1\nball 0 64999 0 16777215 green\nfree\n",
    "table 1 65000\nstep 1000000000\nblocks 1\nball 0 0 64999 0 yellow 16777215 across 14\nfree\n",
    "table 1 1\nstep 0\nblocks 1\nfree 0\n",
  )

  expect snapshot.text_of(load_text(text)) == text
}

test "a wrong line is refused, with the reason" {
  (line, replacement, reason) = each(
    (1, "step 1", "expected a `table` line"),
    (1, "Table 6 4", "expected a `table` line"),
    (1, "table 0 4", "the width must be 1 to 65000"),
    (1, "table +6 4", "the width must be 1 to 65000"),
    (1, "table 6\r4", "the width must be 1 to 65000"),
    (1, "table 6 65001", "the height must be 1 to 65000"),
    (1, "table 6", "the height must be 1 to 65000"),
    (1, "table 10000 10001", "a table may have at most 100000000 cells"),
    (1, "table 1539 65000", "a table may have at most 100000000 cells"),
    (1, "table 6 4 2", "there are too many words"),
    (2, "table 6 4", "expected a `step` line"),
    (2, "step 1,000", "the step must be -1000000000 to 1000000000"),
    (2, "step -1000000001", "the step must be -1000000000 to 1000000000"),
    (2, "step 18446744073709551617", "the step must be -1000000000 to 1000000000"),
    (3, "free", "expected a `blocks` line"),
    (3, "blocks 0", "the number of blocks must be 1 to 16000000"),
    (3, "blocks 16000001", "the number of blocks must be 1 to 16000000"),
    (5, "blocks 6", "expected a `ball` or `free` line"),
    (5, "ball 6 0 0 1 blue", "a block must be 0 to 5"),
    (5, "ball 5 6 0 1 blue", "the column must be 0 to 5"),
    (5, "ball 5 -0 0 1 blue", "the column must be 0 to 5"),
    (5, "ball 5 0 4 1 blue", "the row must be 0 to 3"),
    (5, "ball 5 0 0 16777216 blue", "the ball's number must be 0 to 16777215"),
    (5, "ball 5 0 0 1 pink", "the color must be red, yellow, green or blue"),
    (5, "ball 5 0 0 1 blue 16777216 down 0", "the passenger's number must be 0 to 16777215"),
    (5, "ball 5 0 0 1 blue 1 down 0", "passenger 1 isn't higher than its carrier, 1"),
    (5, "ball 5 0 0 1 blue 0 down 0", "passenger 0 isn't higher than its carrier, 1"),
    (5, "ball 5 0 0 1 blue 2", "the axis must be across or down"),
    (5, "ball 5 0 0 1 blue 2 down 15", "the fuse must be 0 to 14"),
    (5, "ball 5 0 0 1 blue 2 down 0 0", "there are too many words"),
    (5, "ball 3 0 0 1 blue", "block 3 is named twice"),
    (5, "ball 5 1 2 1 blue", "the cell at column 1, row 2 is used twice"),
    (5, "ball 5 0 0 9 blue", "the number 9 is used twice"),
    (5, "ball 5 0 0 1 blue 7 down 0", "the number 7 is used twice"),
    (5, "free 0-2 4", "block 5 has no ball, and isn't free"),
    (6, "free", "block 0 has no ball, and isn't free"),
    (6, "free 0-4", "block 3 is named twice"),
    (6, "free 0-2 4 1", "block 1 is named twice"),
    (6, "free 0-2 4-4", "the run 4-4 doesn't rise"),
    (6, "free 2-0 4", "the run 2-0 doesn't rise"),
    (6, "free 0-2 4-6", "a block must be 0 to 5"),
    (6, "free 0-1-2 4", "a block must be 0 to 5"),
    (6, "free 0 - 2 4", "a block must be 0 to 5"),
    (6, "free 0-2 4-", "a block must be 0 to 5"),
    (7, "free", "expected nothing after `free`"),
  )

  var lines = sample + [""]
  lines[line - 1] = replacement
  expect refusal(lines.join("\n")) == "line {line}: {reason}"
}

test "a snapshot that ends early is refused" {
  expect refusal(sample[..each(0..6)].join("\n")) is some(reason)
    and reason.starts_with("the snapshot ends early: ")
}

test "a wrong snapshot of the largest table is refused without making room for it" {
  (ending, where_wrong) = each(
    ("", "the snapshot ends early: "),
    ("free", "line 5: "),
    ("free 1\nfree", "line 6: "),
    ("ball 1 9999 9999 1 red", "line 5: "),
  )

  text = "table 10000 10000\nstep 0\nblocks 2\nball 0 9999 9999 0 red\n{ending}"
  tasks.isolated(limits: little_memory, () => {
    expect refusal(text) is some(reason) and reason.starts_with(where_wrong)
  })
}

fn state(world: World) -> (TableSize, Int, List<u8>) {
  (world.size, world.time, world.heap.bytes())
}

test "a printed snapshot loads as the same table, and runs back to the start" (
  balls: Few,
  spare: Few,
  seed: Int,
  target: NearStep,
) {
  plan = Plan { balls, blocks: balls + spare - 1, width: 16, height: 9, seed }
  var world = rack.set_up(plan)
  _ = one_way.run_to(edit world, target, (_, _) => {})

  var loaded = load_text(snapshot.text_of(world))
  expect state(loaded) == state(world)
  expect one_way.run_to(edit loaded, 0, (_, _) => {}) is none
  expect state(loaded) == state(rack.set_up(plan))
}
