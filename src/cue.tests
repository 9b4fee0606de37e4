import ./helpers { NearStep, load_text }
import ./one_way
import ./rack { Plan }
import ./snapshot

const heading = "table 6 4\nstep -7\nblocks 6\n"

test "the cue ball takes the block on top of the free list" {
  (x, y) = each((0, 0), (5, 0), (0, 3), (5, 3))
  var world = load_text("{heading}ball 3 1 2 7 blue 16777214 down 4\nfree 1-2 5 0 4")
  place(edit world, Spot { x, y })
  expect snapshot.text_of(world)
    == "{heading}ball 1 {x} {y} 16777215 red\nball 3 1 2 7 blue 16777214 down 4\nfree 2 5 0 4\n"
}

test "a cue ball that's refused changes nothing" {
  (balls, x, y, foul) = each(
    ("free 0-5\n", 6, 0, Foul.off_table(TableSize(6, 4))),
    ("free 0-5\n", 0, 4, Foul.off_table(TableSize(6, 4))),
    ("ball 0 1 2 7 blue\nfree 1-5\n", 1, 2, Foul.cell_taken),
    ("ball 0 1 2 16777215 red\nfree 1-5\n", 0, 0, Foul.number_taken),
    ("ball 5 1 2 16777215 blue\nfree 0-4\n", 0, 0, Foul.number_taken),
    ("ball 5 1 2 7 red 16777215 down 3\nfree 0-4\n", 0, 0, Foul.number_taken),
  )

  var world = load_text(heading + balls)
  expect refusal(edit world, Spot { x, y }) == foul
  expect snapshot.text_of(world) == heading + balls
}

fn refusal(edit world: World, spot: Spot) -> Foul? {
  place(edit world, spot) catch foul { return foul }
  none
}

test "the cue ball may take the last free block, but needs one" {
  var roomy = rack.set_up(Plan { balls: 6, blocks: 7, seed: 1 })
  var full = rack.set_up(Plan { balls: 6, blocks: 6, seed: 1 })
  expect refusal(edit roomy, Spot { x: 0, y: 0 }) is none
  expect refusal(edit full, Spot { x: 0, y: 0 }) == Foul.heap_full
}

// These fit the table of 7 by 5 below, which has room for a rack of four rows.
type SmallRack = Int where 1 <= it <= 16
type Column = Int where 0 <= it < 7
type Row = Int where 0 <= it < 5

fn ball_lines(text: Str) -> List<Str> { text.lines().filter(line => line.starts_with("ball ")) }

test "a table gains only the cue ball, and can still be saved and run back" (
  balls: SmallRack,
  seed: u32,
  start: NearStep,
  end: NearStep,
  x: Column,
  y: Row,
) {
  var world = rack.set_up(Plan { balls, blocks: 40, width: 7, height: 5, seed })
  _ = one_way.run_to(edit world, start, (_, _) => {})
  (before, free) = (snapshot.text_of(world), world.heap.next_free(40))
  if world.ball_at(x, y) is not none {
    expect refusal(edit world, Spot { x, y }) == Foul.cell_taken
    return
  }

  place(edit world, Spot { x, y })
  after = snapshot.text_of(world)
  expect ball_lines(after).map(line => "{line}").sorted()
    == (ball_lines(before).map(line => "{line}") + ["ball {free[0]} {x} {y} 16777215 red"]).sorted()
  expect world.heap.next_free(40) == free[1..]

  // Wherever it has got to, and whether or not it has merged, it rules out a second one.
  _ = one_way.run_to(edit world, end, (_, _) => {})
  var loaded = load_text(snapshot.text_of(world))
  expect refusal(edit loaded, Spot { x, y })
    == if loaded.ball_at(x, y) is none { Foul.number_taken } else { Foul.cell_taken }
  _ = one_way.run_to(edit loaded, start, (_, _) => {})
  expect snapshot.text_of(loaded) == after
}
