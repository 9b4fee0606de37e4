// A table as text, which people can read and edit:
//
//   table 6 4
//   step 1
//   blocks 5
//   ball 3 1 2 7 red 9 down 0
//   free 0 4 1-2
import ./heap { Address }
import ./world { Seat, World }

// Free blocks that rise by one.
data Run { first: Address, last: Address }

pub fn text_of(world: World) -> Text {
  capacity = world.heap.capacity()
  var text = "table {world.size.width} {world.size.height}\nstep {world.time}\nblocks {capacity}\n"
  for block in 0..capacity {
    if world.seat(Address(block)) is some(seat) { add_ball_line(edit text, seat) }
  }

  text.add("free")
  for run in longest_runs(world.heap.next_free(capacity)) {
    text.add(" {run.first}")
    if run.last != run.first { text.add("-{run.last}") }
  }

  text + "\n"
}

fn add_ball_line(edit text: Text, seat: Seat) {
  Seat { block, x, y, ball } = seat
  text.add("ball {block} {x} {y} {ball.number} {ball.color.name}")
  if ball.cargo is some(cargo) {
    text.add(" {cargo.passenger} {cargo.axis.name} {cargo.fuse}")
  }

  text.add("\n")
}

fn longest_runs(blocks: [Address]) -> List<Run> {
  var runs = List<Run>()
  for block in blocks {
    if edit runs.last() is some(run) and Int(run.last) + 1 == block {
      run.last = block
    } else {
      runs.push(Run { first: block, last: block })
    }
  }

  runs
}
