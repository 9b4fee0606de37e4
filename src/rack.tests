fn outline(world: World) -> List<Text> {
  List.filled_by(world.size.height, y => {
    List
      .filled_by(world.size.width, x => if world.ball_at(x, y) is none { "." } else { "o" })
      .join("")
  })
}

test "the rack is a triangle, and a short last row is centered" {
  expect outline(set_up(Plan { balls: 9, width: 5, height: 3, seed: 1 }))
    == ["..o..", ".ooo.", "ooooo"]
  expect outline(set_up(Plan { balls: 7, width: 7, height: 5, seed: 1 }))
    == [".......", "...o...", "..ooo..", "..ooo..", "......."]
}

test "every ball is racked, with numbers of its own" {
  balls = each(1, 2, 4, 5, 100, 101, 999)
  world = set_up(Plan { balls, seed: 1 })
  var racked = 0, numbers = Set<u32>()
  for y in 0..world.size.height {
    for x in 0..world.size.width {
      ball = world.ball_at(x, y) else continue
      racked += 1
      expect numbers.add(ball.number)
      if ball.cargo is some(cargo) { expect numbers.add(cargo.passenger) }
    }
  }

  expect racked == balls and numbers.size <= world.heap.capacity()
}

test "the seed decides the rack" {
  bytes = set_up(Plan { balls: 50, seed: 7 }).heap.bytes()
  expect set_up(Plan { balls: 50, seed: 7 }).heap.bytes() == bytes
  expect set_up(Plan { balls: 50, seed: 8 }).heap.bytes() != bytes
}

test "only the default heap gets a block for a cue ball" {
  expect set_up(Plan { balls: 9, seed: 1 }).heap.capacity() == 18
  expect set_up(Plan { balls: 9, expects_cue_ball: true, seed: 1 }).heap.capacity() == 19
  expect set_up(Plan { balls: 9, blocks: 18, expects_cue_ball: true, seed: 1 }).heap.capacity()
    == 18
}

test "a rack that doesn't fit is refused" {
  expect set_up(Plan { balls: 9, blocks: 8, seed: 1 }) fails :heap_too_small(9)
  expect set_up(Plan { balls: 9, width: 4, seed: 1 }) fails :table_too_small(5, 3)
  expect set_up(Plan { balls: 9, height: 2, seed: 1 }) fails :table_too_small(5, 3)
}
