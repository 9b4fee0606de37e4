// What's proved of every world that there can be.
part of world

// The block of the ball at this spot, or null.
pub spec fn World.block_at(self, x: Int, y: Int) -> Address {
  if 0 <= x < @size.width and 0 <= y < @size.height { @cells[@cell_at(x, y)] } else { null }
}

// Every ball has a block that the allocator knows to be in use, and no other ball has that block.
pub proof fn no_block_is_shared(world: World, x: Int, y: Int, other_x: Int, other_y: Int) {
  require 0 <= x < world.size.width, 0 <= y < world.size.height, world.ball_at(x, y) is not none
  claim world.heap.is_in_use(world.block_at(x, y))
  claim world.block_at(other_x, other_y) != world.block_at(x, y) or (other_x == x and other_y == y)
}

// Every block that's in use belongs to a ball on the table.
pub proof fn no_block_is_lost(world: World, address: Address) {
  require world.heap.is_in_use(address)

  spec cell = cell_of(world.heap.read(address))
  spec (x, y) = (cell % world.stride() - 1, cell / world.stride() - 1)
  claim world.block_at(x, y) == address and world.ball_at(x, y) is not none
}

// True if a ball or a passenger has this number.
pub spec fn World.uses_number(self, number: Number) -> Bool {
  any block: Address {
    @seat(block) is some(seat)
      and (seat.ball.number == number or seat.ball.cargo?.passenger == number)
  }
}

// True if no two balls have one number, passengers included. A snapshot only loads if so.
pub spec fn World.has_distinct_numbers(self) -> Bool {
  every a: Address {
    every b: Address {
      if a != b and @seat(a) is some(one) and @seat(b) is some(other) { one.is_apart_from(other) }
    }
  }
}

// True if this world is `before` with one more ball, in the block that was on top of the free list.
// Every other ball has the same cell and block, and the rest of the free list has the same order.
pub spec fn World.only_adds(self, ball: Ball, x: Int, y: Int, before: World) -> Bool {
  block = @block_at(x, y)
  @is_like(before)
    and before.heap.free_list() == @heap.free_list() + [block]
    and before.seat(block) is none
    and @seat(block) == Seat { block, x, y, ball }
    and every other: Address { other == block or @seat(other) == before.seat(other) }
}

// True if this single ball is on the table, alone or as part of a merged one.
pub spec fn World.has(self, single: Ball) -> Bool {
  any cell in 0..@cells.size { count_in(single, occupant(@cells, @heap, cell)) > 0 }
}

// A step never loses a ball, makes one up or changes its color.
pub proof fn no_ball_is_lost(before: World, after: World, direction: Direction, single: Ball) {
  require after.follows(before, direction)
  claim after.has(single) == before.has(single)

  cuts = before.next_cuts(direction)
  unfold after.follows(before, direction)
  prove every index in 0..cuts.count() {
    count_of(single, after.layout(cuts).patches[index].square)
      == count_of(single, before.layout(cuts).patches[index].square)
  } by {
    patch = before.layout(cuts).patches[index]
    prove after.layout(cuts).patches[index].square == patch.square.stepped(direction)
    rules.keeps_every_ball(patch.square, direction, single)
  }

  // Each square keeps its balls, and in both worlds the squares have all that there are.
  squares_have_every_ball(before, cuts, single)

  // So the tables have the same ones.
  squares_have_every_ball(after, cuts, single)
}

proof fn squares_have_every_ball(world: World, cuts: Cuts, single: Ball) {
  require world.is_cut_by(cuts)

  spec patches = world.layout(cuts).patches
  claim world.has(single) == any patch in patches { count_of(single, patch.square) > 0 }

  prove every index, patch in patches {
    count_of(single, patch.square) == 0 or world.has(single)
  } by {
    layout_has_square(world, cuts, index)
  }

  prove every cell in 0..world.cells.size {
    if count_in(single, occupant(world.cells, world.heap, cell)) > 0 {
      patches.get(cuts.square_of(cell)) is some(patch) and count_of(single, patch.square) > 0
    }
  } by {
    squares_cover_the_table(cuts, cell)
    layout_has_square(world, cuts, cuts.square_of(cell))
  }
}

// After a step, the opposite step can't find the heap full, and it restores everything: each cell,
// each block and the free list.
pub proof fn step_is_undone(before: World, after: World, direction: Direction) {
  require after.follows(before, direction)

  spec back = direction.opposite()
  claim after.can_step(back)
  claim every again: World {
    if again.follows(after, back) { identical(again, before) }
  }

  cuts = before.next_cuts(direction)
  prove after.next_cuts(back) == cuts
  layout_is_whole(before, cuts)
  sweep.sweep_is_undone(before.layout(cuts), direction)
  prove every again: World {
    if again.follows(after, back) { identical(again, before) }
  } by {
    layout_is_everything(before, again, cuts)
  }
}

// The same law, for the calls themselves. Nothing calls this.
pub fn opposite_step_undoes_step(edit world: World, direction: Direction) {
  require Int.min_value() < world.time < Int.max_value()
  claim identical(world, old world)
  claim never panics

  spec before = world
  _ = world.step(direction) catch _ { return }
  proof step_is_undone(before, world, direction)
  _ = world.step(direction.opposite()) catch _ { panic("the way back was full") }
}

// A world has nowhere to keep a history. Given the table's size and the number of the step, the
// heap's bytes decide all of it, however it got there.
pub proof fn world_has_no_history(a: World, b: World) {
  require a.size == b.size, a.time == b.time
  require a.heap.bytes() == b.heap.bytes()
  claim identical(a, b)

  heap.bytes_are_everything(a.heap, b.heap)
}
