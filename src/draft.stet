// A world that's being described, a ball or a free block at a time, by someone who may be wrong.
part of world

pub type Clash = block(Address) | cell(x: Int, y: Int) | number(Number)

// A draft's memory goes by what has been added, and not by the table's cells, so a wrong
// description of a huge table is refused without making room for it.
pub type Draft {
  pub readonly size: TableSize,
  pub readonly time: Int,
  pub readonly capacity: Capacity,
  pub readonly seats: List<Seat> = [],
  pub readonly free: List<Address> = [],  // This goes from the top of the stack down.
  named_blocks: BitSet = BitSet(),
  used_cells: Set<Cell> = Set(),
  used_numbers: BitSet = BitSet(),
}
  // No two balls have the same block, cell or number.
  claim every j in 0..@seats.size {
    every i in 0..j { @seats[i].is_apart_from(@seats[j]) }
  }
  // No block is free twice, or is free and has a ball.
  claim every j, block in @free {
    block < @capacity and every i in 0..j { @free[i] != block }
  }
  claim every seat in @seats { seat.fits(@size, @capacity) and not @free.has(seat.block) }
  // The sets keep up with the lists.
  claim every block: Address {
    @named_blocks.has(block) == (@free.has(block) or any seat in @seats { seat.block == block })
  }
  claim every seat in @seats {
    @used_cells.has(seat.cell(@size.width))
      and @used_numbers.has(seat.ball.number)
      and @used_numbers.has(highest_number(seat.ball))
  }

spec fn Seat.fits(self, size: TableSize, capacity: Capacity) -> Bool {
  @block < capacity and 0 <= @x < size.width and 0 <= @y < size.height
}

spec fn Seat.is_apart_from(self, other: Seat) -> Bool {
  (low, high) = (other.ball.number, highest_number(other.ball))
  @block != other.block
    and (@x != other.x or @y != other.y)
    and @ball.number != low
    and @ball.number != high
    and highest_number(@ball) != low
    and highest_number(@ball) != high
}

spec fn highest_number(ball: Ball) -> Number {
  if ball.cargo is some(cargo) { cargo.passenger } else { ball.number }
}

pub fn Draft.new(size: TableSize, time: Int, capacity: Capacity) -> Draft {
  Draft { size, time, capacity }
}

pub fn Draft.add_ball(edit self, seat: Seat) fails Clash {
  require seat.block < @capacity, 0 <= seat.x < @size.width, 0 <= seat.y < @size.height
  claim @free == old @free and @seats == if succeeds { old @seats + [seat] } else { old @seats }
  claim never panics

  Seat { block, x, y, ball } = seat
  cell = cell_number(x, y, @size.width)
  if @named_blocks.has(block) { fail Clash.block(block) }
  if @used_cells.has(cell) { fail Clash.cell(x, y) }
  if @used_numbers.has(ball.number) { fail Clash.number(ball.number) }
  if ball.cargo is some(cargo) {
    if @used_numbers.has(cargo.passenger) { fail Clash.number(cargo.passenger) }
    @used_numbers.add(cargo.passenger)
  }

  @used_numbers.add(ball.number)
  @used_cells.add(cell)
  @named_blocks.add(block)
  @seats.push(seat)
}

// Puts a block below those that are already free.
pub fn Draft.add_free(edit self, block: Address) fails Clash {
  require block < @capacity
  claim @seats == old @seats and @free == if succeeds { old @free + [block] } else { old @free }
  claim never panics

  if @named_blocks.has(block) { fail Clash.block(block) }
  @named_blocks.add(block)
  @free.push(block)
}

// Returns the first block that has no ball and isn't free either.
pub fn Draft.unnamed_block(self) -> Address? {
  claim (result is none) == every block in 0..@capacity { @named_blocks.has(block) }
  claim never panics

  for block in 0..@capacity {
    if not @named_blocks.has(block) { return Address(block) }
  }

  none
}

pub fn Draft.build(self) -> World {
  require @unnamed_block() is none
  claim @describes(result)
  claim never panics

  var heap = Heap.with_free_list(@capacity, @free), cells = empty_cells(@size)
  for done, seat in @seats {
    invariant @is_built_up_to(done, cells, heap)

    proof seat_has_a_cell(seat, @size)
    cell = cell_number(seat.x, seat.y, @size.width)
    heap.write(seat.block, pack(cell, seat.ball))
    cells[cell] = seat.block
  }

  World { size: @size, heap, time: @time, cells }
}

// True if the world has this size, step and free list, and each of these balls in its block.
pub spec fn Draft.describes(self, world: World) -> Bool {
  world.size == @size
    and world.time == @time
    and world.heap.capacity() == @capacity
    and world.heap.free_list() == @free.reversed()
    and every seat in @seats { world.seat(seat.block) == seat }
}

// A draft that names every block leaves nothing out. It builds the world that it describes, to the
// last byte.
pub proof fn draft_is_everything(draft: Draft, world: World) {
  require draft.unnamed_block() is none, draft.describes(world)
  claim identical(draft.build(), world)

  describes_one_world(draft, draft.build(), world)
}
