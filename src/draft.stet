// A world that's being described, a ball or a free block at a time, by someone who may be wrong.
part of world

pub type Clash = block(Address) | cell(x: Int, y: Int) | number(Number)

// A draft's memory goes by what has been added, and not by the table's cells, so a wrong
// description of a huge table is refused without making room for it.
pub type Draft {
  pub readonly width: Side,
  pub readonly height: Side,
  pub readonly time: Int,
  pub readonly capacity: Capacity,
  pub readonly seats: List<Seat> = [],
  pub readonly free: List<Address> = [],  // This goes from the top of the stack down.
  named_blocks: BitSet = BitSet(),
  used_cells: Set<Cell> = Set(),
  used_numbers: BitSet = BitSet(),
}

pub fn Draft.new(width: Side, height: Side, time: Int, capacity: Capacity) -> Draft {
  Draft { width, height, time, capacity }
}

pub fn Draft.add_ball(edit self, seat: Seat) fails Clash {
  require seat.block < @capacity, 0 <= seat.x < @width, 0 <= seat.y < @height

  Seat { block, x, y, ball } = seat
  cell = cell_number(x, y, @width)
  if @named_blocks.has(block) { fail Clash.block(block) }
  if @used_cells.has(cell) { fail Clash.cell(x, y) }
  if @used_numbers.has(ball.number) { fail Clash.number(ball.number) }
  if ball.cargo is some(cargo) {
    if @used_numbers.has(cargo.passenger) { fail Clash.number(cargo.passenger) }
    @used_numbers.add(cargo.passenger)
  }

  @used_numbers.add(ball.number)
  @used_cells.add(cell)
  @named_blocks.add(block)
  @seats.push(seat)
}

// Puts a block below those that are already free.
pub fn Draft.add_free(edit self, block: Address) fails Clash {
  require block < @capacity

  if @named_blocks.has(block) { fail Clash.block(block) }
  @named_blocks.add(block)
  @free.push(block)
}

// Returns the first block that has no ball and isn't free either.
pub fn Draft.unnamed_block(self) -> Address? {
  for block in 0..@capacity {
    if not @named_blocks.has(block) { return Address(block) }
  }

  none
}

pub fn Draft.build(self) -> World {
  require @unnamed_block() is none

  var heap = Heap.with_free_list(@capacity, @free), cells = empty_cells(@width, @height)
  for seat in @seats {
    cell = cell_number(seat.x, seat.y, @width)
    heap.write(seat.block, pack(cell, seat.ball))
    cells[cell] = seat.block
  }

  World { width: @width, height: @height, heap, time: @time, cells }
}
