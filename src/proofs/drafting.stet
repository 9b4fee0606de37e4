// Why a draft builds just the world that it describes. None of this is compiled.
part of world

spec fn Seat.cell(self, width: Side) -> Cell { u32.wrap((@y + 1) * (width + 2) + @x + 1) }

proof fn seat_has_a_cell(seat: Seat, size: TableSize) {
  require 0 <= seat.x < size.width, 0 <= seat.y < size.height

  spec (width, height) = (size.width, size.height)
  spec cell = seat.cell(width)
  claim cell == (seat.y + 1) * (width + 2) + seat.x + 1 and cell < (width + 2) * (height + 2)
  claim cell % (width + 2) == seat.x + 1 and cell / (width + 2) == seat.y + 1
  claim is_on_table(cell, size)
}

// The first `done` balls are in their blocks and cells, and the other cells are empty.
spec fn Draft.is_built_up_to(self, done: Int, cells: [Address], heap: Heap) -> Bool {
  cells.size == (@size.width + 2) * (@size.height + 2) + strip_cells
    and heap.capacity() == @capacity
    and heap.free_list() == @free.reversed()
    and (every block: Address {
      heap.is_in_use(block) == (block < @capacity and not @free.has(block))
    })
    and (every i, seat in @seats {
      if i < done {
        cells.get(seat.cell(@size.width)) == seat.block
          and heap.block(seat.block) == pack(seat.cell(@size.width), seat.ball)
      }
    })
    and every cell, block in cells {
      block == null or any i, seat in @seats { i < done and seat.cell(@size.width) == cell }
    }
}

proof fn describes_one_world(draft: Draft, a: World, b: World) {
  require draft.unnamed_block() is none, draft.describes(a), draft.describes(b)
  claim identical(a, b)

  prove every block: Address { a.heap.block(block) == b.heap.block(block) } by {
    seat_decides_block(a, b, block)
  }

  heap.is_only_its_blocks(a.heap, b.heap)

  // So the heaps are the same, and they decide the cells.
  world_has_no_history(a, b)
}

proof fn seat_decides_block(a: World, b: World, block: Address) {
  require a.size == b.size, a.seat(block) == b.seat(block)
  claim a.heap.block(block) == b.heap.block(block)

  // In both worlds, a block in use holds a packed ball whose cell is on the table.
  unfold is_seated(a.cells, a.heap, a.size)
  unfold is_seated(b.cells, b.heap, b.size)
  if a.heap.block(block) is some(contents) { unpacking_loses_nothing(contents) }
}
