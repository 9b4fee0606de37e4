// The slow path. It unpacks a square's balls and asks the rules, so it can handle any square, and
// it's the only part of a step that uses the allocator.
part of world

type Event = nothing | split | merge

// Applies the rule to one square.
fn World.visit(edit self, cuts: Cuts, index: Int, direction: Direction) -> Event fails Full {
  spec start = (old self).layout(cuts)
  proved require @is_cut_by(cuts), 0 <= index < cuts.count()
  claim succeeds == start.can_visit(index, direction)
  claim if fails { identical(self, old self) }
  claim if succeeds {
    @is_like(old self) and @layout(cuts) == start.visited(index, direction)
  }

  claim never panics

  spec before = self
  proof layout_has_square(self, cuts, index)
  event = @step_square(cuts.site(index), direction)
  proof one_square_changed(before, self, cuts, index)
  event
}

inline fn World.step_square(edit self, site: Site, direction: Direction) -> Event fails Full {
  spec patch = (old self).patch(site)
  spec free = (old self).heap.free_list()
  proved require site.fits(@size)
  claim succeeds == patch.has_room(direction, free)
  claim if fails { identical(self, old self) }
  claim if succeeds {
    @patch(site) == patch.stepped(direction, top(free))
      and @heap.free_list() == patch.free_after(direction, free)
      and @differs_only_in(site, old self)
  }

  claim never panics

  spec before = self
  proof square_is_seated(self, site)
  proof stays_on_table(self, site, direction)
  proof sweep.changes_one_corner(patch, direction)
  proof unfold patch.move(direction)
  proof unfold patch.stepped(direction, top(free))
  (first, stride) = (site.first, @stride())
  cells = [first, first + 1, first + stride, first + stride + 1]
  held = [@cells[cells[0]], @cells[cells[1]], @cells[cells[2]], @cells[cells[3]]]
  square = Square {
    corners: [@ball_in(cells[0]), @ball_in(cells[1]), @ball_in(cells[2]), @ball_in(cells[3])],
    room: site.room,
  }

  (next, rolled) = follow_rule(square, held, direction)
  var blocks = copy rolled
  event = trade_blocks(edit @heap, edit blocks, next.corners)
  write_balls(edit @heap, blocks, first, stride, next.corners)
  write_cells(edit @cells, first, stride, blocks)
  proof reseat(before, @cells, @heap, site, Patch { square: next, blocks })
  event
}

// Returns the next square, and its blocks once each has gone where its ball rolled.
inline fn follow_rule(
  square: Square,
  held: [Address; 4],
  direction: Direction,
) -> (Square, [Address; 4]) {
  claim result.0 == square.stepped(direction)
  claim result.1 == mirrored(held, square.flip_going(direction))
  claim never panics

  next = square.stepped(direction)
  (next, mirrored(held, if direction == :forward { square.flip() } else { next.flip() }))
}

// Allocates a block for a new ball that has none, or frees one whose ball has become a passenger.
inline fn trade_blocks(edit heap: Heap, edit blocks: [Address; 4], balls: [Ball?; 4]) -> Event
    fails Full {
  spec move = sweep.Move { rolled: old blocks, is_filled: Square { corners: balls }.filled() }
  spec free = (old heap).free_list()
  spec spare = move.spare_block()
  proved require move.changes_at_most(1)
  proved require every address in blocks { address == null or heap.is_in_use(address) }
  claim fails == (move.needs_block() and free.is_empty())
  claim heap.capacity() == (old heap).capacity()
  claim if succeeds { blocks == move.blocks(top(free)) }
  claim if succeeds and move.needs_block() {
    heap.free_list() + [top(free)] == free
      and not (old heap).is_in_use(top(free))
      and heap.is_in_use(top(free))
      and heap.differs_only_at(top(free), old heap)
  }

  claim if spare != null {
    heap.free_list() == free + [spare]
      and not heap.is_in_use(spare)
      and heap.differs_only_at(spare, old heap)
  }

  claim if fails or (spare == null and not move.needs_block()) { identical(heap, old heap) }
  claim never panics

  for corner in 0..4 {
    if balls[corner] is not none and blocks[corner] == null {
      blocks[corner] = heap.allocate()
      return :split
    }

    if balls[corner] is none and blocks[corner] != null {
      heap.write(blocks[corner], cleared)
      heap.free(replace(edit blocks[corner], null)) catch _ { panic("a cleared block was refused") }
      return :merge
    }
  }

  :nothing
}

// Writes each of a square's balls into its block.
inline fn write_balls(
  edit heap: Heap,
  blocks: [Address; 4],
  first: Size,
  stride: Size,
  balls: [Ball?; 4],
) {
  spec patch = Patch { square: Square { corners: balls }, blocks }
  proved require first + stride + 1 < 1 << 32, patch.is_whole(), are_distinct(blocks)
  proved require every address in blocks { address == null or heap.is_in_use(address) }
  claim every k in 0..4 {
    blocks[k] == null or holds_ball(heap, patch, k, cell_at_corner(first, stride, k))
  }

  claim differs_only_among(blocks, heap, old heap)
  claim never panics

  for corner in 0..4 {
    if balls[corner] is some(ball) {
      heap.write(blocks[corner], pack(Cell(corner_cell(first, stride, corner)), ball))
    }
  }
}

inline fn write_cells(edit cells: List<Address>, first: Size, stride: Size, blocks: [Address; 4]) {
  proved require 2 <= stride, first + stride + 1 < cells.size
  claim cells.size == (old cells).size
  claim every cell, address in cells {
    is_in_square(cell, first, stride) or address == (old cells)[cell]
  }

  claim every k in 0..4 { cells[cell_at_corner(first, stride, k)] == blocks[k] }
  claim never panics

  cells[first] = blocks[0]
  cells[first + 1] = blocks[1]
  cells[first + stride] = blocks[2]
  cells[first + stride + 1] = blocks[3]
}
