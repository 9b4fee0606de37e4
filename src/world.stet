// The table and its heap, and the sweep that takes them one step forward or backward.
//
// Every ball lives in a heap block, and a cell of the table only holds that block's address. A step
// backward visits the squares in the opposite order to a step forward, so it meets each split and
// merge with the free list just as that one left it.
part glide, glide_proof, guarantees, seating, step_proof

import masks

import ./ball {
  Axis, Ball, Cargo, Cell, Motion, ball_of, cell_of, color_of, fuse_length, is_packed, motion_of,
  moved, pack, unpack, unpacking_loses_nothing,
}
import ./cuts {
  Cuts, Side, Site, cell_at_corner, corner_cell, every_square_fits, is_in_square, is_on_table,
  site_is_at, squares_are_apart, squares_cover_the_table,
}
import ./heap { Address, Capacity, Contents, Full, Heap, cleared, null }
import ./rules {
  Direction, Flip, Square, aged, both_ways, count_in, count_of, heading, is_due, mirrored,
}
import ./sweep { Layout, Patch, calm_patch_only_rolls, top }

// How often a step used the allocator.
pub data Traffic { splits: Int = 0, merges: Int = 0 }

type Event = nothing | split | merge

// `cells` goes row by row, and has a border of empty cells for the cushions. A strip of
// padding follows, so that `glide` can always read a whole one. It's unique so that nobody can save
// a copy to go back to.
pub unique type World {
  pub readonly width: Side,
  pub readonly height: Side,
  pub readonly heap: Heap,
  pub readonly time: Int,
  cells: List<Address>,
}
  claim @cells.size == (@width + 2) * (@height + 2) + strip_cells
  claim is_seated(@cells, @heap, @width, @height)

pub fn World.new(width: Side, height: Side, capacity: Capacity) -> World {
  cells = List.filled((width + 2) * (height + 2) + strip_cells, null)
  World { width, height, heap: Heap.new(capacity), time: 0, cells }
}

inline fn World.stride(self) -> Int { @width + 2 }

fn World.cell_at(self, x: Int, y: Int) -> Cell {
  require 0 <= x < @width, 0 <= y < @height

  Cell((y + 1) * @stride() + x + 1)
}

pub fn World.ball_at(self, x: Int, y: Int) -> Ball? {
  require 0 <= x < @width, 0 <= y < @height
  claim never panics

  @ball_in(@cell_at(x, y))
}

inline fn World.ball_in(self, cell: Int) -> Ball? {
  require 0 <= cell < @cells.size
  claim result == occupant(@cells, @heap, cell)
  claim never panics

  if @cells[cell] == null { none } else { unpack(@block_in(cell)).1 }
}

inline fn World.block_in(self, cell: Int) -> Contents { checked_block(@heap, @cells[cell], cell) }

// A block names its ball's cell, so two balls can't share one and both pass this check.
inline fn checked_block(heap: Heap, address: Address, cell: Int) -> Contents {
  contents = heap.read(address)
  if cell_of(contents) != cell { panic("a ball's block belongs to another cell") }
  contents
}

// Puts a new ball in an empty cell.
pub fn World.place(edit self, x: Int, y: Int, ball: Ball) fails Full {
  require @ball_at(x, y) is none
  claim fails == (old self).heap.free_list().is_empty()
  claim if fails { identical(self, old self) } else { @ball_at(x, y) == ball }

  cell = @cell_at(x, y)
  address = @heap.allocate()
  @heap.write(address, pack(cell, ball))
  @cells[cell] = address
}

// Takes one whole step. If a split finds the heap full, it leaves everything as it was.
pub fn World.step(edit self, direction: Direction) -> Traffic fails Full uses nothing {
  require @time != if direction == :forward { Int.max_value() } else { Int.min_value() }
  claim succeeds == (old self).can_step(direction)
  claim if succeeds { @follows(old self, direction) }
  claim if fails { identical(self, old self) }
  claim never panics

  cuts = @next_cuts(direction)
  spec (before, start) = (self, @layout(cuts))
  proof layout_is_whole(self, cuts)
  var eventful = @glide(cuts, direction), traffic = Traffic {}
  spec listed = eventful
  if direction == :backward { eventful.reverse() }
  proof glide_comes_first(@layout(cuts), start, direction, listed, eventful)

  for done, index in eventful {
    invariant @is_like(before) and 0 <= traffic.splits <= done and 0 <= traffic.merges <= done
    invariant is_partway(@layout(cuts), start, direction, eventful[done..], cuts.count())

    spec now = @layout(cuts)
    proof square_is_next(now, start, direction, eventful[done..])
    event = @visit(cuts, index, direction) catch _ {
      @take_back(cuts, direction, not_reached: eventful[done..], proof_only(start))
      proof layout_is_everything(self, before, cuts)
      fail Full {}
    }

    proof square_is_visited(now, start, direction, eventful[done..])
    traffic.splits += Int(event == :split)
    traffic.merges += Int(event == :merge)
  }

  proof sweep_is_done(@layout(cuts), start, direction)
  spec swept = self
  @time += if direction == :forward { 1 } else { -1 }
  proof layout_ignores_time(swept, self, cuts)
  traffic
}

// True unless the plain sweep would find the heap full.
pub spec fn World.can_step(self, direction: Direction) -> Bool {
  opaque
  @layout(@next_cuts(direction)).can_sweep(direction)
}

// True if this is the world that the plain sweep makes of `before`.
pub spec fn World.follows(self, before: World, direction: Direction) -> Bool {
  opaque
  cuts = before.next_cuts(direction)
  @is_cut_by(cuts)
    and @heap.capacity() == before.heap.capacity()
    and @time == before.time + (if direction == :forward { 1 } else { -1 })
    and before.can_step(direction)
    and @layout(cuts) == before.layout(cuts).swept(direction)
}

// A step backward has the same cuts as the step forward that it undoes.
fn World.next_cuts(self, direction: Direction) -> Cuts {
  offset = (@time & 1) ^ Int(direction == :backward)
  Cuts { width: @width, height: @height, offset }
}

// Undoes part of a step, by running its squares the other way and in the opposite order.
fn World.take_back(
  edit self,
  cuts: Cuts,
  direction: Direction,
  not_reached: [Int],
  start: ProofOnly<Layout>,
) {
  proved require @is_cut_by(cuts),
    not_reached.size <= cuts.count(),
    start.patches.size == cuts.count()
  proved require is_partway(@layout(cuts), start, direction, not_reached, cuts.count())
  claim @is_like(old self) and @layout(cuts) == start
  claim never panics

  skipped = Set.of(not_reached)
  for turn in reverse 0..cuts.count() {
    invariant @is_like(old self) and is_partway(@layout(cuts), start, direction, not_reached, turn)

    proof square_steps_back(@layout(cuts), start, direction, not_reached, turn + 1)
    index = if direction == :forward { turn } else { cuts.count() - 1 - turn }
    if skipped.has(index) { continue }
    _ = @visit(cuts, index, direction.opposite()) catch _ {
      panic("undoing a merge needs only the block that it freed")
    }
  }

  proof sweep_is_taken_back(@layout(cuts), start, direction, not_reached)
}

// Applies the rule to one square.
fn World.visit(edit self, cuts: Cuts, index: Int, direction: Direction) -> Event fails Full {
  spec start = (old self).layout(cuts)
  proved require @is_cut_by(cuts), 0 <= index < cuts.count()
  claim succeeds == start.can_visit(index, direction)
  claim if fails { identical(self, old self) }
  claim if succeeds {
    @is_like(old self) and @layout(cuts) == start.visited(index, direction)
  }

  claim never panics

  spec before = self
  proof layout_has_square(self, cuts, index)
  event = @step_square(cuts.site(index), direction)
  proof one_square_changed(before, self, cuts, index)
  event
}

inline fn World.step_square(edit self, site: Site, direction: Direction) -> Event fails Full {
  spec patch = (old self).patch(site)
  spec free = (old self).heap.free_list()
  proved require site.fits(@width, @height)
  claim succeeds == patch.has_room(direction, free)
  claim if fails { identical(self, old self) }
  claim if succeeds {
    @patch(site) == patch.stepped(direction, top(free))
      and @heap.free_list() == patch.free_after(direction, free)
      and @differs_only_in(site, old self)
  }

  claim never panics

  spec before = self
  proof square_is_seated(self, site)
  proof stays_on_table(self, site, direction)
  proof sweep.changes_one_corner(patch, direction)
  proof unfold patch.move(direction)
  proof unfold patch.stepped(direction, top(free))
  (first, stride) = (site.first, @stride())
  cells = [first, first + 1, first + stride, first + stride + 1]
  held = [@cells[cells[0]], @cells[cells[1]], @cells[cells[2]], @cells[cells[3]]]
  square = Square {
    corners: [@ball_in(cells[0]), @ball_in(cells[1]), @ball_in(cells[2]), @ball_in(cells[3])],
    room: site.room,
  }

  (next, rolled) = follow_rule(square, held, direction)
  var blocks = copy rolled
  event = trade_blocks(edit @heap, edit blocks, next.corners)
  write_balls(edit @heap, blocks, first, stride, next.corners)
  write_cells(edit @cells, first, stride, blocks)
  proof reseat(before, @cells, @heap, site, Patch { square: next, blocks })
  event
}

// Returns the next square, and its blocks once each has gone where its ball rolled.
inline fn follow_rule(
  square: Square,
  held: [Address; 4],
  direction: Direction,
) -> (Square, [Address; 4]) {
  claim result.0 == square.stepped(direction)
  claim result.1 == mirrored(held, square.flip_going(direction))
  claim never panics

  next = square.stepped(direction)
  (next, mirrored(held, if direction == :forward { square.flip() } else { next.flip() }))
}

// Allocates a block for a new ball that has none, or frees one whose ball has become a passenger.
inline fn trade_blocks(edit heap: Heap, edit blocks: [Address; 4], balls: [Ball?; 4]) -> Event
    fails Full {
  spec move = sweep.Move { rolled: old blocks, is_filled: Square { corners: balls }.filled() }
  spec free = (old heap).free_list()
  spec spare = move.spare_block()
  proved require move.changes_at_most(1)
  proved require every address in blocks { address == null or heap.is_in_use(address) }
  claim fails == (move.needs_block() and free.is_empty())
  claim heap.capacity() == (old heap).capacity()
  claim if succeeds { blocks == move.blocks(top(free)) }
  claim if succeeds and move.needs_block() {
    heap.free_list() + [top(free)] == free
      and not (old heap).is_in_use(top(free))
      and heap.is_in_use(top(free))
      and heap.differs_only_at(top(free), old heap)
  }

  claim if spare != null {
    heap.free_list() == free + [spare]
      and not heap.is_in_use(spare)
      and heap.differs_only_at(spare, old heap)
  }

  claim if fails or (spare == null and not move.needs_block()) { identical(heap, old heap) }
  claim never panics

  for corner in 0..4 {
    if balls[corner] is not none and blocks[corner] == null {
      blocks[corner] = heap.allocate()
      return :split
    }

    if balls[corner] is none and blocks[corner] != null {
      heap.write(blocks[corner], cleared)
      heap.free(replace(edit blocks[corner], null)) catch _ { panic("a cleared block was refused") }
      return :merge
    }
  }

  :nothing
}

// Writes each of a square's balls into its block.
inline fn write_balls(
  edit heap: Heap,
  blocks: [Address; 4],
  first: Size,
  stride: Size,
  balls: [Ball?; 4],
) {
  spec patch = Patch { square: Square { corners: balls }, blocks }
  proved require first + stride + 1 < 1 << 32, patch.is_whole(), are_distinct(blocks)
  proved require every address in blocks { address == null or heap.is_in_use(address) }
  claim every k in 0..4 {
    blocks[k] == null or holds_ball(heap, patch, k, cell_at_corner(first, stride, k))
  }

  claim differs_only_among(blocks, heap, old heap)
  claim never panics

  for corner in 0..4 {
    invariant differs_only_among(blocks, heap, old heap)
    invariant every k in 0..corner {
      blocks[k] == null or holds_ball(heap, patch, k, cell_at_corner(first, stride, k))
    }

    if balls[corner] is some(ball) {
      heap.write(blocks[corner], pack(Cell(corner_cell(first, stride, corner)), ball))
    }
  }
}

inline fn write_cells(edit cells: List<Address>, first: Size, stride: Size, blocks: [Address; 4]) {
  proved require 2 <= stride, first + stride + 1 < cells.size
  claim cells.size == (old cells).size
  claim every cell, address in cells {
    is_in_square(cell, first, stride) or address == (old cells)[cell]
  }

  claim every k in 0..4 { cells[cell_at_corner(first, stride, k)] == blocks[k] }
  claim never panics

  cells[first] = blocks[0]
  cells[first + 1] = blocks[1]
  cells[first + stride] = blocks[2]
  cells[first + stride + 1] = blocks[3]
}
