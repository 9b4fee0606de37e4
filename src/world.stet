// The table and its heap, and the sweep that takes them one step forward or backward.
//
// Every ball lives in a heap block, and a cell of the table only holds that block's address. A step
// backward visits the squares in the opposite order to a step forward, so it meets each split and
// merge with the free list just as that one left it.
part draft
part glide
part guarantees
part visit
part proofs/drafting
part proofs/gliding
part proofs/seating
part proofs/stepping

import bitset { BitSet }
import masks

import ./ball {
  Axis, Ball, Cargo, Cell, Motion, Number, ball_of, cell_of, color_of, fuse_length, is_packed,
  motion_of, moved, pack, unpack, unpacking_loses_nothing,
}
import ./cuts {
  Cuts, Site, cell_at_corner, corner_cell, every_square_fits, is_in_square, is_on_table, site_is_at,
  squares_are_apart, squares_cover_the_table,
}
import ./heap { Address, Capacity, Contents, Full, Heap, cleared, null }
import ./limits { Side }
import ./rules {
  Direction, Flip, Square, aged, both_ways, count_in, count_of, heading, is_due, mirrored,
}
import ./sweep { Layout, Patch, calm_patch_only_rolls, top }
import ./table_size { TableSize }

// How often a step used the allocator.
pub data Traffic { splits: Int = 0, merges: Int = 0 }

// A ball, with its block, its column and its row.
pub data Seat { block: Address, x: Int, y: Int, ball: Ball }

// `cells` goes row by row, and has a border of empty cells for the cushions. A strip of
// padding follows, so that `glide` can always read a whole one. It's unique so that nobody can save
// a copy to go back to.
pub unique type World {
  pub readonly size: TableSize,
  pub readonly heap: Heap,
  pub readonly time: Int,
  cells: List<Address>,
}
  claim @cells.size == (@size.width + 2) * (@size.height + 2) + strip_cells
  // Balls and the blocks in use are paired off. guarantees.stet says what follows from that.
  claim is_seated(@cells, @heap, @size)

pub fn World.new(size: TableSize, capacity: Capacity) -> World {
  World { size, heap: Heap.new(capacity), time: 0, cells: empty_cells(size) }
}

fn empty_cells(size: TableSize) -> List<Address> {
  // Every table's cells are made here, so no snapshot or option can get room for more than this.
  // The number isn't written as max_cells, so that a slip in that constant can't loosen the rule.
  proved require size.width * size.height <= 100_000_000

  List.filled((size.width + 2) * (size.height + 2) + strip_cells, null)
}

inline fn World.stride(self) -> Int { @size.width + 2 }

fn World.cell_at(self, x: Int, y: Int) -> Cell {
  require 0 <= x < @size.width, 0 <= y < @size.height

  cell_number(x, y, @size.width)
}

inline fn cell_number(x: Int, y: Int, width: Side) -> Cell { Cell((y + 1) * (width + 2) + x + 1) }

pub fn World.ball_at(self, x: Int, y: Int) -> Ball? {
  require 0 <= x < @size.width, 0 <= y < @size.height
  claim never panics

  @ball_in(@cell_at(x, y))
}

// The ball that lives in a block, or none if the block is free.
pub fn World.seat(self, block: Address) -> Seat? {
  if not @heap.is_in_use(block) { return none }

  (cell, ball) = unpack(@heap.read(block))
  Seat { block, x: cell % @stride() - 1, y: cell / @stride() - 1, ball }
}

// True if a ball has this number, even as a passenger. It searches the whole heap.
pub fn World.has_number(self, number: Number) -> Bool {
  claim result == @uses_number(number)
  claim never panics

  for block in 0..@heap.capacity() {
    seat = @seat(Address(block)) else continue
    if seat.ball.has_number(number) { return true }
  }

  false
}

inline fn World.ball_in(self, cell: Int) -> Ball? {
  require 0 <= cell < @cells.size
  claim result == occupant(@cells, @heap, cell)
  claim never panics

  if @cells[cell] == null { none } else { unpack(@block_in(cell)).1 }
}

inline fn World.block_in(self, cell: Int) -> Contents { checked_block(@heap, @cells[cell], cell) }

// A block names its ball's cell, so two balls can't share one and both pass this check. It's proved
// to pass, and is kept because it costs almost nothing.
inline fn checked_block(heap: Heap, address: Address, cell: Int) -> Contents {
  contents = heap.read(address)
  if cell_of(contents) != cell { panic("a ball's block belongs to another cell") }
  contents
}

// Puts a new ball in an empty cell.
pub fn World.place(edit self, x: Int, y: Int, ball: Ball) fails Full {
  require @ball_at(x, y) is none
  claim fails == (old self).heap.free_list().is_empty()
  claim if fails { identical(self, old self) } else { @ball_at(x, y) == ball }
  claim if succeeds { @only_adds(ball, x, y, old self) }
  claim never panics

  cell = @cell_at(x, y)
  address = @heap.allocate()
  @heap.write(address, pack(cell, ball))
  @cells[cell] = address
}

// Takes one whole step. If a split finds the heap full, it leaves everything as it was.
pub fn World.step(edit self, direction: Direction) -> Traffic fails Full uses nothing {
  require @time != if direction == :forward { Int.max_value() } else { Int.min_value() }
  claim succeeds == (old self).can_step(direction)
  claim if succeeds { @follows(old self, direction) }
  claim if fails { identical(self, old self) }
  claim never panics
  claim terminates

  cuts = @next_cuts(direction)
  spec (before, start) = (self, @layout(cuts))
  proof layout_is_whole(self, cuts)
  var eventful = @glide(cuts, direction), traffic = Traffic {}
  spec listed = eventful
  if direction == :backward { eventful.reverse() }
  proof glide_comes_first(@layout(cuts), start, direction, listed, eventful)

  for done, index in eventful {
    // Only the eventful squares that are left haven't stepped, and they still find the free list as
    // the plain sweep would.
    invariant is_partway(@layout(cuts), start, direction, eventful[done..], cuts.count())

    spec now = @layout(cuts)
    proof square_is_next(now, start, direction, eventful[done..])
    event = @visit(cuts, index, direction) catch _ {
      @take_back(cuts, direction, not_reached: eventful[done..], proof_only(start))
      proof layout_is_everything(self, before, cuts)
      fail Full {}
    }

    proof square_is_visited(now, start, direction, eventful[done..])
    traffic.splits += Int(event == :split)
    traffic.merges += Int(event == :merge)
  }

  proof sweep_is_done(@layout(cuts), start, direction)
  @time += direction.sign()
  traffic
}

// True unless the plain sweep would find the heap full.
pub spec fn World.can_step(self, direction: Direction) -> Bool {
  opaque
  @layout(@next_cuts(direction)).can_sweep(direction)
}

// True if this is the world that the plain sweep makes of `before`.
pub spec fn World.follows(self, before: World, direction: Direction) -> Bool {
  opaque
  cuts = before.next_cuts(direction)
  @is_cut_by(cuts)
    and @heap.capacity() == before.heap.capacity()
    and @time == before.time + (if direction == :forward { 1 } else { -1 })
    and before.can_step(direction)
    and @layout(cuts) == before.layout(cuts).swept(direction)
}

// A step backward has the same cuts as the step forward that it undoes.
fn World.next_cuts(self, direction: Direction) -> Cuts {
  offset = (@time & 1) ^ Int(direction == :backward)
  Cuts { size: @size, offset }
}

// Undoes part of a step, by running its squares the other way and in the opposite order.
fn World.take_back(
  edit self,
  cuts: Cuts,
  direction: Direction,
  not_reached: [Int],
  start: ProofOnly<Layout>,
) {
  proved require @is_cut_by(cuts),
    not_reached.size <= cuts.count(),
    start.patches.size == cuts.count()
  proved require is_partway(@layout(cuts), start, direction, not_reached, cuts.count())
  claim @is_like(old self) and @layout(cuts) == start
  claim never panics

  skipped = Set.of(not_reached)
  for turn in reverse 0..cuts.count() {
    invariant @is_like(old self) and is_partway(@layout(cuts), start, direction, not_reached, turn)

    proof square_steps_back(@layout(cuts), start, direction, not_reached, turn + 1)
    index = if direction == :forward { turn } else { cuts.count() - 1 - turn }
    if skipped.has(index) { continue }
    _ = @visit(cuts, index, direction.opposite()) catch _ {
      panic("undoing a merge needs only the block that it freed")
    }
  }

  proof sweep_is_taken_back(@layout(cuts), start, direction, not_reached)
}
