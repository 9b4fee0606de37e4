// The table and its heap, and the sweep that takes them one step forward or backward.
//
// Every ball lives in a heap block, and a cell of the table only holds that block's address. A step
// backward visits the squares in the opposite order to a step forward, so it meets each split and
// merge with the free list just as that one left it.
part glide

import masks

import ./ball {
  Axis, Ball, Cargo, Cell, Motion, ball_of, cell_of, color_of, fuse_length, is_packed, motion_of,
  moved, pack, unpack,
}
import ./cuts { Cuts, Side, Site, corner_cell }
import ./heap { Address, Capacity, Contents, Full, Heap, cleared, null }
import ./rules { Direction, Flip, Square, aged, both_ways, heading, is_due, mirrored }

// How often a step used the allocator.
pub data Traffic { splits: Int = 0, merges: Int = 0 }

// `cells` goes row by row, and has a border of empty cells for the cushions. A strip of
// padding follows, so that `glide` can always read a whole one.
pub type World {
  pub readonly width: Side,
  pub readonly height: Side,
  pub readonly heap: Heap,
  pub readonly time: Int,
  cells: List<Address>,
}

pub fn World.new(width: Side, height: Side, capacity: Capacity) -> World {
  cells = List.filled((width + 2) * (height + 2) + strip_cells, null)
  World { width, height, heap: Heap.new(capacity), time: 0, cells }
}

inline fn World.stride(self) -> Int { @width + 2 }

fn World.cell_at(self, x: Int, y: Int) -> Cell {
  require 0 <= x < @width, 0 <= y < @height

  Cell((y + 1) * @stride() + x + 1)
}

pub fn World.ball_at(self, x: Int, y: Int) -> Ball? { @ball_in(@cell_at(x, y)) }

inline fn World.ball_in(self, cell: Int) -> Ball? {
  if @cells[cell] == null { none } else { unpack(@block_in(cell)).1 }
}

// A block names its ball's cell, so two balls can't share one and both pass this check.
inline fn World.block_in(self, cell: Int) -> Contents {
  contents = @heap.read(@cells[cell])
  if cell_of(contents) != cell { panic("a ball's block belongs to another cell") }
  contents
}

// Puts a new ball in an empty cell.
pub fn World.place(edit self, x: Int, y: Int, ball: Ball) fails Full {
  require @ball_at(x, y) is none

  @seat(@cell_at(x, y), @heap.allocate(), ball)
}

inline fn World.seat(edit self, cell: Cell, address: Address, ball: Ball) {
  @heap.write(address, pack(cell, ball))
  @cells[cell] = address
}

// Takes one whole step. If a split finds the heap full, it leaves everything as it was.
pub fn World.step(edit self, direction: Direction) -> Traffic fails Full {
  tested claim if fails { identical(self, old self) }

  cuts = @next_cuts(direction)
  var eventful = @glide(cuts, direction), traffic = Traffic {}
  if direction == :backward { eventful.reverse() }
  for done, index in eventful {
    @visit(cuts.site(index), direction, edit traffic) catch _ {
      @take_back(cuts, direction, not_reached: Set.of(eventful[done..]))
      fail Full {}
    }
  }

  @time += if direction == :forward { 1 } else { -1 }
  traffic
}

// A step backward has the same cuts as the step forward that it undoes.
fn World.next_cuts(self, direction: Direction) -> Cuts {
  offset = (@time & 1) ^ Int(direction == :backward)
  Cuts { width: @width, height: @height, offset }
}

// Undoes part of a step, by running its squares the other way and in the opposite order.
fn World.take_back(edit self, cuts: Cuts, direction: Direction, not_reached: Set<Int>) {
  var traffic = Traffic {}
  for done in 0..cuts.count() {
    index = if direction == :forward { cuts.count() - 1 - done } else { done }
    if not_reached.has(index) { continue }
    @visit(cuts.site(index), direction.opposite(), edit traffic) catch _ {
      panic("undoing a merge needs only the block that it freed")
    }
  }
}

// Applies the rule to one square. It changes nothing if it fails.
fn World.visit(edit self, site: Site, direction: Direction, edit traffic: Traffic) fails Full {
  first = site.first
  cells = [first, first + 1, first + @stride(), first + @stride() + 1]
  held = [@cells[cells[0]], @cells[cells[1]], @cells[cells[2]], @cells[cells[3]]]
  square = Square {
    corners: [@ball_in(cells[0]), @ball_in(cells[1]), @ball_in(cells[2]), @ball_in(cells[3])],
    room: site.room,
  }

  // Each block goes where its ball rolls. That leaves at most one corner with a new ball that has
  // no block, or with a block whose ball has become a passenger.
  next = square.stepped(direction)
  var addresses = mirrored(held, if direction == :forward { square.flip() } else { next.flip() })
  for corner in 0..4 {
    if next.corners[corner] is not none and addresses[corner] == null {
      addresses[corner] = @heap.allocate()
      traffic.splits += 1
    } else if next.corners[corner] is none and addresses[corner] != null {
      @heap.write(addresses[corner], cleared)
      @heap.free(addresses[corner]) catch _ { panic("a cleared block was refused") }
      traffic.merges += 1
    }
  }

  for corner in 0..4 {
    match next.corners[corner] {
      some(ball) => @seat(Cell(cells[corner]), addresses[corner], ball)
      none => @cells[cells[corner]] = null
    }
  }
}
