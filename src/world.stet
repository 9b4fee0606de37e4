// The table and its heap, and the sweep that takes them one step forward or backward.
//
// Every ball lives in a heap block, and a cell of the table only holds that block's address. A step
// backward visits the squares in the opposite order to a step forward, so it meets each split and
// merge with the free list just as that one left it.
import ./ball { Ball, Cell, pack, unpack }
import ./heap { Address, Capacity, Full, Heap, cleared, null }
import ./rules { Flip, Square, left_right, mirrored, top_bottom }

// The limit keeps every cell's number within 32 bits.
pub type Side = Int where 1 <= it <= 65_000

pub type Direction = forward | backward

pub fn Direction.opposite(self) -> Direction {
  if self == :forward { :backward } else { :forward }
}

// How often a step used the allocator.
pub data Traffic { splits: Int = 0, merges: Int = 0 }

// `cells` goes row by row, and has a border of empty cells for the cushions.
pub type World {
  pub readonly width: Side,
  pub readonly height: Side,
  pub readonly heap: Heap,
  pub readonly time: Int,
  cells: List<Address>,
}

pub fn World.new(width: Side, height: Side, capacity: Capacity) -> World {
  cells = List.filled((width + 2) * (height + 2), null)
  World { width, height, heap: Heap.new(capacity), time: 0, cells }
}

inline fn World.stride(self) -> Int { @width + 2 }

fn World.cell_at(self, x: Int, y: Int) -> Cell {
  require 0 <= x < @width, 0 <= y < @height

  Cell((y + 1) * @stride() + x + 1)
}

pub fn World.ball_at(self, x: Int, y: Int) -> Ball? { @ball_in(@cells[@cell_at(x, y)]) }

inline fn World.ball_in(self, address: Address) -> Ball? {
  if address == null { none } else { unpack(@heap.read(address)).1 }
}

// Puts a new ball in an empty cell.
pub fn World.place(edit self, x: Int, y: Int, ball: Ball) fails Full {
  require @ball_at(x, y) is none

  @seat(@cell_at(x, y), @heap.allocate(), ball)
}

inline fn World.seat(edit self, cell: Cell, address: Address, ball: Ball) {
  @heap.write(address, pack(cell, ball))
  @cells[cell] = address
}

// Takes one whole step. If a split finds the heap full, the squares that were already done are run
// the other way, which leaves everything as it was before the call.
pub fn World.step(edit self, direction: Direction) -> Traffic fails Full {
  tested claim if fails { identical(self, old self) }

  offset = (if direction == :forward { @time } else { @time - 1 }) & 1
  var squares = List<(Int, Int)>(), traffic = Traffic {}
  for y in offset..=@height by 2 {
    for x in offset..=@width by 2 { squares.push((x, y)) }
  }

  if direction == :backward { squares.reverse() }
  for done, (x, y) in squares {
    @visit(x, y, direction, edit traffic) catch _ {
      for (column, row) in reverse squares[..done] {
        @visit(column, row, direction.opposite(), edit traffic) catch _ {
          panic("undoing a merge needs only the block that it freed")
        }
      }

      fail Full {}
    }
  }

  @time += if direction == :forward { 1 } else { -1 }
  traffic
}

// Applies the rule to the square whose top left corner is at this column and row of `cells`. It
// changes nothing if it fails.
fn World.visit(edit self, x: Int, y: Int, direction: Direction, edit traffic: Traffic) fails Full {
  first = y * @stride() + x
  cells = [first, first + 1, first + @stride(), first + @stride() + 1]
  held = [@cells[cells[0]], @cells[cells[1]], @cells[cells[2]], @cells[cells[3]]]
  square = Square {
    corners: [@ball_in(held[0]), @ball_in(held[1]), @ball_in(held[2]), @ball_in(held[3])],
    room: @room(x, y),
  }

  // Each block goes where its ball rolls. That leaves at most one corner with a new ball that has
  // no block, or with a block whose ball has become a passenger.
  next = if direction == :forward { square.forward() } else { square.backward() }
  var addresses = mirrored(held, if direction == :forward { square.flip() } else { next.flip() })
  for corner in 0..4 {
    if next.corners[corner] is not none and addresses[corner] == null {
      addresses[corner] = @heap.allocate()
      traffic.splits += 1
    } else if next.corners[corner] is none and addresses[corner] != null {
      @heap.write(addresses[corner], cleared)
      @heap.free(addresses[corner]) catch _ { panic("a cleared block was refused") }
      traffic.merges += 1
    }
  }

  for corner in 0..4 {
    match next.corners[corner] {
      some(ball) => @seat(Cell(cells[corner]), addresses[corner], ball)
      none => @cells[cells[corner]] = null
    }
  }
}

inline fn World.room(self, x: Int, y: Int) -> Flip {
  (if 0 < x < @width { left_right } else { 0 }) | (if 0 < y < @height { top_bottom } else { 0 })
}
