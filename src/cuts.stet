// How a step cuts the table into squares of 2 by 2 cells.
//
// Cells are numbered row by row, and include a border for the cushions. Squares are numbered in
// reading order.
import ./rules { Flip, both_ways, left_right, top_bottom }
import ./table_size { TableSize }

// The column and row where the first square begins.
pub type Offset = Int where 0 <= it <= 1

pub data Cuts { size: TableSize, offset: Offset }

pub inline fn Cuts.stride(self) -> Int { @size.width + 2 }
pub inline fn Cuts.columns(self) -> Int { (@size.width - @offset) / 2 + 1 }
pub inline fn Cuts.rows(self) -> Int { (@size.height - @offset) / 2 + 1 }

pub inline fn Cuts.count(self) -> Size {
  claim 0 < result <= 1 << 30

  @columns() * @rows()
}

// Where a square is: its top left cell, and the flips that the cushions allow.
pub data Site { first: Size, room: Flip }

pub fn Cuts.site(self, index: Int) -> Site {
  require 0 <= index < @count()
  claim never panics

  x = @offset + 2 * (index % @columns())
  y = @offset + 2 * (index / @columns())
  across = if 0 < x < @size.width { left_right } else { 0 }
  down = if 0 < y < @size.height { top_bottom } else { 0 }
  Site { first: y * @stride() + x, room: across | down }
}

pub inline fn corner_cell(first: Int, stride: Int, corner: Int) -> Int {
  claim if 0 <= corner < 4 { result == cell_at_corner(first, stride, corner) }

  first + (corner & 1) + (corner >> 1) * stride
}

pub spec fn cell_at_corner(first: Int, stride: Int, k: Int) -> Int {
  match k {
    0 => first
    1 => first + 1
    2 => first + stride
    else => first + stride + 1
  }
}

pub spec fn is_in_square(cell: Int, first: Int, stride: Int) -> Bool {
  cell == first or cell == first + 1 or cell == first + stride or cell == first + stride + 1
}

// True of the cells inside the cushions.
pub spec fn is_on_table(cell: Int, size: TableSize) -> Bool {
  opaque
  1 <= cell % (size.width + 2) <= size.width and 1 <= cell / (size.width + 2) <= size.height
}

// A square is within the border, and no flip that it allows can take a ball off the table.
pub spec fn Site.fits(self, size: TableSize) -> Bool {
  below = @first + size.width + 2
  (a, b) = (is_on_table(@first, size), is_on_table(@first + 1, size))
  (c, d) = (is_on_table(below, size), is_on_table(below + 1, size))
  below + 1 < (size.width + 2) * (size.height + 2)
    and (@room != left_right or (a == b and c == d))
    and (@room != top_bottom or (a == c and b == d))
    and (@room != both_ways or (a and b and c and d))
}

pub proof fn every_square_fits(cuts: Cuts, index: Int) {
  require 0 <= index < cuts.count()
  claim cuts.site(index).fits(cuts.size)

  (x, y) = cuts.corner(index)
  has_position(cuts, x, y + 1)
}

pub spec fn Site.is_apart_from(self, other: Site, stride: Int) -> Bool {
  every k in 0..4 {
    not is_in_square(cell_at_corner(@first, stride, k), other.first, stride)
  }
}

pub proof fn squares_are_apart(cuts: Cuts, one: Int, other: Int) {
  require 0 <= one < cuts.count(), 0 <= other < cuts.count(), one != other
  claim cuts.site(other).is_apart_from(cuts.site(one), cuts.stride())
}

pub proof fn squares_cover_the_table(cuts: Cuts, cell: Int) {
  require is_on_table(cell, cuts.size)
  claim 0 <= cuts.square_of(cell) < cuts.count()
  claim is_in_square(cell, cuts.site(cuts.square_of(cell)).first, cuts.stride())
}

pub proof fn site_is_at(cuts: Cuts, column: Int, row: Int) {
  require 0 <= column < cuts.columns(), 0 <= row < cuts.rows()

  spec index = row * cuts.columns() + column
  spec x = cuts.offset + 2 * column
  spec y = cuts.offset + 2 * row
  claim 0 <= index < cuts.count()
  claim cuts.site(index).first == y * cuts.stride() + x
  claim (cuts.site(index).room == both_ways)
    == (0 < x < cuts.size.width and 0 < y < cuts.size.height)
}

pub spec fn Cuts.square_of(self, cell: Int) -> Int {
  opaque
  (cell / @stride() - @offset) / 2 * @columns() + (cell % @stride() - @offset) / 2
}

spec fn Cuts.corner(self, index: Int) -> (Int, Int) {
  require 0 <= index < @count()
  claim 0 <= result.0 <= @size.width and 0 <= result.1 <= @size.height

  (@offset + 2 * (index % @columns()), @offset + 2 * (index / @columns()))
}

proof fn has_position(cuts: Cuts, x: Int, y: Int) {
  require 0 <= x < cuts.stride(), 0 <= y < cuts.size.height + 2

  spec cell = y * cuts.stride() + x
  claim cell % cuts.stride() == x and cell / cuts.stride() == y
  claim cell < (cuts.size.width + 2) * (cuts.size.height + 2)
  claim is_on_table(cell, cuts.size) == (1 <= x <= cuts.size.width and 1 <= y <= cuts.size.height)
}

test "squares are numbered in reading order, and have no room at a cushion" {
  cuts = Cuts { size: TableSize(4, 3), offset: 0 }
  expect List
      .filled_by(cuts.count(), index => cuts.site(index))
      .map(site => (site.first, site.room))
    == [(0, 0), (2, left_right), (4, 0), (12, top_bottom), (14, both_ways), (16, top_bottom)]
}
