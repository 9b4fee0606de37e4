// The fast path. In most squares the balls only roll or bounce, which doesn't use the allocator, so
// those can be done in any order and without unpacking anything.
part of world

// A strip is 32 squares side by side. In a strip's mask, a square is the bit of its left column.
const strip_squares = 32
const strip_cells = 2 * strip_squares
const left_columns: u64 = 0x5555_5555_5555_5555

// What one step does to a ball of some motion that's alone in the open. `motion` is right for a
// ball in a crowd too.
data Outcome { flip: Flip = 0, motion: Motion = 0, splits: Bool = false }

// These tables are made by asking the rules, as the program is built.
const forward_outcomes: [Outcome; 256] = outcomes(:forward)
const backward_outcomes: [Outcome; 256] = outcomes(:backward)
const pair_flips: [Flip; 4] = [0, pair_flip(1), pair_flip(2), pair_flip(3)]

inline fn outcome_of(contents: Contents, direction: Direction) -> Outcome {
  motion = motion_of(contents)
  if direction == :forward { forward_outcomes[motion] } else { backward_outcomes[motion] }
}

fn outcomes(direction: Direction) -> [Outcome; 256] {
  var balls: List<Ball> = [Ball { number: 0, color: :red }], by_motion = [Outcome {}; 256]
  for axis in Axis.all {
    for fuse in 0..fuse_length {
      balls.push(Ball {
        number: 0,
        color: :red,
        cargo: Cargo { passenger: 1, axis, fuse: u8(fuse) },
      })
    }
  }

  for ball in balls {
    open = Square { corners: [ball, none, none, none] }
    cornered = Square { ..open, room: 0 }
    stepped = cornered.stepped(direction).corners[0] else panic("a cornered ball stays put")
    by_motion[motion_of(pack(0, ball))] = Outcome {
      flip: open.flip(),
      motion: motion_of(pack(0, stepped)),
      splits: open.stepped(direction).corners.count(corner => corner is not none) == 2,
    }
  }

  by_motion
}

// How two single balls bounce, given the exclusive or of their corners.
fn pair_flip(apart: Flip) -> Flip {
  var corners: [Ball?; 4] = [Ball { number: 0, color: :red }, none, none, none]
  corners[apart] = Ball { number: 1, color: :red }
  Square { corners }.flip()
}

// Steps every square that has no cushion, split or merge. Returns the other squares that have
// balls, in reading order.
simd fn World.glide(edit self, cuts: Cuts, direction: Direction) -> List<Int> {
  spec start = (old self).layout(cuts)
  proved require @is_cut_by(cuts)
  claim @is_like(old self) and has_glided(@layout(cuts), start, direction, cuts.count(), result)
  claim never panics

  var eventful = List<Int>()
  for row in 0..cuts.rows() {
    invariant has_glided(@layout(cuts), start, direction, row * cuts.columns(), eventful)

    var column = 0
    while column < cuts.columns() {
      invariant has_glided(@layout(cuts), start, direction, row * cuts.columns() + column, eventful)

      strip = @survey(cuts, column, row)
      var waiting = strip.occupied
      proof empty_squares_glide(self, strip, direction)
      @roll_each(strip, are_crowded: false, direction, edit waiting)
      @roll_each(strip, are_crowded: true, direction, edit waiting)

      spec listed = eventful
      list_squares(edit eventful, strip.index, waiting)
      proof strip_is_done(self, start, strip, direction, waiting, listed, eventful)
      column += strip.size
    }
  }

  eventful
}

// Rolls the strip's open squares that have one ball, or those that have more, and takes each one
// that it could roll out of `waiting`.
inline fn World.roll_each(
  edit self,
  strip: Strip,
  are_crowded: Bool,
  direction: Direction,
  edit waiting: u64,
) {
  proved require @is_gliding(strip, direction, waiting)
  claim @is_gliding(strip, direction, waiting) and @is_like(old self)
  claim never panics

  kind = if are_crowded { strip.crowded() } else { ~strip.crowded() }
  for bit in SetBits { mask: waiting & strip.open & kind } {
    invariant @is_gliding(strip, direction, waiting) and @is_like(old self)
    invariant every k in 0..64 {
      if has_bit(_rest.mask, k) {
        has_bit(waiting, k)
          and has_bit(strip.open, k)
          and has_bit(strip.crowded(), k) == are_crowded
      }
    }

    spec before = self
    proof square_is_waiting(self, strip, direction, waiting, bit)
    proof strip.counts_right(bit)
    has_rolled = if are_crowded {
      @roll_crowd(strip.first + bit, strip.corners(bit), direction)
    } else {
      @roll_alone(strip.first + bit, strip.lone_corner(bit), direction)
    }

    if has_rolled {
      proof square_has_glided(before, self, strip, direction, waiting, bit)
      waiting = without_bit(waiting, bit)
    }
  }
}

// Adds the number of each square in a strip's mask.
inline fn list_squares(edit squares: List<Int>, index: Size, mask: u64) {
  proved require squares.size <= index < 1 << 30, has_only_squares(mask, strip_squares)
  claim lists(squares, old squares, index, mask)
  claim never panics

  spec var from = 0
  for bit in SetBits { mask } {
    invariant every k in 0..64 { has_bit(_rest.mask, k) == (has_bit(mask, k) and k >= from) }
    invariant lists_below(squares, old squares, index, mask, from)

    squares.push(index + bit / 2)
    spec from = bit + 1
  }
}

// Where a strip's balls were before any of them rolled.
data Strip {
  // Its first square, how many it has, and its top left cell.
  index: Size,
  size: Size,
  first: Size,

  // A bit for each cell of its two rows that has a ball.
  top: u64,
  bottom: u64,

  // The squares that have a ball, and those that touch no cushion.
  occupied: u64,
  open: u64,

  cuts: ProofOnly<Cuts>,
  found: ProofOnly<Layout>,
}

inline fn World.survey(self, cuts: Cuts, column: Int, row: Int) -> Strip {
  proved require @is_cut_by(cuts), 0 <= column < cuts.columns(), 0 <= row < cuts.rows()
  claim result.index == row * cuts.columns() + column and result.index < cuts.count()
  claim result.size == min(strip_squares, cuts.columns() - column)
  claim result.cuts == cuts and result.found == @layout(cuts) and result.is_true()
  claim never panics

  (index, size) = (row * cuts.columns() + column, min(strip_squares, cuts.columns() - column))
  proof site_is_at(cuts, column, row)
  proof every_square_fits(cuts, index)
  (x, y) = (cuts.offset + 2 * column, cuts.offset + 2 * row)
  first = y * @stride() + x
  top_row = occupancy(@cells, first)
  bottom_row = occupancy(@cells, first + @stride())
  strip = Strip {
    index,
    size,
    first,
    top: top_row,
    bottom: bottom_row,
    occupied: (top_row | top_row >> 1 | bottom_row | bottom_row >> 1)
      & squares_before(@size.width + 1 - x),
    open: if 0 < y < @size.height {
      squares_before(@size.width - x) & ~u64(Int(x == 0))
    } else {
      0
    },
    cuts: proof_only(cuts),
    found: proof_only(@layout(cuts)),
  }

  prove every i in index..index + size { strip.is_true_of(i) } by {
    site_is_at(cuts, column + i - index, row)
    layout_has_square(self, cuts, i)
    square_is_seated(self, cuts.site(i))
    strip.has_corners(2 * (i - index))
  }

  strip
}

// A bit for each of a square's corners that has a ball.
inline fn Strip.corners(self, bit: Int) -> u64 {
  require 0 <= bit < 64

  ((@top >> bit) & 3) | ((@bottom >> bit) & 3) << 2
}

// The squares that have more than one ball.
inline fn Strip.crowded(self) -> u64 {
  (a, b, c, d) = (@top, @top >> 1, @bottom, @bottom >> 1)
  (a & b) | (c & d) | ((a | b) & (c | d))
}

// Which corner a square's only ball is in.
inline fn Strip.lone_corner(self, bit: Int) -> Int {
  require 0 <= bit < 64

  right = (@top | @bottom) >> 1
  lower = @bottom | @bottom >> 1
  Int((right >> bit) & 1) | Int((lower >> bit) & 1) << 1
}

// Returns a bit for each cell of one row of a strip, which is 1 if there's a ball there.
inline fn occupancy(cells: [Address], first: Int) -> u64 {
  require 0 <= first <= cells.size - strip_cells
  claim every k in 0..64 { has_bit(result, k) == (cells[first + k] != null) }

  row = cells[first..first + strip_cells]
  masks.bitmask_x64(k => row[k] != null)
}

// The mask of a strip's squares that begin before this column.
inline fn squares_before(column: Int) -> u64 {
  require column >= 0
  claim every k in 0..64 { has_bit(result, k) == (k % 2 == 0 and k < column) }

  if column >= strip_cells { left_columns } else { left_columns & ((u64(1) << column) - 1) }
}

inline fn without_bit(mask: u64, bit: Int) -> u64 {
  require 0 <= bit < 64
  claim every k in 0..64 { has_bit(result, k) == (has_bit(mask, k) and k != bit) }

  mask & ~(u64(1) << bit)
}

// The positions of a mask's bits, from the lowest up.
type SetBits { mask: u64 }

SetBits is Iterator {
  inline fn next(edit self) -> Int? {
    if @mask == 0 { return none }
    bit = masks.first_set_bit(@mask)
    @mask = masks.clear_first_set_bit(@mask)
    bit
  }
}

// Moves a square's only ball. If that would split it, returns false and changes nothing.
inline fn World.roll_alone(edit self, first: Size, corner: Int, direction: Direction) -> Bool {
  spec site = Site { first, room: both_ways }
  spec patch = (old self).patch(site)
  proved require site.fits(@size), 0 <= corner < 4, shows(u64(1) << corner, patch)
  claim if result { @has_rolled(site, direction, old self) } else { identical(self, old self) }
  claim never panics

  proof square_is_seated(self, site)
  stride = @stride()
  from = corner_cell(first, stride, corner)
  contents = @block_in(from)
  outcome = outcome_of(contents, direction)
  to = corner_cell(first, stride, corner ^ outcome.flip)
  proof outcome_is_right(contents, direction, Cell(to))
  if outcome.splits { return false }

  spec before = self
  proof calm_patch_only_rolls(patch, direction)
  prove patch.square.flip() == outcome.flip
  address = replace(edit @cells[from], null)
  @cells[to] = address
  @heap.write(address, moved(contents, Cell(to), outcome.motion))
  proof reseat(before, @cells, @heap, site, patch.rolled(outcome.flip, direction))
  true
}

// Moves two or more balls, given a bit for each corner that has one. If they would merge, returns
// false and changes nothing.
inline fn World.roll_crowd(edit self, first: Size, corners: u64, direction: Direction) -> Bool {
  spec site = Site { first, room: both_ways }
  spec patch = (old self).patch(site)
  proved require site.fits(@size), shows(corners, patch), corners.count_ones() >= 2
  claim if result { @has_rolled(site, direction, old self) } else { identical(self, old self) }
  claim never panics

  flip = @crowd_flip(first, corners, proof_only(direction)) else return false

  spec before = self
  proof square_is_seated(self, site)
  proof calm_patch_only_rolls(patch, direction)
  stride = @stride()
  held = [@cells[first], @cells[first + 1], @cells[first + stride], @cells[first + stride + 1]]
  move_balls(edit @heap, held, first, stride, corners, flip, direction)
  write_cells(edit @cells, first, stride, [
    held[flip],
    held[1 ^ flip],
    held[2 ^ flip],
    held[3 ^ flip],
  ])
  prove is_reseated(before, @cells, @heap, site, patch.rolled(flip, direction)) by { cases flip }
  proof reseat(before, @cells, @heap, site, patch.rolled(flip, direction))
  true
}

// Gives each of a square's balls its new cell, and ages it.
inline fn move_balls(
  edit heap: Heap,
  held: [Address; 4],
  first: Size,
  stride: Size,
  corners: u64,
  flip: Flip,
  direction: Direction,
) {
  spec before = old heap
  spec targets = mirrored([first, first + 1, first + stride, first + stride + 1], flip)
  proved require first + stride + 1 < 1 << 32, corners < 16, are_distinct(held)
  proved require every k in 0..4 {
    has_bit(corners, k) == (held[k] != null)
      and (held[k] == null or names(heap.block(held[k]), cell_at_corner(first, stride, k)))
  }

  claim differs_only_among(held, heap, before)
  claim every k in 0..4 {
    held[k] == null or has_moved(heap.block(held[k]), before.block(held[k]), targets[k], direction)
  }

  claim never panics

  for corner in SetBits { mask: corners } {
    invariant every k in 0..64 { not has_bit(_rest.mask, k) or has_bit(corners, k) }
    invariant every k in 0..4 {
      if held[k] != null and not has_bit(_rest.mask, k) {
        has_moved(heap.block(held[k]), before.block(held[k]), targets[k], direction)
      } else {
        heap.block(held[k]) == before.block(held[k])
      }
    }

    from = corner_cell(first, stride, corner)
    prove 0 <= corner < 4 and has_bit(corners, corner) and names(heap.block(held[corner]), from)
    contents = checked_block(heap, held[corner], from)
    to = Cell(corner_cell(first, stride, corner ^ flip))
    prove to == targets[corner] by { cases corner, flip }
    proof outcome_is_right(contents, direction, to)
    heap.write(held[corner], moved(contents, to, outcome_of(contents, direction).motion))
  }
}

// How two or more balls roll, or none if they would merge.
inline fn World.crowd_flip(
  self,
  first: Size,
  corners: u64,
  direction: ProofOnly<Direction>,
) -> Flip? {
  spec site = Site { first, room: both_ways }
  spec patch = @patch(site)
  proved require site.fits(@size), shows(corners, patch), corners.count_ones() >= 2
  claim if result is some(flip) {
    patch.square.is_calm(direction) and flip == patch.square.flip()
  }

  claim never panics

  proof square_is_seated(self, site)
  if corners.count_ones() != 2 { return both_ways }

  (one, other) = (corners.trailing_zeros(), corners.bit_width() - 1)
  prove 0 <= one < other < 4
      and every k in 0..4 { has_bit(corners, k) == (k == one or k == other) } by {
    cases corners
  }

  a = @block_in(corner_cell(first, @stride(), one))
  b = @block_in(corner_cell(first, @stride(), other))
  proof pair_is_right(patch.square, one, a, other, b, direction)
  are_single = (motion_of(a) | motion_of(b)) == 0
  apart = one ^ other
  if are_single & (apart != both_ways) & (color_of(a) == color_of(b)) { return none }
  if are_single { pair_flips[apart] } else { both_ways }
}
