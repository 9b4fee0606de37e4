// The fast path. In most squares the balls only roll or bounce, which doesn't use the allocator, so
// those can be done in any order and without unpacking anything.
part of world

// A strip is 32 squares side by side. In a strip's mask, a square is the bit of its left column.
const strip_cells = 64
const left_columns: u64 = 0x5555_5555_5555_5555

// What one step does to a ball of some motion that's alone in the open. `motion` is right for a
// ball in a crowd too.
data Outcome { flip: Flip = 0, motion: Motion = 0, splits: Bool = false }

// These tables are made by asking the rules, as the program is built.
const forward_outcomes: [Outcome; 256] = outcomes(:forward)
const backward_outcomes: [Outcome; 256] = outcomes(:backward)
const pair_flips: [Flip; 4] = [0, pair_flip(1), pair_flip(2), pair_flip(3)]

inline fn outcome_of(contents: Contents, direction: Direction) -> Outcome {
  motion = motion_of(contents)
  if direction == :forward { forward_outcomes[motion] } else { backward_outcomes[motion] }
}

// The tables were made from a few sample balls, but they're right for every ball.
pub proof fn outcome_is_right(contents: Contents, direction: Direction, to: Cell) {
  require is_packed(contents)

  spec outcome = outcome_of(contents, direction)
  spec next = moved(contents, to, outcome.motion)
  claim outcome.flip == heading(ball_of(contents))
  claim outcome.splits == is_due(ball_of(contents), direction)
  claim is_packed(next) and ball_of(next) == aged(ball_of(contents), direction)
}

fn outcomes(direction: Direction) -> [Outcome; 256] {
  var balls: List<Ball> = [Ball { number: 0, color: :red }], by_motion = [Outcome {}; 256]
  for axis in Axis.all {
    for fuse in 0..fuse_length {
      balls.push(Ball {
        number: 0,
        color: :red,
        cargo: Cargo { passenger: 1, axis, fuse: u8(fuse) },
      })
    }
  }

  for ball in balls {
    open = Square { corners: [ball, none, none, none] }
    cornered = Square { ..open, room: 0 }
    aged = cornered.stepped(direction).corners[0] else panic("a cornered ball stays put")
    by_motion[motion_of(pack(0, ball))] = Outcome {
      flip: open.flip(),
      motion: motion_of(pack(0, aged)),
      splits: open.stepped(direction).corners.count(corner => corner is not none) == 2,
    }
  }

  by_motion
}

// How two single balls bounce, given the exclusive or of their corners.
fn pair_flip(apart: Flip) -> Flip {
  var corners: [Ball?; 4] = [Ball { number: 0, color: :red }, none, none, none]
  corners[apart] = Ball { number: 1, color: :red }
  Square { corners }.flip()
}

// Steps every square that has no cushion, split or merge. Returns the other squares that have
// balls, in reading order.
simd fn World.glide(edit self, cuts: Cuts, direction: Direction) -> List<Int> {
  var eventful = List<Int>()
  for row in 0..cuts.rows() {
    for column in 0..cuts.columns() by strip_cells / 2 {
      (x, y) = (cuts.offset + 2 * column, cuts.offset + 2 * row)
      first = y * @stride() + x
      top = occupancy(@cells, first)
      bottom = occupancy(@cells, first + @stride())
      (a, b, c, d) = (top, top >> 1, bottom, bottom >> 1)
      occupied = (a | b | c | d) & squares_before(@width + 1 - x)
      crowded = (a & b) | (c & d) | ((a | b) & (c | d))
      open = if 0 < y < @height { squares_before(@width - x) & ~u64(Int(x == 0)) } else { 0 }

      var left_over = occupied & ~open
      each_bit(open & occupied & ~crowded, bit => {
        corner = Int(((b | d) >> bit) & 1) | Int(((c | d) >> bit) & 1) << 1
        if not @roll_alone(first + bit, corner, direction) { left_over |= u64(1) << bit }
      })

      each_bit(open & crowded, bit => {
        corners = ((top >> bit) & 3) | ((bottom >> bit) & 3) << 2
        if not @roll_crowd(first + bit, corners, direction) { left_over |= u64(1) << bit }
      })

      each_bit(left_over, bit => eventful.push(row * cuts.columns() + column + bit / 2))
    }
  }

  eventful
}

// Returns a bit for each cell of one row of a strip, which is 1 if there's a ball there.
inline fn occupancy(cells: [Address], first: Int) -> u64 {
  row = cells[first..first + strip_cells]
  masks.bitmask_x64(k => row[k] != null)
}

// The mask of a strip's squares that begin before this column.
inline fn squares_before(column: Int) -> u64 {
  if column >= strip_cells { left_columns } else { left_columns & ((u64(1) << column) - 1) }
}

inline fn each_bit(mask: u64, visit: fn(Int)) {
  var rest = mask
  while rest != 0 {
    visit(masks.first_set_bit(rest))
    rest = masks.clear_first_set_bit(rest)
  }
}

// Moves a square's only ball. If that would split it, returns false and changes nothing.
inline fn World.roll_alone(edit self, first: Int, corner: Int, direction: Direction) -> Bool {
  from = corner_cell(first, @stride(), corner)
  contents = @block_in(from)
  outcome = outcome_of(contents, direction)
  if outcome.splits { return false }

  to = corner_cell(first, @stride(), corner ^ outcome.flip)
  address = replace(edit @cells[from], null)
  @cells[to] = address
  @heap.write(address, moved(contents, Cell(to), outcome.motion))
  true
}

// Moves two or more balls, given a bit for each corner that has one. If they would merge, returns
// false and changes nothing.
inline fn World.roll_crowd(edit self, first: Int, corners: u64, direction: Direction) -> Bool {
  var flip = both_ways
  if corners.count_ones() == 2 {
    (one, other) = (corners.trailing_zeros(), corners.bit_width() - 1)
    a = @block_in(corner_cell(first, @stride(), one))
    b = @block_in(corner_cell(first, @stride(), other))
    are_single = (motion_of(a) | motion_of(b)) == 0
    apart = one ^ other
    if are_single & (apart != both_ways) & (color_of(a) == color_of(b)) { return false }
    flip = if are_single { pair_flips[apart] } else { both_ways }
  }

  each_bit(corners, corner => {
    from = corner_cell(first, @stride(), corner)
    contents = @block_in(from)
    to = Cell(corner_cell(first, @stride(), corner ^ flip))
    @heap.write(@cells[from], moved(contents, to, outcome_of(contents, direction).motion))
  })

  below = first + @stride()
  held = [@cells[first], @cells[first + 1], @cells[below], @cells[below + 1]]
  for corner in 0..4 {
    @cells[corner_cell(first, @stride(), corner)] = held[corner ^ flip]
  }

  true
}
