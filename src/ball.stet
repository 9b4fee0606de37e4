// A ball, and how it's laid out in a heap block.
import ./heap { Contents }

// The number that's painted on a ball. No two on a table have the same one.
pub type Number = u32 where it <= max_number
pub const max_number = 16_777_215
const number_mask: u32 = 0xff_ffff

pub type Color = red | yellow | green | blue
pub type Axis = across | down

// A merged ball tries to split once in this many steps. It's odd because a ball that rolls along a
// cushion only has room to split on every other step.
pub const fuse_length = 15
pub type Fuse = u8 where it < fuse_length

// What a merged ball carries so that it can be parted again. Only balls of one color merge, so the
// passenger's color is already known.
pub data Cargo { passenger: Number, axis: Axis, fuse: Fuse }

// A single ball has no cargo. In a merged one, the lower number carries the higher.
pub data Ball { number: Number, color: Color, cargo: Cargo? = none }
  where cargo is not some(load) or number < load.passenger

pub fn Ball.has_number(self, number: Number) -> Bool {
  @number == number or (@cargo is some(cargo) and cargo.passenger == number)
}

// A ball's position in the table's list of cells.
pub type Cell = u32

// All that a ball's motion depends on, in one byte. It's 0 for a single ball. For a merged one it
// holds, from the lowest bit up, the fuse (4), the axis (1) and a 1.
pub type Motion = u8

// A block holds three words, from the lowest bit up:
//
//   0: cell (32)
//   1: number (24), color (8)
//   2: passenger (24), motion (8)
pub inline fn pack(cell: Cell, ball: Ball) -> Contents {
  claim is_packed(result) and cell_of(result) == cell and ball_of(result) == ball

  cargo_word = match ball.cargo {
    some(cargo) => cargo.passenger | u32(cargo.fuse) << 24 | u32(Int(cargo.axis)) << 28 | 1 << 29
    none => 0
  }

  [cell, ball.number | u32(Int(ball.color)) << 24, cargo_word]
}

// Reads a block that `pack` wrote.
pub inline fn unpack(contents: Contents) -> (Cell, Ball) {
  claim if is_packed(contents) { result == (cell_of(contents), ball_of(contents)) }

  motion = motion_of(contents)
  cargo: Cargo? = if motion == 0 {
    none
  } else {
    Cargo {
      passenger: contents[2] & number_mask,
      axis: Axis.all[(motion >> 4) & 1],
      fuse: motion & 15,
    }
  }

  ball = Ball { number: contents[1] & number_mask, color: Color.all[color_of(contents)], cargo }
  (cell_of(contents), ball)
}

// True of exactly the blocks that `pack` writes.
pub spec fn is_packed(contents: Contents) -> Bool {
  motion = motion_of(contents)
  passenger = contents[2] & number_mask
  is_merged =
    motion >> 5 == 1 and motion & 15 < fuse_length and contents[1] & number_mask < passenger

  color_of(contents) < 4 and (contents[2] == 0 or is_merged)
}

// The ball in a block that `is_packed`.
pub spec fn ball_of(contents: Contents) -> Ball {
  opaque
  ball = Ball { number: contents[1] & number_mask, color: Color.all[color_of(contents) & 3] }
  motion = motion_of(contents)
  if motion == 0 or not is_packed(contents) { return ball }

  axis = Axis.all[(motion >> 4) & 1]
  Ball { ..ball, cargo: Cargo { passenger: contents[2] & number_mask, axis, fuse: motion & 15 } }
}

// Packing and unpacking undo each other, so a block has no spare bits that could drift, or that
// could hide a history.
pub proof fn packing_loses_nothing(cell: Cell, ball: Ball) {
  claim unpack(pack(cell, ball)) == (cell, ball)
}

pub proof fn unpacking_loses_nothing(contents: Contents) {
  require is_packed(contents)
  claim pack(cell_of(contents), ball_of(contents)) == contents
}

// These work on a ball without unpacking it.

pub inline fn cell_of(contents: Contents) -> Cell { contents[0] }
pub inline fn color_of(contents: Contents) -> u8 { u8(contents[1] >> 24) }
pub inline fn motion_of(contents: Contents) -> Motion { u8(contents[2] >> 24) }

pub inline fn moved(contents: Contents, cell: Cell, motion: Motion) -> Contents {
  [cell, contents[1], (contents[2] & number_mask) | u32(motion) << 24]
}

test "a ball is laid out as documented" {
  merged = Ball { number: 5, color: :blue, cargo: Cargo { passenger: 9, axis: :down, fuse: 14 } }
  expect pack(77, merged) == [77, 0x0300_0005, 0x3e00_0009]
  expect pack(77, Ball { number: 5, color: :yellow }) == [77, 0x0100_0005, 0]
}

test "a packed ball reads back the same" (cell: Cell, ball: Ball) {
  expect unpack(pack(cell, ball)) == (cell, ball)
}
