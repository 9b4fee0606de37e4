// A ball, and how it's laid out in a heap block.
import ./heap { Contents }

// The number that's painted on a ball. No two on a table have the same one.
pub type Number = u32 where it < 1 << 24

pub type Color = red | yellow | green | blue
pub type Axis = across | down

// A merged ball tries to split once in this many steps. It's odd because a ball that rolls along a
// cushion only has room to split on every other step.
pub const fuse_length = 15
pub type Fuse = u8 where it < fuse_length

// What a merged ball carries so that it can be parted again. Only balls of one color merge, so the
// passenger's color is already known.
pub data Cargo { passenger: Number, axis: Axis, fuse: Fuse }

// A single ball has no cargo. In a merged one, the lower number carries the higher.
pub data Ball { number: Number, color: Color, cargo: Cargo? = none }
  where cargo is not some(load) or number < load.passenger

// A ball's position in the table's list of cells.
pub type Cell = u32

// A block holds three words, from the lowest bit up:
//
//   0: cell (32)
//   1: number (24), color (2)
//   2: passenger (24), fuse (7), axis (1), or all zeros for a single ball
pub inline fn pack(cell: Cell, ball: Ball) -> Contents {
  claim unpack(result) == (cell, ball)

  cargo_word = match ball.cargo {
    some(cargo) => cargo.passenger | u32(cargo.fuse) << 24 | u32(Int(cargo.axis)) << 31
    none => 0
  }

  [cell, ball.number | u32(Int(ball.color)) << 24, cargo_word]
}

// Reads a block that `pack` wrote.
pub inline fn unpack(contents: Contents) -> (Cell, Ball) {
  [cell, own_word, cargo_word] = contents
  cargo: Cargo? = if cargo_word == 0 {
    none
  } else {
    Cargo {
      passenger: cargo_word & 0xff_ffff,
      axis: Axis.all[cargo_word >> 31],
      fuse: u8((cargo_word >> 24) & 0x7f),
    }
  }

  (cell, Ball { number: own_word & 0xff_ffff, color: Color.all[own_word >> 24], cargo })
}

test "a ball is laid out as documented" {
  merged = Ball { number: 5, color: :blue, cargo: Cargo { passenger: 9, axis: :down, fuse: 14 } }
  expect pack(77, merged) == [77, 0x0300_0005, 0x8e00_0009]
  expect pack(77, Ball { number: 5, color: :yellow }) == [77, 0x0100_0005, 0]
}

test "a packed ball reads back the same" (cell: Cell, ball: Ball) {
  expect unpack(pack(cell, ball)) == (cell, ball)
}
