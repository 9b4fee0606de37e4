// The limits on what the command accepts, from its options or from a snapshot.
//
// A claim that guards a limit spells out the number, and doesn't use the constant. If it did, a
// slip in the constant would change the code and the claim alike, and still be proved.

// The limit keeps every cell's number within 32 bits.
pub const max_side = 65_000
pub type Side = Int where 1 <= it <= max_side

// A cell takes 4 bytes, so the largest table takes about 400 MB.
pub const max_cells = 100_000_000

// A racked ball may be a merged pair, and a block has 24 bits for a ball's number.
const max_balls = 8_000_000
pub type BallCount = Int where 1 <= it <= max_balls

// Even the largest rack can't use more than this.
pub const max_blocks = 2 * max_balls
pub type BlockCount = Int where 1 <= it <= max_blocks

pub const max_step = 1_000_000_000
pub type Step = Int where -max_step <= it <= max_step

// This counts a line's comment and its ending, and leaves room for the longest free list.
pub const max_line_bytes = 200_000_000

test "the largest heap's free list fits on a line, in any order" {
  expect "free\n".size + max_blocks * " {max_blocks - 1}".size <= max_line_bytes
}
