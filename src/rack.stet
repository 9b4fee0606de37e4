// The starting position: a triangle of balls in the middle of the table, in four colored bands.
import random
import ./ball { Axis, Ball, Cargo, Color, fuse_length }
import ./limits { BallCount, BlockCount, Side, max_blocks, max_cells }
import ./table_size { TableSize }
import ./world { World }

// What's left out is chosen to suit the number of balls.
pub data Plan {
  balls: BallCount,
  seed: Int,
  blocks: BlockCount? = none,
  width: Side? = none,
  height: Side? = none,
  expects_cue_ball: Bool = false,
}

pub type Misfit =
  | heap_too_small(balls: Int)
  | table_too_small(width: Int, height: Int)
  | table_too_large(width: Int, height: Int)

Misfit is Shown {
  fn text(self) -> LogLine {
    match self {
      :heap_too_small(balls) => "--blocks must be at least {balls}, since each ball needs one"
      :table_too_small(width, height) =>
        "the rack needs --width {width} and --height {height}, or more"
      :table_too_large(width, height) =>
        "--width {width} times --height {height} is over the limit of {max_cells} cells"
    }
  }
}

pub fn set_up(plan: Plan) -> World fails Misfit {
  // No default table has too many cells.
  claim if plan.width is none and plan.height is none { never fails :table_too_large(_, _) }

  // The rows have 1, 3, 5 … balls, so n of them hold n * n.
  rows = (plan.balls - 1).isqrt() + 1
  base = 2 * rows - 1

  // By default the table has about ten cells for each ball, and the heap can never fill.
  usual_height = max((rows * 8).ceil_div(5), 16)
  height = plan.height else usual_height
  width = plan.width else (4 * usual_height)
  blocks = plan.blocks else min(2 * plan.balls + Int(plan.expects_cue_ball), max_blocks)
  if blocks < plan.balls { fail Misfit.heap_too_small(plan.balls) }
  if width < base or height < rows { fail Misfit.table_too_small(base, rows) }
  size = TableSize(width, height) catch _ { fail Misfit.table_too_large(width, height) }

  var world = World.new(size, blocks), rng = random.new(plan.seed)
  for row in 0..rows {
    first = row * row
    count = min(2 * row + 1, plan.balls - first)
    for column in 0..count {
      ball = racked_ball(first + column, Color.all[row * Color.all.size / rows], edit rng)
      world.place((width - count) / 2 + column, (height - rows) / 2 + row, ball) catch _ {
        panic("there's a block for each ball")
      }
    }
  }

  world
}

// About half of the balls start out merged, so that the heap has to grow as they split.
fn racked_ball(index: Int, color: Color, edit rng: random.Rng) -> Ball {
  number = u32(2 * index)
  if rng.chance(0.5) { return Ball { number, color } }

  axis = Axis.all[rng.below(Axis.all.size)]
  Ball {
    number,
    color,
    cargo: Cargo { passenger: number + 1, axis, fuse: u8(rng.below(fuse_length)) },
  }
}
