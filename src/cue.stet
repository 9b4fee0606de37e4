// The cue ball: one more ball, which is put on a table before its run begins.
import ./ball { Ball, max_number }
import ./limits { max_side }
import ./table_size { TableSize }
import ./world { World }

// No racked ball has a number this high.
const cue_ball = Ball { number: max_number, color: :red }

// A column and a row of the largest table, counted from 0 at the top left.
pub data Spot { x: Coordinate, y: Coordinate }
pub type Coordinate = Int where 0 <= it < max_side

pub Spot is Shown {
  fn text(self) -> Text { "{@x},{@y}" }
}

pub Spot is FromText {
  misfit = "must be COLUMN,ROW, each 0 to {max_side - 1}, with only a comma between them"

  fn read(text: Str) -> Spot? {
    (column, row) = text.cut(',')
    Spot { x: try coordinate_in(column), y: try coordinate_in(try row) }
  }
}

fn coordinate_in(word: Str) -> Coordinate? { Coordinate.of(try word.parse_digits(10)) }

pub type Foul = off_table(TableSize) | cell_taken | number_taken | heap_full

Foul is Shown {
  fn text(self) -> LogLine {
    match self {
      :off_table(TableSize { width, height }) =>
        "--cue is off the table, whose columns are 0 to {width - 1} and rows 0 to {height - 1}"
      :cell_taken => "--cue names a cell that already has a ball"
      :number_taken => "--cue needs the number {cue_ball.number}, but a ball already has it"
      :heap_full => "--cue needs a free block, but the heap has none"
    }
  }
}

pub fn place(edit world: World, spot: Spot) fails Foul {
  // These claims spell out the cue ball that users are promised. If they used `cue_ball` or
  // `max_number`, a slip there would change them too, and still be proved.
  spec before = old world
  claim succeeds
    == (spot.x < before.size.width
      and spot.y < before.size.height
      and before.ball_at(spot.x, spot.y) is none
      and not before.uses_number(16_777_215)
      and not before.heap.free_list().is_empty())

  claim if succeeds {
    world.only_adds(Ball { number: 16_777_215, color: :red }, spot.x, spot.y, before)
  }

  claim if fails { identical(world, before) }

  // No ball on the table is knocked off or moved, and no number comes to be used twice.
  claim every x in 0..before.size.width {
    every y in 0..before.size.height {
      if before.ball_at(x, y) is some(ball) {
        world.ball_at(x, y) == ball and world.block_at(x, y) == before.block_at(x, y)
      }
    }
  }

  claim if before.has_distinct_numbers() { world.has_distinct_numbers() }
  claim never panics

  Spot { x, y } = spot
  if x >= world.size.width or y >= world.size.height { fail Foul.off_table(world.size) }
  if world.ball_at(x, y) is not none { fail Foul.cell_taken }

  // A loaded table may have an earlier cue ball, and a snapshot with both wouldn't load.
  if world.has_number(cue_ball.number) { fail Foul.number_taken }
  world.place(x, y, cue_ball) catch _ { fail Foul.heap_full }
}
