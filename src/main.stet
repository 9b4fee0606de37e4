import cli
import io
import terminal
import ./picture { Screen }
import ./rack { BallCount, BlockCount, Plan }
import ./trip { Stage }
import ./world { Side, World }

type StepCount = Int where it >= 0

// Runs billiard balls forward on a reversible heap, runs them backward, and checks that every byte
// of the heap is as it began.
data Options {
  balls: BallCount = 100,  // how many balls to rack
  steps: StepCount = 200,  // how far to run before turning back
  blocks: BlockCount?,     // the heap's size; by default it's too large to fill
  width: Side?,            // the table's columns; by default they suit the rack
  height: Side?,           // the table's rows
  seed: Int = 1,           // chooses which balls start out merged
}

Options is cli.Cli {
  balls as "-n --balls N", steps as "-s --steps N", blocks as "-b --blocks N"
}

fn main() -> u8 {
  options = cli.read<Options>("backspin") catch e { return cli.report(e) }
  Options { balls, steps, blocks, width, height, seed } = options
  var world = rack.set_up(Plan { balls, blocks, width, height, seed }) catch e {
    return io.report(2, "backspin: {e}")
  }

  screen = find_screen()
  report = {
    report = trip.run(edit world, steps, (now, stage) => show(now, stage, screen))
    io.write_stdout(report.summary(steps))
    report
  } catch e {
    return io.report(3, "backspin: output was lost: {e}")
  }

  if report.is_restored() { 0 } else { 1 }
}

fn find_screen() -> Screen {
  has_color = terminal.palette(:output) is not (:plain | :no_color)
  if Terminal.size(:output) is :ok(columns, rows) {
    Screen { columns, rows, has_color }
  } else {
    Screen { has_color }
  }
}

fn show(world: World, stage: Stage, screen: Screen) {
  if stage is :going | :returning { return }
  io.write_stdout(picture.draw(world, stage, screen) + "\n")
}
