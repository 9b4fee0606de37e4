import cli
import io
import ./display { Display }
import ./rack { BallCount, BlockCount, Plan }
import ./trip
import ./world { Side }

type StepCount = Int where it >= 0

// Runs billiard balls forward on a reversible heap, runs them backward, and checks that every byte
// of the heap is as it began. In the pictures, o is a ball, @ is a merged pair and _ is a free
// block.
data Options {
  balls: BallCount = 100,  // how many balls to rack
  steps: StepCount = 200,  // how far to run before turning back
  blocks: BlockCount?,     // the heap's size; by default it's too large to fill
  width: Side?,            // the table's columns; by default they suit the rack
  height: Side?,           // the table's rows
  seed: Int = 1,           // chooses which balls start out merged
  watch: Bool,             // show every step, as an animation
  delay: Duration = 40ms,  // the time between the animation's frames
}

Options is cli.Cli {
  balls as "-n --balls N", steps as "-s --steps N", blocks as "-b --blocks N", watch as "-w --watch"
}

fn main() -> u8 {
  options = cli.read<Options>("backspin") catch e { return cli.report(e) }
  report = run(options) catch e {
    return match e {
      rack.Misfit(misfit) => io.report(2, "backspin: {misfit}")
      io.Error { reason: :closed, .. } => 141  // The reader left, as with `| head`.
      io.Error(error) => io.report(3, "backspin: output was lost: {error}")
    }
  }

  if report.is_restored() { 0 } else { 1 }
}

fn run(options: Options) -> trip.Report {
  Options { balls, steps, blocks, width, height, seed, watch, delay } = options
  var world = rack.set_up(Plan { balls, blocks, width, height, seed })
  display = Display { is_watching: watch, delay }
  report = trip.run(edit world, steps, (now, stage) => display.show(now, stage))
  io.write_stdout(report.summary(steps))
  report
}
