import cli
import io
import ./cuts { Side }
import ./display { Display }
import ./rack { BallCount, BlockCount, Plan }
import ./trip { Report }

type StepCount = Int where it >= 0

// Runs billiard balls forward on a reversible heap, runs them backward, and checks that every byte
// of the heap is as it began. In the pictures, o is a ball, @ is a merged pair and _ is a free
// block.
data Options {
  balls: BallCount = 100,  // how many balls to rack
  steps: StepCount = 200,  // how far to run before turning back
  blocks: BlockCount?,     // the heap's size; by default it's too large to fill
  width: Side?,            // the table's columns; by default they suit the rack
  height: Side?,           // the table's rows
  seed: Int = 1,           // chooses which balls start out merged
  watch: Bool,             // show every step, as an animation
  delay: Duration = 40ms,  // the time between the animation's frames
}

Options is cli.Cli {
  balls as "-n --balls N", steps as "-s --steps N", blocks as "-b --blocks N", watch as "-w --watch"
}

fn main() -> u8 {
  claim last command returned code and result == code

  // The trip is as long as was asked for, and the report that's printed is its own.
  claim before trip.run(_, steps, _) {
    last read_options returned some(options) and steps == options.steps
  }

  claim before print_report(report, _) { last trip.run returned made and report == made }

  // It can't exit with 0 without a report, unless it was asked for help.
  claim result != 0 or print_report returned _ or read_options returned none

  command(make_trip)
}

// The trip is a parameter so that a test can pass one that goes wrong.
fn command(make: fn(Options) -> Report fails rack.Misfit | io.Error) -> u8 {
  // Whenever a report is printed, the exit code gives the same verdict.
  claim every print_report(report, _) returned _ {
    result == if report.wrong_bytes == 0 { 0 } else { 1 }
  } except [make]

  {
    options = read_options() else return 0
    report = make(options)
    print_report(report, options.steps)
    if report.is_restored() { 0 } else { 1 }
  } catch e {
    match e {
      cli.Error(error) => cli.report(error)
      rack.Misfit(misfit) => io.report(2, "backspin: {misfit}")
      io.Error { reason: :closed, .. } => 141  // The reader left, as with `| head`.
      io.Error(error) => io.report(3, "backspin: output was lost: {error}")
    }
  }
}

// Returns none if it was asked for help. It prints that itself, so that losing it is a failure.
fn read_options() -> Options? {
  cli.read<Options>("backspin", prints_help: false) catch e {
    if e.reason is not :help { fail e }
    io.write_stdout(e.help.map(line => "{line}\n").join(""))
    return none
  }
}

fn make_trip(options: Options) -> Report {
  Options { balls, steps, blocks, width, height, seed, watch, delay } = options
  var world = rack.set_up(Plan { balls, blocks, width, height, seed })
  display = Display { is_watching: watch, delay }
  trip.run(edit world, steps, (now, stage) => display.show(now, stage))
}

fn print_report(report: Report, steps_wanted: Int) { io.write_stdout(report.summary(steps_wanted)) }
