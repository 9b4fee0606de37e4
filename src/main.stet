import cli
import io
import ./cue { Foul, Spot }
import ./display { Display, Frames }
import ./limits { BallCount, BlockCount, Side, Step }
import ./loader { Mistake }
import ./one_way
import ./rack { Plan }
import ./report { Report }
import ./snapshot
import ./trip
import ./world { World }

type StepCount = Int where it >= 0

// These aren't defaults of Options' fields, since its `where` has to know whether each was given.
// Its comments are the help, so they spell the numbers out.
const default_balls = 100
const default_steps = 200
const default_seed = 1

// Runs billiard balls forward on a reversible heap, runs them backward, and checks that every byte
// of the heap is as it began. In the pictures, o is a ball, @ is a merged pair and _ is a free
// block. A table, racked or loaded, has at most 100000000 cells (its width times its height).
data Options {
  balls: BallCount?,       // how many balls to rack (100 by default)
  steps: StepCount?,       // how far to run before turning back (200 by default)
  blocks: BlockCount?,     // the heap's size; by default it's too large to fill
  width: Side?,            // the table's columns; by default they suit the rack
  height: Side?,           // the table's rows
  seed: Int?,              // chooses which balls start out merged (1 by default)
  load: cli.FileOrDash?,   // start from a snapshot instead of the rack
  cue: Spot?,              // add a red ball, number 16777215, before the run; 0,0 is the top left
  to: Step?,               // run one way to this step, and print a snapshot
  watch: Bool,             // show every step, as an animation
  delay: Duration = 40ms,  // the time between the animation's frames
}
  where to is none or steps is none, "--to can't be used with --steps",
    load is none or balls is none, "--load can't be used with --balls",
    load is none or blocks is none, "--load can't be used with --blocks",
    load is none or width is none, "--load can't be used with --width",
    load is none or height is none, "--load can't be used with --height",
    load is none or seed is none, "--load can't be used with --seed"

Options is cli.Cli {
  balls as "-n --balls N",
  steps as "-s --steps N",
  blocks as "-b --blocks N",
  load as "--load FILE",
  cue as "--cue COLUMN,ROW",
  to as "--to STEP",
  watch as "-w --watch"
}

fn Options.steps_wanted(self) -> Int { @steps else default_steps }

fn Options.rack_plan(self) -> Plan {
  Plan {
    balls: @balls else default_balls,
    seed: @seed else default_seed,
    blocks: @blocks,
    width: @width,
    height: @height,
    expects_cue_ball: @cue is not none,
  }
}

fn Options.display(self) -> Display {
  // A one-way run that isn't watched prints a snapshot, and nothing may come before that.
  frames: Frames = if @watch { :every_step } else if @to is none { :landmarks } else { :nothing }
  Display { frames, delay: @delay }
}

// Input is only ever read by lines, and never with room for a longer one than this. The loader does
// the reading, but these claims are in main's file so that they cover the whole program. The
// number isn't written as max_line_bytes, so that a slip in that constant can't loosen the claim.
claim before io.Reader.each_line(_, limit) { limit <= 200_000_000 }
claim never uses Stdin except [io.stdin, io.Reader.each_line]

claim never uses files except [
  io.open,
  io.File.stat,
  io.File.fail_if_changed,
  io.File.reader,
  io.Reader.each_line,
]

fn main() -> u8 {
  claim last command returned code and result == code

  // The trip is as long as was asked for, and the report that's printed is its own.
  claim before trip.run(_, steps, _) {
    last read_options returned some(options) and steps == options.steps_wanted()
  }

  claim before print_report(report, _) { last trip.run returned made and report == made }

  // It can't exit with 0 without a report, unless it was asked for help or to go one way.
  claim result != 0
    or print_report returned _
    or read_options returned none
    or go_one_way returned 0

  // A one-way run goes to the step that was asked for, and has frames just when it's watched.
  claim before go_one_way(_, target, display) {
    last read_options returned some(options)
      and options.to == target
      and (display.frames != :nothing) == options.watch
  }

  command(make_trip)
}

// The trip is a parameter so that a test can pass one that goes wrong.
fn command(make: fn(edit World, Int, Display) -> Report fails io.Error) -> u8 {
  // Whenever a report is printed, the exit code gives the same verdict.
  claim every print_report(report, _) returned _ {
    result == if report.wrong_bytes == 0 { 0 } else { 1 }
  } except [make]

  {
    options = read_options() else return 0
    var world = starting_world(options)
    display = options.display()
    if options.to is some(target) { return go_one_way(edit world, target, display) }

    report = make(edit world, options.steps_wanted(), display)
    print_report(report, options.steps_wanted())
    if report.is_restored() { 0 } else { 1 }
  } catch e {
    match e {
      cli.Error(error) => cli.report(error)
      rack.Misfit(misfit) => io.report(2, "backspin: {misfit}")
      Mistake(mistake) => io.report(2, "backspin: {mistake.reason}")
      Foul(foul) => io.report(2, "backspin: {foul}")
      io.Error { reason: :closed, .. } => 141  // The reader left, as with `| head`.
      io.Error(error) => io.report(3, "backspin: output was lost: {error}")
    }
  }
}

// Returns none if it was asked for help. It prints that itself, so that losing it is a failure.
fn read_options() -> Options? {
  cli.read<Options>("backspin", prints_help: false) catch e {
    if e.reason is not :help { fail e }
    help = e.help.map(line => "{line}\n").join("")

    // cli says this of any FileOrDash, but --load only reads.
    io.write_stdout(help.replace("standard input or output", "standard input"))
    return none
  }
}

fn starting_world(options: Options) -> World {
  // It places one cue ball if that was asked for, where it was asked for, and otherwise none.
  claim before cue.place(_, spot) { options.cue == spot }
  claim if succeeds and options.cue is not none {
    cue.place.calls.size == 1 and cue.place returned _
  }

  var world = load_or_rack(options)
  if options.cue is some(spot) { cue.place(edit world, spot) }
  world
}

fn load_or_rack(options: Options) -> World {
  if options.load is some(file) {
    loader.load(file.path())
  } else {
    rack.set_up(options.rack_plan())
  }
}

fn make_trip(edit world: World, steps: Int, display: Display) -> Report {
  trip.run(edit world, steps, (now, stage) => display.show(now, stage))
}

// Returns the exit code.
fn go_one_way(edit world: World, target: Step, display: Display) -> u8 {
  // It exits with 0 just when it reached the step that was asked for.
  claim before one_way.run_to(_, step, _) { step == target }
  claim if succeeds {
    last one_way.run_to returned missed and result == if missed is none { 0 } else { 4 }
  }

  // It prints frames or else one snapshot, which is taken after the run.
  spec has_frames = display.frames != :nothing
  claim if has_frames {
    print_snapshot never called
  } else {
    io.write_stdout.calls.size == print_snapshot.calls.size
  }

  claim if succeeds and not has_frames {
    print_snapshot.calls.size == 1 and print_snapshot returned _
  }

  claim before print_snapshot(_) { one_way.run_to returned _ }

  not_reached = one_way.run_to(edit world, target, (now, stage) => display.show(now, stage))
  if display.frames == :nothing { print_snapshot(world) }
  step = not_reached else return 0
  io.report(4, "backspin: the heap was too full for step {step}")
}

fn print_snapshot(world: World) { io.write_stdout(snapshot.text_of(world)) }

fn print_report(report: Report, steps_wanted: Int) { io.write_stdout(report.summary(steps_wanted)) }
