// The options, the help and the exit codes. These tests run the real main on a simulated machine,
// as do those in end_to_end/, which has a file for each of the command's jobs.
import tasks
import server/scenarios { CommandResult, run_command, start_command }
import ./helpers { little_memory }

pub fn with_tool(scene: fn()) { scenarios.run(main, autostart: false, scene) }

pub fn main_in_little_memory() -> u8 {
  tasks.isolated(limits: little_memory, () => main()) catch stop {
    panic("the run was stopped: {stop}")
  }
}

test "help is printed, and nothing is run" with scenarios {
  with_tool(() => {
    result = run_command(each("--help", "-h"))
    expect result.exit_code == 0 and result.stderr == ""
    expect result.stdout.starts_with("usage: backspin [options]\nRuns billiard balls forward")
    expect result.stdout.contains("\n  --load FILE ") and result.stdout.contains("\n  --to STEP ")
    expect result.stdout.contains("\n  --cue COLUMN,ROW ")
    expect result.stdout.contains(" at most {limits.max_cells} cells ")
    expect result.stdout.ends_with("\n  -h, --help\n")
  })
}

test "the help says that --load only reads" with scenarios {
  with_tool(() => {
    expect run_command("--help").stdout.lines().first_where(line => line.starts_with("  --load "))
      == "  --load FILE       start from a snapshot instead of the rack (- for standard input)"
  })
}

test "the help gives the defaults that are used" with scenarios {
  (option, value) =
    each(("--balls", default_balls), ("--steps", default_steps), ("--seed", default_seed))

  with_tool(() => {
    help = run_command("--help").stdout
    expect help.lines().any(line => line.contains(option) and line.contains("({value} by default)"))
  })
}

test "options that can't work are refused" with scenarios {
  (arguments, message) = each(
    ("--blocks 99", "--blocks must be at least 100, since each ball needs one"),
    ("--width 18", "the rack needs --width 19 and --height 10, or more"),
    ("--balls 0", "--balls must be 1 to 8000000 (see --help)"),
    ("--to 1000000001", "--to must be -1000000000 to 1000000000 (see --help)"),
    ("--to -1000000001", "--to must be -1000000000 to 1000000000 (see --help)"),
    ("--to 5 --steps 200", "--to can't be used with --steps (see --help)"),
    ("--load - --balls 100", "--load can't be used with --balls (see --help)"),
    ("--load - --blocks 200", "--load can't be used with --blocks (see --help)"),
    ("--load - --width 64", "--load can't be used with --width (see --help)"),
    ("--load - --height 16", "--load can't be used with --height (see --help)"),
    ("--load - --seed 1 --to 0", "--load can't be used with --seed (see --help)"),
    ("--steps -1", "--steps must be at least 0 (see --help)"),
  )

  with_tool(() => {
    expect run_command(arguments) == CommandResult { exit_code: 2, stderr: "backspin: {message}\n" }
  })
}

test "a rack with too many cells is refused, even if a side is left to its default" with scenarios {
  (arguments, width, height) = each(
    ("--balls 4 --width 65000 --height 1539 --to 0", 65000, 1539),
    ("--balls 1000000 --width 65000 --steps 1", 65000, 1600),
    ("--balls 1000000 --height 15626 --watch", 6400, 15626),
  )

  scenarios.run(main_in_little_memory, autostart: false, () => {
    expect run_command(arguments) == CommandResult {
      exit_code: 2,
      stderr: "backspin: --width {width} times --height {height} is over the limit of 100000000 cells\n",
    }
  })
}

test "a table that's too narrow and has too many cells is refused as too small" with scenarios {
  with_tool(() => {
    expect run_command("--balls 1000000 --width 1998 --height 65000") == CommandResult {
      exit_code: 2,
      stderr: "backspin: the rack needs --width 1999 and --height 1000, or more\n",
    }
  })
}

fn main_with_a_bad_trip() -> u8 {
  command((edit world, steps, display) => Report {
    ..make_trip(edit world, steps, display),
    wrong_bytes: 1,
  })
}

// The real trip is proved never to have a mismatch, so the proofs would still pass if `command`
// returned 0 for one. Only this test would catch that.
test "a mismatch is reported, and exits with 1" with scenarios {
  (arguments, size) = each(("", "3,204"), ("--blocks 125", "2,004"))
  scenarios.run(main_with_a_bad_trip, autostart: false, () => {
    result = run_command(arguments)
    expect result.exit_code == 1 and result.stderr == "" and not result.stdout.contains("OK")
    expect result.stdout.ends_with("\nMISMATCH: 1 of {size} bytes didn't return to the start.\n")
  })
}

test "a reader that goes away ends the run quietly" with scenarios {
  with_tool(() => {
    process = start_command(each("--watch", "--watch --to 200", "--to 200"))
    process.close_output()
    expect process.wait_for_exit(1m) == 141 and process.stderr() == ""
  })
}
