// These tests run the real main on a simulated machine.
import tasks
import server/scenarios { CommandResult, run_command, start_command }

fn with_tool(scene: fn()) { scenarios.run(main, autostart: false, scene) }

fn expect_report(arguments: Str, lines: [Str]) {
  result = run_command(arguments)
  expect result.exit_code == 0 and result.stderr == ""
  expect result.stdout.lines().last_items(lines.size) == lines
}

test "the default run comes back" with scenarios {
  with_tool(() => expect_report("", [
    "Forward:  200 steps, with 285 splits and 274 merges.",
    "          686 of the heap's 3,204 bytes had changed.",
    "Backward: 200 steps, by the inverse rules.",
    "OK: all 3,204 bytes match the start, free list included.",
  ]))
}

test "a full heap turns the run back early" with scenarios {
  with_tool(() => expect_report("--blocks 125", [
    "The heap was too full for step 47, so the run turned back early.",
    "Forward:  46 steps, with 70 splits and 46 merges.",
    "          518 of the heap's 2,004 bytes had changed.",
    "Backward: 46 steps, by the inverse rules.",
    "OK: all 2,004 bytes match the start, free list included.",
  ]))
}

test "the smallest run works" with scenarios {
  with_tool(() => expect_report("-n 1 -b 1 -s 0 --width 1 --height 1", [
    "Forward:  0 steps, with 0 splits and 0 merges.",
    "          0 of the heap's 20 bytes had changed.",
    "Backward: 0 steps, by the inverse rules.",
    "OK: all 20 bytes match the start, free list included.",
  ]))
}

fn main_with_a_bad_trip() -> u8 {
  command(options => Report { ..make_trip(options), wrong_bytes: 1 })
}

test "a mismatch is reported, and exits with 1" with scenarios {
  (arguments, size) = each(("", "3,204"), ("--blocks 125", "2,004"))
  scenarios.run(main_with_a_bad_trip, autostart: false, () => {
    result = run_command(arguments)
    expect result.exit_code == 1 and result.stderr == "" and not result.stdout.contains("OK")
    expect result.stdout.ends_with("\nMISMATCH: 1 of {size} bytes didn't return to the start.\n")
  })
}

fn main_in_little_memory() -> u8 {
  command(options => {
    tasks.isolated(
      limits: tasks.Limits { memory: 16 << 10 },
      () => make_trip(options),
    ) catch tasks.StopReport(stop) {
      panic("the trip was stopped: {stop}")
    }
  })
}

test "the command and its pictures keep nothing from step to step" with scenarios {
  scenarios.run(main_in_little_memory, autostart: false, () => {
    result = run_command("--balls 9 --width 6 --height 5 --steps 50000")
    expect result.exit_code == 0 and result.stdout.contains("\nBackward: 50,000 steps")
  })
}

test "an animation keeps no frames" with scenarios {
  scenarios.run(main_in_little_memory, autostart: false, () => {
    arguments = "--balls 9 --width 6 --height 5 --steps 2000 --watch"
    result = run_command(arguments, has_terminal: each(false, true))
    expect result.exit_code == 0 and result.stdout.contains("\nBackward: 2,000 steps")
  })
}

test "options that can't work are refused" with scenarios {
  (arguments, message) = each(
    ("--blocks 99", "--blocks must be at least 100, since each ball needs one"),
    ("--width 18", "the rack needs --width 19 and --height 10, or more"),
    ("--balls 0", "--balls must be 1 to 8000000 (see --help)"),
    ("--to 1000000001", "--to must be -1000000000 to 1000000000 (see --help)"),
    ("--to -1000000001", "--to must be -1000000000 to 1000000000 (see --help)"),
    ("--to 5 --steps 200", "--to can't be used with --steps (see --help)"),
    ("--steps -1", "--steps must be at least 0 (see --help)"),
  )

  with_tool(() => {
    expect run_command(arguments) == CommandResult { exit_code: 2, stderr: "backspin: {message}\n" }
  })
}

test "help is printed, and nothing is run" with scenarios {
  with_tool(() => {
    result = run_command(each("--help", "-h"))
    expect result.exit_code == 0 and result.stderr == ""
    expect result.stdout.starts_with("usage: backspin [options]\nRuns billiard balls forward")
    expect result.stdout.ends_with("\n  -h, --help\n")
  })
}

fn titles(output: Str) -> List<Str> { output.lines().filter(line => line.contains(", at step ")) }

test "a plain run draws three pictures, and the last matches the first" with scenarios {
  with_tool(() => {
    output = run_command("-s 30").stdout
    expect titles(output)
      == ["The start, at step 0", "The turning point, at step 30", "Back again, at step 0"]
    pictures = output.split_text("\n\n").map(picture => picture.cut('\n').1)
    expect pictures[0] == pictures[2] and pictures[0] != pictures[1]
  })
}

test "watching through a pipe prints every step as plain text" with scenarios {
  with_tool(() => {
    output = run_command("--watch -s 1").stdout
    expect not output.contains("\u{1b}")
    expect titles(output) == [
      "The start, at step 0",
      "Running forward, at step 1",
      "The turning point, at step 1",
      "Running backward, at step 0",
      "Back again, at step 0",
    ]
  })
}

test "watching on a terminal draws each frame over the last, at the chosen pace" with scenarios {
  with_tool(() => {
    process = start_command("--watch -s 3 --delay 1s", has_terminal: true)
    expect process.wait_for_exit(80s) is none
    expect process.wait_for_exit(2s) == 0
    expect process.terminal_output().count("\u{1b}[H") == 9
    expect process.terminal_output().contains("OK: all 3,204 bytes match")
  })
}

// The lines of each frame that an animation draws in a window of this size.
fn frames_in_window(arguments: Str, columns: Int, rows: Int) -> List<List<Text>> {
  process = start_command("--watch {arguments}", has_terminal: true)
  process.resize(columns, rows)
  expect process.wait_for_exit(1m) == 0
  output = process.terminal_output()
  frames = output.split_text("\u{1b}[H").list()
  frames[1..].map(frame => {
    without_escapes(frame.cut_text("\u{1b}[J").0).lines().map(line => "{line}")
  })
}

fn without_escapes(output: Str) -> Text {
  var text = "", is_escape = false
  for char in output.chars {
    if char == '\u{1b}' { is_escape = true }
    if not is_escape { text.push_char(char) }
    if char is 'm' | 'K' { is_escape = false }
  }

  text
}

type Columns = Int where 1 <= it <= 140
type Rows = Int where 1 <= it <= 30
type SomeBalls = Int where 1 <= it <= 1500

// A line that wraps or a frame that fills the last row would scroll the title away, and a character
// in the last column would be erased. A window of one column has no other.
test "every frame of an animation fits its window" (columns: Columns, rows: Rows, balls: SomeBalls)
    with scenarios {
  with_tool(() => {
    frames = frames_in_window("-s 1 -n {balls}", columns, rows)
    expect frames.size == 5
    for frame in frames {
      expect frame.size < rows and frame.all(line => line.char_count() <= max(columns - 1, 1))
      if rows >= 9 and columns >= 12 { expect frame.any(line => line.starts_with("Heap:")) }
    }
  })
}

test "a narrow window gets a shorter caption, with no number cut in two" with scenarios {
  with_tool(() => {
    frame = frames_in_window("-s 0", columns: 50, rows: 24)[0]
    expect frame[19] == "Heap: 100 of 200 in use. Free list: 100 → 101 → …"
  })
}

test "a short window shows the top of each frame" with scenarios {
  with_tool(() => {
    frame = frames_in_window("-s 0", columns: 80, rows: 8)[0]
    expect frame.size == 7 and frame[0] == "The start, at step 0"
  })
}

test "a reader that goes away ends the run quietly" with scenarios {
  with_tool(() => {
    process = start_command(each("--watch", "--watch --to 200", "--to 200"))
    process.close_output()
    expect process.wait_for_exit(1m) == 141 and process.stderr() == ""
  })
}

const six_at_150 = """
  table 7 4
  step 150
  blocks 12
  ball 0 3 3 0 red 1 down 12
  ball 1 0 3 2 yellow 6 across 14
  ball 2 0 1 4 yellow 5 across 10
  ball 4 5 3 8 green 9 across 6
  ball 5 2 1 10 green 11 across 13
  free 7-8 3 6 9-11

  """

test "a one-way run prints only the snapshot" with scenarios {
  with_tool(() => {
    expect run_command("--balls 6 --width 7 --height 4 --to 150")
      == CommandResult { stdout: six_at_150 }
  })
}

test "watching a one-way run shows frames, and no snapshot" with scenarios {
  with_tool(() => {
    result = run_command("--watch --to 2")
    expect result.exit_code == 0 and not result.stdout.contains("table")
    expect titles(result.stdout)
      == ["The start, at step 0", "Running forward, at step 1", "Running forward, at step 2"]
  })
}

test "a full heap ends a one-way run with the last whole step's output" with scenarios {
  arguments = each("--blocks 125", "--blocks 125 --watch")
  with_tool(() => {
    last_whole = run_command("{arguments} --to 46")
    expect last_whole.exit_code == 0
    expect run_command("{arguments} --to 1000000000") == CommandResult {
      exit_code: 4,
      stdout: last_whole.stdout,
      stderr: "backspin: the heap was too full for step 47\n",
    }
  })
}
