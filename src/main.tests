// These tests run the real main on a simulated machine.
import io
import sim
import tasks
import server/scenarios { CommandResult, run_command, start_command, write_file }

fn with_tool(scene: fn()) { scenarios.run(main, autostart: false, scene) }

fn expect_report(arguments: Str, lines: [Str]) {
  result = run_command(arguments)
  expect result.exit_code == 0 and result.stderr == ""
  expect result.stdout.lines().last_items(lines.size) == lines
}

test "the default run comes back" with scenarios {
  with_tool(() => expect_report("", [
    "Forward:  200 steps, with 285 splits and 274 merges.",
    "          686 of the heap's 3,204 bytes had changed.",
    "Backward: 200 steps, by the inverse rules.",
    "OK: all 3,204 bytes match the start, free list included.",
  ]))
}

test "a full heap turns the run back early" with scenarios {
  with_tool(() => expect_report("--blocks 125", [
    "The heap was too full for step 47, so the run turned back early.",
    "Forward:  46 steps, with 70 splits and 46 merges.",
    "          518 of the heap's 2,004 bytes had changed.",
    "Backward: 46 steps, by the inverse rules.",
    "OK: all 2,004 bytes match the start, free list included.",
  ]))
}

test "the smallest run works" with scenarios {
  with_tool(() => expect_report("-n 1 -b 1 -s 0 --width 1 --height 1", [
    "Forward:  0 steps, with 0 splits and 0 merges.",
    "          0 of the heap's 20 bytes had changed.",
    "Backward: 0 steps, by the inverse rules.",
    "OK: all 20 bytes match the start, free list included.",
  ]))
}

fn main_with_a_bad_trip() -> u8 {
  command(options => Report { ..make_trip(options), wrong_bytes: 1 })
}

test "a mismatch is reported, and exits with 1" with scenarios {
  (arguments, size) = each(("", "3,204"), ("--blocks 125", "2,004"))
  scenarios.run(main_with_a_bad_trip, autostart: false, () => {
    result = run_command(arguments)
    expect result.exit_code == 1 and result.stderr == "" and not result.stdout.contains("OK")
    expect result.stdout.ends_with("\nMISMATCH: 1 of {size} bytes didn't return to the start.\n")
  })
}

fn main_in_little_memory() -> u8 {
  command(options => {
    tasks.isolated(
      limits: tasks.Limits { memory: 16 << 10 },
      () => make_trip(options),
    ) catch tasks.StopReport(stop) {
      panic("the trip was stopped: {stop}")
    }
  })
}

test "the command and its pictures keep nothing from step to step" with scenarios {
  scenarios.run(main_in_little_memory, autostart: false, () => {
    result = run_command("--balls 9 --width 6 --height 5 --steps 50000")
    expect result.exit_code == 0 and result.stdout.contains("\nBackward: 50,000 steps")
  })
}

test "an animation keeps no frames" with scenarios {
  scenarios.run(main_in_little_memory, autostart: false, () => {
    arguments = "--balls 9 --width 6 --height 5 --steps 2000 --watch"
    result = run_command(arguments, has_terminal: each(false, true))
    expect result.exit_code == 0 and result.stdout.contains("\nBackward: 2,000 steps")
  })
}

fn whole_main_in_little_memory() -> u8 {
  tasks.isolated(limits: tasks.Limits { memory: 16 << 10 }, () => main()) catch stop {
    panic("the run was stopped: {stop}")
  }
}

test "a one-way run keeps nothing from step to step" with scenarios {
  target = each(50_000, -50_000)
  scenarios.run(whole_main_in_little_memory, autostart: false, () => {
    result = run_command("--balls 9 --width 6 --height 5 --to {target}")
    expect result.exit_code == 0 and result.stdout.contains("\nstep {target}\n")
  })
}

test "options that can't work are refused" with scenarios {
  (arguments, message) = each(
    ("--blocks 99", "--blocks must be at least 100, since each ball needs one"),
    ("--width 18", "the rack needs --width 19 and --height 10, or more"),
    ("--balls 0", "--balls must be 1 to 8000000 (see --help)"),
    ("--to 1000000001", "--to must be -1000000000 to 1000000000 (see --help)"),
    ("--to -1000000001", "--to must be -1000000000 to 1000000000 (see --help)"),
    ("--to 5 --steps 200", "--to can't be used with --steps (see --help)"),
    ("--load - --balls 100", "--load can't be used with --balls (see --help)"),
    ("--load - --blocks 200", "--load can't be used with --blocks (see --help)"),
    ("--load - --width 64", "--load can't be used with --width (see --help)"),
    ("--load - --height 16", "--load can't be used with --height (see --help)"),
    ("--load - --seed 1 --to 0", "--load can't be used with --seed (see --help)"),
    ("--steps -1", "--steps must be at least 0 (see --help)"),
  )

  with_tool(() => {
    expect run_command(arguments) == CommandResult { exit_code: 2, stderr: "backspin: {message}\n" }
  })
}

test "help is printed, and nothing is run" with scenarios {
  with_tool(() => {
    result = run_command(each("--help", "-h"))
    expect result.exit_code == 0 and result.stderr == ""
    expect result.stdout.starts_with("usage: backspin [options]\nRuns billiard balls forward")
    expect result.stdout.contains("\n  --load FILE ") and result.stdout.contains("\n  --to STEP ")
    expect result.stdout.contains("\n  --cue COLUMN,ROW ")
    expect result.stdout.contains(" at most {world.max_cells} cells ")
    expect result.stdout.ends_with("\n  -h, --help\n")
  })
}

test "the help says that --load only reads" with scenarios {
  with_tool(() => {
    expect run_command("--help").stdout.lines().first_where(line => line.starts_with("  --load "))
      == "  --load FILE       start from a snapshot instead of the rack (- for standard input)"
  })
}

fn titles(output: Str) -> List<Str> { output.lines().filter(line => line.contains(", at step ")) }

test "a plain run draws three pictures, and the last matches the first" with scenarios {
  with_tool(() => {
    output = run_command("-s 30").stdout
    expect titles(output)
      == ["The start, at step 0", "The turning point, at step 30", "Back again, at step 0"]
    pictures = output.split_text("\n\n").map(picture => picture.cut('\n').1)
    expect pictures[0] == pictures[2] and pictures[0] != pictures[1]
  })
}

test "watching through a pipe prints every step as plain text" with scenarios {
  with_tool(() => {
    output = run_command("--watch -s 1").stdout
    expect not output.contains("\u{1b}")
    expect titles(output) == [
      "The start, at step 0",
      "Running forward, at step 1",
      "The turning point, at step 1",
      "Running backward, at step 0",
      "Back again, at step 0",
    ]
  })
}

test "watching on a terminal draws each frame over the last, at the chosen pace" with scenarios {
  with_tool(() => {
    process = start_command("--watch -s 3 --delay 1s", has_terminal: true)
    expect process.wait_for_exit(80s) is none
    expect process.wait_for_exit(2s) == 0
    expect process.terminal_output().count("\u{1b}[H") == 9
    expect process.terminal_output().contains("OK: all 3,204 bytes match")
  })
}

// The lines of each frame that an animation draws in a window of this size.
fn frames_in_window(arguments: Str, columns: Int, rows: Int) -> List<List<Text>> {
  process = start_command("--watch {arguments}", has_terminal: true)
  process.resize(columns, rows)
  expect process.wait_for_exit(1m) == 0
  output = process.terminal_output()
  frames = output.split_text("\u{1b}[H").list()
  frames[1..].map(frame => {
    without_escapes(frame.cut_text("\u{1b}[J").0).lines().map(line => "{line}")
  })
}

fn without_escapes(output: Str) -> Text {
  var text = "", is_escape = false
  for char in output.chars {
    if char == '\u{1b}' { is_escape = true }
    if not is_escape { text.push_char(char) }
    if char is 'm' | 'K' { is_escape = false }
  }

  text
}

type Columns = Int where 1 <= it <= 140
type Rows = Int where 1 <= it <= 30
type SomeBalls = Int where 1 <= it <= 1500

// A line that wraps or a frame that fills the last row would scroll the title away, and a character
// in the last column would be erased. A window of one column has no other.
test "every frame of an animation fits its window" (columns: Columns, rows: Rows, balls: SomeBalls)
    with scenarios {
  with_tool(() => {
    frames = frames_in_window("-s 1 -n {balls}", columns, rows)
    expect frames.size == 5
    for frame in frames {
      expect frame.size < rows and frame.all(line => line.char_count() <= max(columns - 1, 1))
      if rows >= 9 and columns >= 12 { expect frame.any(line => line.starts_with("Heap:")) }
    }
  })
}

test "a narrow window gets a shorter caption, with no number cut in two" with scenarios {
  with_tool(() => {
    frame = frames_in_window("-s 0", columns: 50, rows: 24)[0]
    expect frame[19] == "Heap: 100 of 200 in use. Free list: 100 → 101 → …"
  })
}

test "a short window shows the top of each frame" with scenarios {
  with_tool(() => {
    frame = frames_in_window("-s 0", columns: 80, rows: 8)[0]
    expect frame.size == 7 and frame[0] == "The start, at step 0"
  })
}

test "a reader that goes away ends the run quietly" with scenarios {
  with_tool(() => {
    process = start_command(each("--watch", "--watch --to 200", "--to 200"))
    process.close_output()
    expect process.wait_for_exit(1m) == 141 and process.stderr() == ""
  })
}

const six_at_150 = """
  table 7 4
  step 150
  blocks 12
  ball 0 3 3 0 red 1 down 12
  ball 1 0 3 2 yellow 6 across 14
  ball 2 0 1 4 yellow 5 across 10
  ball 4 5 3 8 green 9 across 6
  ball 5 2 1 10 green 11 across 13
  free 7-8 3 6 9-11

  """

test "a one-way run prints only the snapshot" with scenarios {
  with_tool(() => {
    expect run_command("--balls 6 --width 7 --height 4 --to 150")
      == CommandResult { stdout: six_at_150 }
  })
}

test "watching a one-way run shows frames, and no snapshot" with scenarios {
  with_tool(() => {
    result = run_command("--watch --to 2")
    expect result.exit_code == 0 and not result.stdout.contains("table")
    expect titles(result.stdout)
      == ["The start, at step 0", "Running forward, at step 1", "Running forward, at step 2"]
  })
}

test "a full heap ends a one-way run with the last whole step's output" with scenarios {
  arguments = each("--blocks 125", "--blocks 125 --watch")
  with_tool(() => {
    last_whole = run_command("{arguments} --to 46")
    expect last_whole.exit_code == 0
    expect run_command("{arguments} --to 1000000000") == CommandResult {
      exit_code: 4,
      stdout: last_whole.stdout,
      stderr: "backspin: the heap was too full for step 47\n",
    }
  })
}

test "another run takes a snapshot back to the rack" with scenarios {
  racked = """
    table 7 4
    step 0
    blocks 12
    ball 0 3 0 0 red 1 down 8
    ball 1 2 1 2 yellow
    ball 2 3 1 4 yellow 5 across 1
    ball 3 4 1 6 yellow
    ball 4 2 2 8 green 9 down 13
    ball 5 3 2 10 green 11 down 10
    free 6-11

    """

  with_tool(() => {
    expect run_command("--load - --to 0", input: six_at_150) == CommandResult { stdout: racked }
    expect run_command("--balls 6 --width 7 --height 4 --to 0") == CommandResult { stdout: racked }
  })
}

test "a collision can be set up by hand" with scenarios {
  text = "# Two reds are about to merge.\r\ntable 6 4\r\nstep 0\nblocks  7\n\nball 3 1 1 7 red\nball 0\t2 1 9 red  # the passenger\nball 6 4 2 0 blue\nfree 4 5 1-2"
  with_tool(() => {
    write_file("pair.txt", each("", "\u{feff}") + text)
    expect run_command("--load pair.txt --to 1") == CommandResult {
      stdout: "table 6 4\nstep 1\nblocks 7\nball 3 1 2 7 red 9 down 0\nball 6 3 1 0 blue\nfree 0 4-5 1-2\n",
    }
  })
}

test "a snapshot with CRLF may end anywhere in its last line's ending" with scenarios {
  input = six_at_150.trim_end().replace("\n", "\r\n") + each("", "\r", "\r\n")
  with_tool(() => {
    expect run_command("--load - --to 150", input) == CommandResult { stdout: six_at_150 }
  })
}

test "the heap can fill on the way backward" with scenarios {
  with_tool(() => {
    write_file("tight.txt", "table 6 4\nstep 1\nblocks 1\nball 0 2 1 7 blue 9 across 3\nfree\n")
    expect run_command("--load tight.txt --to -10") == CommandResult {
      exit_code: 4,
      stdout: "table 6 4\nstep -2\nblocks 1\nball 0 0 1 7 blue 9 across 0\nfree\n",
      stderr: "backspin: the heap was too full for step -3\n",
    }
  })
}

test "a round trip from a snapshot names the table's steps, and counts its own" with scenarios {
  stdout = """
    The start, at step 1,000
    ┌──────┐
    │      │
    │ @    │
    │      │
    │      │
    └──────┘
    Heap: 1 of 1 in use. No block is free.
    @

    The turning point, at step 1,002
    ┌──────┐
    │      │
    │   @  │
    │      │
    │      │
    └──────┘
    Heap: 1 of 1 in use. No block is free.
    @

    Back again, at step 1,000
    ┌──────┐
    │      │
    │ @    │
    │      │
    │      │
    └──────┘
    Heap: 1 of 1 in use. No block is free.
    @

    The heap was too full for step 1,003, so the run turned back early.
    Forward:  2 steps, with 0 splits and 0 merges.
              2 of the heap's 20 bytes had changed.
    Backward: 2 steps, by the inverse rules.
    OK: all 20 bytes match the start, free list included.

    """

  with_tool(() => {
    write_file("late.txt", "table 6 4\nstep 1000\nblocks 1\nball 0 1 1 7 blue 9 across 12\nfree\n")
    expect run_command("--load late.txt --steps 10") == CommandResult { stdout }
    expect run_command("--load late.txt --to 1010").stderr
      == "backspin: the heap was too full for step 1003\n"
  })
}

test "a snapshot can be watched as it runs backward" with scenarios {
  stdout = """
    The start, at step 1
    ┌──────┐
    │      │
    │      │
    │ @    │
    │      │
    └──────┘
    Heap: 1 of 5 in use. Free list: 0 → 4 → 1 …
    ___@_

    Running backward, at step 0
    ┌──────┐
    │      │
    │ oo   │
    │      │
    │      │
    └──────┘
    Heap: 2 of 5 in use. Free list: 4 → 1 → 2
    o__o_

    Running backward, at step -1
    ┌──────┐
    │o  o  │
    │      │
    │      │
    │      │
    └──────┘
    Heap: 2 of 5 in use. Free list: 4 → 1 → 2
    o__o_


    """

  with_tool(() => {
    write_file(
      "merged.txt",
      "table 6 4\nstep 1\nblocks 5\nball 3 1 2 7 red 9 down 0\nfree 0 4 1-2\n",
    )
    expect run_command("--load merged.txt --to -1 --watch") == CommandResult { stdout }
  })
}

test "a table with no balls makes the usual round trip, even from the last step" with scenarios {
  with_tool(() => {
    write_file("empty.txt", "table 6 4\nstep 1000000000\nblocks 2\nfree 0-1\n")
    expect_report("--load empty.txt", [
      "Forward:  200 steps, with 0 splits and 0 merges.",
      "          0 of the heap's 36 bytes had changed.",
      "Backward: 200 steps, by the inverse rules.",
      "OK: all 36 bytes match the start, free list included.",
    ])
  })
}

test "a wrong snapshot is refused with no output, and every line is counted" with scenarios {
  (text, message) = each(
    (
      "# Block 1 is both in use and free.\ntable 6 4\nstep 0\nblocks 4\n\nball 1 1 1 7 red\nfree 0-3\n",
      "line 7: block 1 is named twice",
    ),
    ("\r\n\r\nstep 0", "line 3: expected a `table` line"),
    ("table 6 4\nstep 0\n", "the snapshot ends early: expected a `blocks` line"),
    ("", "the snapshot ends early: expected a `table` line"),
  )

  with_tool(() => {
    write_file("wrong.txt", text)
    expect run_command("--load wrong.txt {each("", "--to 0", "--watch")}")
      == CommandResult { exit_code: 2, stderr: "backspin: {message}\n" }
  })
}

test "a snapshot with too many cells is refused at its table line" with scenarios {
  (text, line) = each(
    ("table 65000 65000\nstep 0\nblocks 1\nfree 0\n", 1),
    (
      "# One column too many, and block 1 is missing.\n\ntable 10001 10000\nstep 0\nblocks 2\nfree 0\n",
      3,
    ),
  )

  scenarios.run(whole_main_in_little_memory, autostart: false, () => {
    write_file("huge.txt", text)
    expect run_command("--load {each("huge.txt --to 0", "-")}", input: text) == CommandResult {
      exit_code: 2,
      stderr: "backspin: line {line}: a table may have at most 100000000 cells\n",
    }
  })
}

test "a rack with too many cells is refused, even if a side is left to its default" with scenarios {
  (arguments, width, height) = each(
    ("--balls 4 --width 65000 --height 1539 --to 0", 65000, 1539),
    ("--balls 1000000 --width 65000 --steps 1", 65000, 1600),
    ("--balls 1000000 --height 15626 --watch", 6400, 15626),
  )

  scenarios.run(whole_main_in_little_memory, autostart: false, () => {
    expect run_command(arguments) == CommandResult {
      exit_code: 2,
      stderr: "backspin: --width {width} times --height {height} is over the limit of 100000000 cells\n",
    }
  })
}

test "bytes that aren't UTF-8 are only allowed in a comment" with scenarios {
  (start, latin) = ("table 1 1\nstep 0\nblocks 1\nball 0 0 0 0 red", [u8(0xe9)])
  with_tool(() => {
    expect run_command("--load - --to 0", input: concat([start, "#", latin, "\nfree"]))
      == CommandResult { stdout: "{start}\nfree\n" }
    expect run_command("--load - --to 0", input: concat([start, latin, "\nfree"])).exit_code == 2
  })
}

test "a snapshot that can't be read isn't taken for lost output" with scenarios {
  with_tool(() => {
    result = run_command(each("--load missing.txt", "--load missing.txt --to 0", "--load ."))
    expect result.exit_code == 2 and result.stdout == ""
    expect result.stderr.starts_with("backspin: can't read the snapshot: ")
  })
}

// A snapshot that takes several reads to load.
fn row_of_pairs(fuse: Int) -> Text {
  balls = List.filled_by(500, i => "ball {i} {i} 0 {2 * i} red {2 * i + 1} down {fuse}\n")
  "table 500 1\nstep 0\nblocks 500\n{balls.join("")}free\n"
}

fn load_saved() -> CommandResult { run_command("--load saved --to 0") }

// Loads the text again and again, with the change coming before each file operation in turn, and at
// last too late. Returns the results in that order, without repeats.
fn loads_during(saved: Str, change: concurrent fn()) -> List<CommandResult> {
  var results = List<CommandResult>()
  loop {
    write_file("saved", saved)
    (result, changed) = sim.pause_at_file_operation(results.size + 1, 1m, load_saved, _ => {
      scenarios.wait(1s)
      change()
    })

    results.push(result)
    if changed is none { break }
  }

  results.dedup()
  results
}

const refused_as_changed = CommandResult {
  exit_code: 2,
  stderr: "backspin: the snapshot changed while it was being read\n",
}

test "a snapshot that's overwritten during the load is refused" with scenarios {
  (saved, edited) = (row_of_pairs(fuse: 1), row_of_pairs(fuse: 2))
  with_tool(() => {
    expect loads_during(saved, () => write_file("saved", edited))
      == [CommandResult { stdout: edited }, refused_as_changed, CommandResult { stdout: saved }]
  })
}

type Fuse = Int where 0 <= it <= 14
type Percent = Int where 0 <= it <= 99
type Edit = set_fuses(Fuse) | cut_to(Percent) | append(Text)

test "however a file changes, it loads as one of its versions or is refused" (
  fuse: Fuse,
  change: Edit,
) with scenarios {
  saved = row_of_pairs(fuse)
  edited: Text = match change {
    :set_fuses(other) => row_of_pairs(other)
    :cut_to(percent) => saved.first_bytes(saved.size * percent / 100)
    :append(more) => saved + more
  }

  with_tool(() => {
    write_file("saved", edited)
    as_edited = load_saved()
    results = loads_during(saved, () => write_file("saved", edited))
    expect results.first() == as_edited and results.last() == CommandResult { stdout: saved }
    expect results.has(refused_as_changed)
    for result in results[1..results.size - 1] {
      expect result.exit_code == 2 and result.stdout == ""

      // Only lines that have moved can be torn.
      is_torn = change is :set_fuses(_) and edited.size != saved.size
      expect result == refused_as_changed
        or (is_torn and result.stderr.starts_with("backspin: line "))
    }
  })
}

test "a snapshot that's replaced by a rename still loads as the old one" with scenarios {
  (saved, edited) = (row_of_pairs(fuse: 1), row_of_pairs(fuse: 12))
  with_tool(() => {
    results = loads_during(saved, () => {
      write_file("new", edited)
      scenarios.main_host().run_function(() => {
        io.rename("new", "saved") catch e { panic("can't rename: {e}") }
      })
    })

    expect results == [CommandResult { stdout: edited }, CommandResult { stdout: saved }]
  })
}

test "a cue ball joins the rack, whose default heap gets a block for it" with scenarios {
  stdout = """
    table 7 4
    step 0
    blocks 13
    ball 0 3 0 0 red 1 down 8
    ball 1 2 1 2 yellow
    ball 2 3 1 4 yellow 5 across 1
    ball 3 4 1 6 yellow
    ball 4 2 2 8 green 9 down 13
    ball 5 3 2 10 green 11 down 10
    ball 6 6 3 16777215 red
    free 7-12

    """

  with_tool(() => {
    expect run_command("--balls 6 --width 7 --height 4 --cue {each("6,3", "006,03")} --to 0")
      == CommandResult { stdout }
  })
}

test "a cue ball joins a snapshot, whose heap keeps its size" with scenarios {
  with_tool(() => {
    write_file(
      "saved.txt",
      "table 6 4\nstep -7\nblocks 6\nball 3 1 2 7 blue 9 down 4\nfree 1-2 5 0 4\n",
    )
    expect run_command("--load saved.txt --cue 0,0 --to -7") == CommandResult {
      stdout: "table 6 4\nstep -7\nblocks 6\nball 1 0 0 16777215 red\nball 3 1 2 7 blue 9 down 4\nfree 2 5 0 4\n",
    }
  })
}

const one_red = "table 6 4\nstep 0\nblocks 5\nball 3 1 1 7 red\nfree 4 0-2\n"

test "a cue ball merges like any other, and is still there as a passenger" with scenarios {
  merged = "table 6 4\nstep 1\nblocks 5\nball 3 1 2 7 red 16777215 down 0\nfree 4 0-2\n"
  with_tool(() => {
    write_file("one.txt", one_red)
    expect run_command("--load one.txt --cue 2,1 --to 1") == CommandResult { stdout: merged }
    expect run_command("--load - --cue 0,0 {each("", "--to 1", "--watch")}", input: merged)
      == CommandResult {
        exit_code: 2,
        stderr: "backspin: --cue needs the number 16777215, but a ball already has it\n",
      }
  })
}

test "a passenger with the cue ball's number rules out a round trip with one" with scenarios {
  with_tool(() => {
    write_file(
      "cued.txt",
      "table 6 4\nstep 0\nblocks 3\nball 0 1 1 7 red 16777215 down 3\nfree 1-2\n",
    )
    expect run_command("--load cued.txt --cue 4,2 --steps 5") == CommandResult {
      exit_code: 2,
      stderr: "backspin: --cue needs the number 16777215, but a ball already has it\n",
    }
  })
}

test "a cue ball spoils the way back" with scenarios {
  stdout = """
    table 7 4
    step 0
    blocks 12
    ball 0 2 2 0 red
    ball 1 4 2 2 yellow
    ball 2 5 2 4 yellow 5 down 9
    ball 3 1 2 1 red 16777215 down 7
    ball 4 4 3 8 green
    ball 5 3 2 10 green
    ball 6 3 3 6 yellow
    ball 7 6 1 11 green
    ball 8 1 3 9 green
    free 9-11

    """

  with_tool(() => {
    expect run_command("--load - --cue 4,1 --to 0", input: six_at_150) == CommandResult { stdout }
  })
}

test "a round trip starts with the cue ball, and comes back to it" with scenarios {
  stdout = """
    The start, at step 0
    ┌───────┐
    │o  @   │
    │  o@o  │
    │  @@   │
    │       │
    └───────┘
    Heap: 7 of 10 in use. Free list: 7 → 8 → 9
    @o@o@@o___

    The turning point, at step 3
    ┌───────┐
    │@   @  │
    │       │
    │  o@  @│
    │oo     │
    └───────┘
    Heap: 7 of 10 in use. Free list: 7 → 8 → 9
    @o@o@@o___

    Back again, at step 0
    ┌───────┐
    │o  @   │
    │  o@o  │
    │  @@   │
    │       │
    └───────┘
    Heap: 7 of 10 in use. Free list: 7 → 8 → 9
    @o@o@@o___

    Forward:  3 steps, with 0 splits and 0 merges.
              11 of the heap's 164 bytes had changed.
    Backward: 3 steps, by the inverse rules.
    OK: all 164 bytes match the start, free list included.

    """

  arguments = "--balls 6 --width 7 --height 4 --blocks 10 --cue 0,0"
  with_tool(() => {
    expect run_command("{arguments} --steps 3") == CommandResult { stdout }
    expect stdout.starts_with(run_command("{arguments} --watch --to 0").stdout + "The turning")
  })
}

test "a cue ball that can't be placed is refused with no output" with scenarios {
  six = "--balls 6 --width 7 --height 4"
  off_table = "--cue is off the table, whose columns are 0 to 6 and rows 0 to 3"
  (arguments, message) = each(
    ("--load one.txt --cue 1,1", "--cue names a cell that already has a ball"),
    ("{six} --cue 3,0", "--cue names a cell that already has a ball"),
    ("{six} --blocks 6 --cue 0,0", "--cue needs a free block, but the heap has none"),
    ("{six} --cue 7,0", off_table),
    ("{six} --cue 0,4", off_table),
    ("{six} --cue 64999,64999", off_table),
  )

  with_tool(() => {
    write_file("one.txt", one_red)
    expect run_command("{arguments} {each("", "--to 0", "--watch")}")
      == CommandResult { exit_code: 2, stderr: "backspin: {message}\n" }
  })
}

test "a cue ball's place has to be two numbers and a comma" with scenarios {
  value = each(
    "",
    ",",
    "1",
    "1,",
    ",1",
    "1,1,",
    "1,1,1",
    "1,,1",
    "1 1",
    "1, 1",
    " 1,1",
    "1,1 ",
    "+1,1",
    "1,+1",
    "-1,1",
    "1,-0",
    "1.0,1",
    "0x1,1",
    "1_0,1",
    "a,b",
    "١,١",
    "65000,0",
    "0,18446744073709551616",
  )

  with_tool(() => {
    expect run_command("--cue '{value}'") == CommandResult {
      exit_code: 2,
      stderr: "backspin: --cue must be COLUMN,ROW, each 0 to 64999, with only a comma between them (see --help)\n",
    }
  })
}
