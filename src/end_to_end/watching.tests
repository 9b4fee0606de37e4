// The frames of --watch, through a pipe and on a terminal.
import server/scenarios { CommandResult, run_command, start_command, write_file }
import ../main { with_tool }
import ./common { titles }

// The lines of each frame that an animation draws in a window of this size.
fn frames_in_window(arguments: Str, columns: Int, rows: Int) -> List<List<Text>> {
  process = start_command("--watch {arguments}", has_terminal: true)
  process.resize(columns, rows)
  expect process.wait_for_exit(1m) == 0
  output = process.terminal_output()
  frames = output.split_text("\u{1b}[H").list()
  frames[1..].map(frame => {
    without_escapes(frame.cut_text("\u{1b}[J").0).lines().map(line => "{line}")
  })
}

fn without_escapes(output: Str) -> Text {
  var text = "", is_escape = false
  for char in output.chars {
    if char == '\u{1b}' { is_escape = true }
    if not is_escape { text.push_char(char) }
    if char is 'm' | 'K' { is_escape = false }
  }

  text
}

type Columns = Int where 1 <= it <= 140
type Rows = Int where 1 <= it <= 30
type SomeBalls = Int where 1 <= it <= 1500

test "watching through a pipe prints every step as plain text" with scenarios {
  with_tool(() => {
    output = run_command("--watch -s 1").stdout
    expect not output.contains("\u{1b}")
    expect titles(output) == [
      "The start, at step 0",
      "Running forward, at step 1",
      "The turning point, at step 1",
      "Running backward, at step 0",
      "Back again, at step 0",
    ]
  })
}

test "a watched round trip shows each step, both ways, and then the report" with scenarios {
  stdout = """
    The start, at step 0
    ┌────┐
    │ o  │
    │ @@ │
    │    │
    └────┘
    Heap: 3 of 6 in use. Free list: 3 → 4 → 5
    o@@___

    Running forward, at step 1
    ┌────┐
    │  o │
    │    │
    │ @@ │
    └────┘
    Heap: 3 of 6 in use. Free list: 3 → 4 → 5
    o@@___

    Running forward, at step 2
    ┌────┐
    │    │
    │   o│
    │ @@ │
    └────┘
    Heap: 3 of 6 in use. Free list: 3 → 4 → 5
    o@@___

    The turning point, at step 2
    ┌────┐
    │    │
    │   o│
    │ @@ │
    └────┘
    Heap: 3 of 6 in use. Free list: 3 → 4 → 5
    o@@___

    Running backward, at step 1
    ┌────┐
    │  o │
    │    │
    │ @@ │
    └────┘
    Heap: 3 of 6 in use. Free list: 3 → 4 → 5
    o@@___

    Running backward, at step 0
    ┌────┐
    │ o  │
    │ @@ │
    │    │
    └────┘
    Heap: 3 of 6 in use. Free list: 3 → 4 → 5
    o@@___

    Back again, at step 0
    ┌────┐
    │ o  │
    │ @@ │
    │    │
    └────┘
    Heap: 3 of 6 in use. Free list: 3 → 4 → 5
    o@@___

    Forward:  2 steps, with 0 splits and 0 merges.
              5 of the heap's 100 bytes had changed.
    Backward: 2 steps, by the inverse rules.
    OK: all 100 bytes match the start, free list included.

    """

  with_tool(() => {
    expect run_command("--balls 3 --width 4 --height 3 --seed 5 --steps 2 --watch")
      == CommandResult { stdout }
  })
}

test "watching a one-way run shows frames, and no snapshot" with scenarios {
  with_tool(() => {
    result = run_command("--watch --to 2")
    expect result.exit_code == 0 and not result.stdout.contains("table")
    expect titles(result.stdout)
      == ["The start, at step 0", "Running forward, at step 1", "Running forward, at step 2"]
  })
}

test "a snapshot can be watched as it runs backward" with scenarios {
  stdout = """
    The start, at step 1
    ┌──────┐
    │      │
    │      │
    │ @    │
    │      │
    └──────┘
    Heap: 1 of 5 in use. Free list: 0 → 4 → 1 …
    ___@_

    Running backward, at step 0
    ┌──────┐
    │      │
    │ oo   │
    │      │
    │      │
    └──────┘
    Heap: 2 of 5 in use. Free list: 4 → 1 → 2
    o__o_

    Running backward, at step -1
    ┌──────┐
    │o  o  │
    │      │
    │      │
    │      │
    └──────┘
    Heap: 2 of 5 in use. Free list: 4 → 1 → 2
    o__o_


    """

  with_tool(() => {
    write_file(
      "merged.txt",
      "table 6 4\nstep 1\nblocks 5\nball 3 1 2 7 red 9 down 0\nfree 0 4 1-2\n",
    )
    expect run_command("--load merged.txt --to -1 --watch") == CommandResult { stdout }
  })
}

test "watching on a terminal draws each frame over the last, at the chosen pace" with scenarios {
  with_tool(() => {
    process = start_command("--watch -s 3 --delay 1s", has_terminal: true)
    expect process.wait_for_exit(80s) is none
    expect process.wait_for_exit(2s) == 0
    expect process.terminal_output().count("\u{1b}[H") == 9
    expect process.terminal_output().contains("OK: all 3,204 bytes match")
  })
}

// A line that wraps or a frame that fills the last row would scroll the title away, and a character
// in the last column would be erased. A window of one column has no other.
test "every frame of an animation fits its window" (columns: Columns, rows: Rows, balls: SomeBalls)
    with scenarios {
  with_tool(() => {
    frames = frames_in_window("-s 1 -n {balls}", columns, rows)
    expect frames.size == 5
    for frame in frames {
      expect frame.size < rows and frame.all(line => line.char_count() <= max(columns - 1, 1))
      if rows >= 9 and columns >= 12 { expect frame.any(line => line.starts_with("Heap:")) }
    }
  })
}

test "a narrow window gets a shorter caption, with no number cut in two" with scenarios {
  with_tool(() => {
    frame = frames_in_window("-s 0", columns: 50, rows: 24)[0]
    expect frame[19] == "Heap: 100 of 200 in use. Free list: 100 → 101 → …"
  })
}

test "a short window shows the top of each frame" with scenarios {
  with_tool(() => {
    frame = frames_in_window("-s 0", columns: 80, rows: 8)[0]
    expect frame.size == 7 and frame[0] == "The start, at step 0"
  })
}
