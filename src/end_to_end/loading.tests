// The texts that --load accepts, and how it refuses the others.
import server/scenarios { CommandResult, run_command, write_file }
import ../main { main_in_little_memory, with_tool }
import ./common { six_at_150 }

test "a collision can be set up by hand" with scenarios {
  text = "# Two reds are about to merge.\r\ntable 6 4\r\nstep 0\nblocks  7\n\nball 3 1 1 7 red\nball 0\t2 1 9 red  # the passenger\nball 6 4 2 0 blue\nfree 4 5 1-2"
  with_tool(() => {
    write_file("pair.txt", each("", "\u{feff}") + text)
    expect run_command("--load pair.txt --to 1") == CommandResult {
      stdout: "table 6 4\nstep 1\nblocks 7\nball 3 1 2 7 red 9 down 0\nball 6 3 1 0 blue\nfree 0 4-5 1-2\n",
    }
  })
}

test "balls meet head on, side by side and in a crowd, in a loosely written snapshot"
    with scenarios {
  text = """
    table 08 4
    step 00
    blocks 8
    # Head on.
    ball 0 1 1 1 red
    ball 1 2 2 2 red
    # Side by side, in two colors.
    ball 2 3 1 3 red
    ball 3 4 1 004 blue
    # A crowd, which leaves no room to split.
    ball 4 5 1 5 green 9 across 14
    ball 5 6 1 6 green
    free 7 6
    """

  stdout = """
    table 8 4
    step 1
    blocks 8
    ball 0 2 1 1 red
    ball 1 1 2 2 red
    ball 2 3 2 3 red
    ball 3 4 2 4 blue
    ball 4 6 2 5 green 9 across 0
    ball 5 5 2 6 green
    free 7 6

    """

  with_tool(() => {
    write_file("meetings.txt", "\u{feff}{text}\r")
    expect run_command("--load meetings.txt --to 1") == CommandResult { stdout }
  })
}

test "a snapshot with CRLF may end anywhere in its last line's ending" with scenarios {
  input = six_at_150.trim_end().replace("\n", "\r\n") + each("", "\r", "\r\n")
  with_tool(() => {
    expect run_command("--load - --to 150", input) == CommandResult { stdout: six_at_150 }
  })
}

test "bytes that aren't UTF-8 are only allowed in a comment" with scenarios {
  (start, latin) = ("table 1 1\nstep 0\nblocks 1\nball 0 0 0 0 red", [u8(0xe9)])
  with_tool(() => {
    expect run_command("--load - --to 0", input: concat([start, "#", latin, "\nfree"]))
      == CommandResult { stdout: "{start}\nfree\n" }
    expect run_command("--load - --to 0", input: concat([start, latin, "\nfree"])).exit_code == 2
  })
}

test "a wrong snapshot is refused with no output, and every line is counted" with scenarios {
  (text, message) = each(
    (
      "# Block 1 is both in use and free.\ntable 6 4\nstep 0\nblocks 4\n\nball 1 1 1 7 red\nfree 0-3\n",
      "line 7: block 1 is named twice",
    ),
    (
      "table 6 4\r\n\r\nstep 0\r\nblocks 3\r\nball 0 1 1 7 red 9 down 3\r\n# The next ball has the passenger's number.\r\nball 1 4 2 9 blue\r\nfree 5\r\n",
      "line 7: the number 9 is used twice",
    ),
    ("\r\n\r\nstep 0", "line 3: expected a `table` line"),
    ("table 6 4\nstep 0\n", "the snapshot ends early: expected a `blocks` line"),
    ("", "the snapshot ends early: expected a `table` line"),
  )

  with_tool(() => {
    write_file("wrong.txt", text)
    expect run_command("--load wrong.txt {each("", "--to 0", "--watch")}")
      == CommandResult { exit_code: 2, stderr: "backspin: {message}\n" }
  })
}

test "a snapshot whose free list is only in a comment ends early" with scenarios {
  input = "table 6 4\nstep 0\nblocks 2\nball 0 1 1 7 red\n# free 1\n"
  with_tool(() => {
    expect run_command("--load - --to 0", input) == CommandResult {
      exit_code: 2,
      stderr: "backspin: the snapshot ends early: expected a `ball` or `free` line\n",
    }
  })
}

test "a snapshot with too many cells is refused at its table line" with scenarios {
  (text, line) = each(
    ("table 65000 65000\nstep 0\nblocks 1\nfree 0\n", 1),
    (
      "# One column too many, and block 1 is missing.\n\ntable 10001 10000\nstep 0\nblocks 2\nfree 0\n",
      3,
    ),
  )

  scenarios.run(main_in_little_memory, autostart: false, () => {
    write_file("huge.txt", text)
    expect run_command("--load {each("huge.txt --to 0", "-")}", input: text) == CommandResult {
      exit_code: 2,
      stderr: "backspin: line {line}: a table may have at most 100000000 cells\n",
    }
  })
}

test "a snapshot that can't be read isn't taken for lost output" with scenarios {
  with_tool(() => {
    result = run_command(each("--load missing.txt", "--load missing.txt --to 0", "--load ."))
    expect result.exit_code == 2 and result.stdout == ""
    expect result.stderr.starts_with("backspin: can't read the snapshot: ")
  })
}
