// The texts that --load accepts, and how it refuses the others.
import server/scenarios { CommandResult, run_command, write_file }
import ../main { whole_main_in_little_memory, with_tool }
import ./common { six_at_150 }

test "a collision can be set up by hand" with scenarios {
  text = "# Two reds are about to merge.\r\ntable 6 4\r\nstep 0\nblocks  7\n\nball 3 1 1 7 red\nball 0\t2 1 9 red  # the passenger\nball 6 4 2 0 blue\nfree 4 5 1-2"
  with_tool(() => {
    write_file("pair.txt", each("", "\u{feff}") + text)
    expect run_command("--load pair.txt --to 1") == CommandResult {
      stdout: "table 6 4\nstep 1\nblocks 7\nball 3 1 2 7 red 9 down 0\nball 6 3 1 0 blue\nfree 0 4-5 1-2\n",
    }
  })
}

test "a snapshot with CRLF may end anywhere in its last line's ending" with scenarios {
  input = six_at_150.trim_end().replace("\n", "\r\n") + each("", "\r", "\r\n")
  with_tool(() => {
    expect run_command("--load - --to 150", input) == CommandResult { stdout: six_at_150 }
  })
}

test "bytes that aren't UTF-8 are only allowed in a comment" with scenarios {
  (start, latin) = ("table 1 1\nstep 0\nblocks 1\nball 0 0 0 0 red", [u8(0xe9)])
  with_tool(() => {
    expect run_command("--load - --to 0", input: concat([start, "#", latin, "\nfree"]))
      == CommandResult { stdout: "{start}\nfree\n" }
    expect run_command("--load - --to 0", input: concat([start, latin, "\nfree"])).exit_code == 2
  })
}

test "a wrong snapshot is refused with no output, and every line is counted" with scenarios {
  (text, message) = each(
    (
      "# Block 1 is both in use and free.\ntable 6 4\nstep 0\nblocks 4\n\nball 1 1 1 7 red\nfree 0-3\n",
      "line 7: block 1 is named twice",
    ),
    ("\r\n\r\nstep 0", "line 3: expected a `table` line"),
    ("table 6 4\nstep 0\n", "the snapshot ends early: expected a `blocks` line"),
    ("", "the snapshot ends early: expected a `table` line"),
  )

  with_tool(() => {
    write_file("wrong.txt", text)
    expect run_command("--load wrong.txt {each("", "--to 0", "--watch")}")
      == CommandResult { exit_code: 2, stderr: "backspin: {message}\n" }
  })
}

test "a snapshot with too many cells is refused at its table line" with scenarios {
  (text, line) = each(
    ("table 65000 65000\nstep 0\nblocks 1\nfree 0\n", 1),
    (
      "# One column too many, and block 1 is missing.\n\ntable 10001 10000\nstep 0\nblocks 2\nfree 0\n",
      3,
    ),
  )

  scenarios.run(whole_main_in_little_memory, autostart: false, () => {
    write_file("huge.txt", text)
    expect run_command("--load {each("huge.txt --to 0", "-")}", input: text) == CommandResult {
      exit_code: 2,
      stderr: "backspin: line {line}: a table may have at most 100000000 cells\n",
    }
  })
}

test "a snapshot that can't be read isn't taken for lost output" with scenarios {
  with_tool(() => {
    result = run_command(each("--load missing.txt", "--load missing.txt --to 0", "--load ."))
    expect result.exit_code == 2 and result.stdout == ""
    expect result.stderr.starts_with("backspin: can't read the snapshot: ")
  })
}
