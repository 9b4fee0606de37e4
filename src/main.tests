// These tests run the real main on a simulated machine.
import server/scenarios { CommandResult, run_command }

fn with_tool(scene: fn()) { scenarios.run(main, autostart: false, scene) }

fn expect_report(arguments: Str, lines: [Str]) {
  result = run_command(arguments)
  expect result.exit_code == 0 and result.stderr == ""
  expect result.stdout.lines().last_items(lines.size) == lines
}

test "the default run comes back" with scenarios {
  with_tool(() => expect_report("", [
    "Forward:  200 steps, with 285 splits and 274 merges.",
    "          686 of the heap's 3,204 bytes had changed.",
    "Backward: 200 steps, by the inverse rules.",
    "OK: all 3,204 bytes match the start, free list included.",
  ]))
}

test "a full heap turns the run back early" with scenarios {
  with_tool(() => expect_report("--blocks 125", [
    "The heap was too full for step 47, so the run turned back early.",
    "Forward:  46 steps, with 70 splits and 46 merges.",
    "          518 of the heap's 2,004 bytes had changed.",
    "Backward: 46 steps, by the inverse rules.",
    "OK: all 2,004 bytes match the start, free list included.",
  ]))
}

test "the smallest run works" with scenarios {
  with_tool(() => expect_report("-n 1 -b 1 -s 0 --width 1 --height 1", [
    "Forward:  0 steps, with 0 splits and 0 merges.",
    "          0 of the heap's 20 bytes had changed.",
    "Backward: 0 steps, by the inverse rules.",
    "OK: all 20 bytes match the start, free list included.",
  ]))
}

test "options that can't work are refused" with scenarios {
  (arguments, message) = each(
    ("--blocks 99", "--blocks must be at least 100, since each ball needs one"),
    ("--width 18", "the rack needs --width 19 and --height 10, or more"),
    ("--balls 0", "--balls must be 1 to 8000000 (see --help)"),
    ("--steps -1", "--steps must be at least 0 (see --help)"),
  )

  with_tool(() => {
    expect run_command(arguments) == CommandResult { exit_code: 2, stderr: "backspin: {message}\n" }
  })
}
