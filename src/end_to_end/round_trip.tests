// A run forward and back, with its pictures and its report.
import server/scenarios { CommandResult, run_command, write_file }
import ../main { with_tool }
import ./common { expect_report, titles }

test "the default run comes back" with scenarios {
  with_tool(() => expect_report("", [
    "Forward:  200 steps, with 285 splits and 274 merges.",
    "          686 of the heap's 3,204 bytes had changed.",
    "Backward: 200 steps, by the inverse rules.",
    "OK: all 3,204 bytes match the start, free list included.",
  ]))
}

test "a full heap turns the run back early" with scenarios {
  with_tool(() => expect_report("--blocks 125", [
    "The heap was too full for step 47, so the run turned back early.",
    "Forward:  46 steps, with 70 splits and 46 merges.",
    "          518 of the heap's 2,004 bytes had changed.",
    "Backward: 46 steps, by the inverse rules.",
    "OK: all 2,004 bytes match the start, free list included.",
  ]))
}

test "the smallest run works" with scenarios {
  with_tool(() => expect_report("-n 1 -b 1 -s 0 --width 1 --height 1", [
    "Forward:  0 steps, with 0 splits and 0 merges.",
    "          0 of the heap's 20 bytes had changed.",
    "Backward: 0 steps, by the inverse rules.",
    "OK: all 20 bytes match the start, free list included.",
  ]))
}

test "a plain run draws three pictures, and the last matches the first" with scenarios {
  with_tool(() => {
    output = run_command("-s 30").stdout
    expect titles(output)
      == ["The start, at step 0", "The turning point, at step 30", "Back again, at step 0"]
    pictures = output.split_text("\n\n").map(picture => picture.cut('\n').1)
    expect pictures[0] == pictures[2] and pictures[0] != pictures[1]
  })
}

test "a table and a heap that are too large for the screen are shaded" with scenarios {
  stdout = """
    The start, at step 0
    ┌────────────────────────────────────────┐
    │                   ▒                    │
    │                  ▒█▓                   │
    │                 ▒███▓                  │
    │                ▒█████▓                 │
    │               ▒███████▓                │
    │              ▒█████████▓               │
    │             ▒███████████▓              │
    │             ▓▓▓▓▓▓██▓▓▓▓▓▒             │
    │                                        │
    └────────────────────────────────────────┘
    Heap: 200 of 241 in use. Free list: 200 → 201 → 202 …
    █████████████████████████████████████████████████████████████
    ███████████████████████████████████████_____________________

    The turning point, at step 300
    ┌────────────────────────────────────────┐
    │ ▒▓▒▒           ▓▒▒▒▒    ▒▒  ▒▒ ▒▒▒ ▓▒ ▒│
    │ ▒   ▒▒  ▓ ▒▒▓ ▒ ▒ ▒ ▒    ▒ ▒▒▓  ▒▓▒ ▒ ▒│
    │▒   ▒  ▒  ▒▒ ▒▓    ▒▒▒▓▓ ▒▒ ▒  ▒▒ ▒▒▒▒  │
    │▒▒▓▒      ▒ ▒  ▒     ▒    ▒▒ ▒▒▒▓ ▒▓▓ ▒ │
    │   ▒ ▓ ▓▒▒   ▒▒   ▒▒      ▒    ▒ ▒▒▒   ▒│
    │▓   ▒  ▒▒▒ ▒  ▒  ▒  ▒▓   ▒   ▓▓    ▒  ▒▒│
    │ ▓  ▓   ▒▓▒  ▒▒▒ ▒ ▒ ▒    ▒ ▒▒▒ ▓ ▓▒ ▓▓ │
    │   ▒▒▓ ▒▓ ▒▒▒▒ ▒▒ ▒  ▓▓ ▒▒ ▓     ▓ ▒ ▒ ▒│
    │▒  ▒  ▒▒▒▒   ▒▒         ▓▓ ▒ ▓ ▓ ▒▓▒▒▓▒▒│
    └────────────────────────────────────────┘
    Heap: 214 of 241 in use. Free list: 41 → 191 → 125 …
    ██▓███████▓████▓██▓█▓███▓▓▓███████▓█████████████▓███████▓▓█▓█
    █▓█▓▓██▓█████████_██████████████▓█▓████████▓█████████████___

    Back again, at step 0
    ┌────────────────────────────────────────┐
    │                   ▒                    │
    │                  ▒█▓                   │
    │                 ▒███▓                  │
    │                ▒█████▓                 │
    │               ▒███████▓                │
    │              ▒█████████▓               │
    │             ▒███████████▓              │
    │             ▓▓▓▓▓▓██▓▓▓▓▓▒             │
    │                                        │
    └────────────────────────────────────────┘
    Heap: 200 of 241 in use. Free list: 200 → 201 → 202 …
    █████████████████████████████████████████████████████████████
    ███████████████████████████████████████_____________________

    Forward:  300 steps, with 836 splits and 822 merges.
              1,446 of the heap's 3,860 bytes had changed.
    Backward: 300 steps, by the inverse rules.
    OK: all 3,860 bytes match the start, free list included.

    """

  with_tool(() => {
    expect run_command("--balls 200 --width 80 --height 18 --blocks 241 --steps 300")
      == CommandResult { stdout }
  })
}

test "a round trip from a snapshot names the table's steps, and counts its own" with scenarios {
  stdout = """
    The start, at step 1,000
    ┌──────┐
    │      │
    │ @    │
    │      │
    │      │
    └──────┘
    Heap: 1 of 1 in use. No block is free.
    @

    The turning point, at step 1,002
    ┌──────┐
    │      │
    │   @  │
    │      │
    │      │
    └──────┘
    Heap: 1 of 1 in use. No block is free.
    @

    Back again, at step 1,000
    ┌──────┐
    │      │
    │ @    │
    │      │
    │      │
    └──────┘
    Heap: 1 of 1 in use. No block is free.
    @

    The heap was too full for step 1,003, so the run turned back early.
    Forward:  2 steps, with 0 splits and 0 merges.
              2 of the heap's 20 bytes had changed.
    Backward: 2 steps, by the inverse rules.
    OK: all 20 bytes match the start, free list included.

    """

  with_tool(() => {
    write_file("late.txt", "table 6 4\nstep 1000\nblocks 1\nball 0 1 1 7 blue 9 across 12\nfree\n")
    expect run_command("--load late.txt --steps 10") == CommandResult { stdout }
    expect run_command("--load late.txt --to 1010").stderr
      == "backspin: the heap was too full for step 1003\n"
  })
}

test "a table with no balls makes the usual round trip, even from the last step" with scenarios {
  with_tool(() => {
    write_file("empty.txt", "table 6 4\nstep 1000000000\nblocks 2\nfree 0-1\n")
    expect_report("--load empty.txt", [
      "Forward:  200 steps, with 0 splits and 0 merges.",
      "          0 of the heap's 36 bytes had changed.",
      "Backward: 200 steps, by the inverse rules.",
      "OK: all 36 bytes match the start, free list included.",
    ])
  })
}
