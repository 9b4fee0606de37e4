// Where --cue puts its ball, and when it's refused.
import server/scenarios { CommandResult, run_command, write_file }
import ../main { with_tool }
import ./common { six_at_150 }

const one_red = "table 6 4\nstep 0\nblocks 5\nball 3 1 1 7 red\nfree 4 0-2\n"

test "a cue ball joins the rack, whose default heap gets a block for it" with scenarios {
  stdout = """
    table 7 4
    step 0
    blocks 13
    ball 0 3 0 0 red 1 down 8
    ball 1 2 1 2 yellow
    ball 2 3 1 4 yellow 5 across 1
    ball 3 4 1 6 yellow
    ball 4 2 2 8 green 9 down 13
    ball 5 3 2 10 green 11 down 10
    ball 6 6 3 16777215 red
    free 7-12

    """

  with_tool(() => {
    expect run_command("--balls 6 --width 7 --height 4 --cue {each("6,3", "006,03")} --to 0")
      == CommandResult { stdout }
  })
}

test "a cue ball joins a snapshot, whose heap keeps its size" with scenarios {
  with_tool(() => {
    write_file(
      "saved.txt",
      "table 6 4\nstep -7\nblocks 6\nball 3 1 2 7 blue 9 down 4\nfree 1-2 5 0 4\n",
    )
    expect run_command("--load saved.txt --cue 0,0 --to -7") == CommandResult {
      stdout: "table 6 4\nstep -7\nblocks 6\nball 1 0 0 16777215 red\nball 3 1 2 7 blue 9 down 4\nfree 2 5 0 4\n",
    }
  })
}

test "only the last --cue counts" with scenarios {
  stdout = """
    table 3 3
    step 0
    blocks 3
    ball 0 1 1 0 red 1 down 8
    ball 1 2 0 16777215 red
    free 2

    """

  with_tool(() => {
    expect run_command("--balls 1 --width 3 --height 3 --cue 1,1 --cue 2,0 --to 0")
      == CommandResult { stdout }
  })
}

const cue_ball_aboard =
  "table 6 4\nstep 1\nblocks 5\nball 3 1 2 7 red 16777215 down 0\nfree 4 0-2\n"

test "a cue ball merges like any other" with scenarios {
  with_tool(() => {
    write_file("one.txt", one_red)
    expect run_command("--load one.txt --cue 2,1 --to 1")
      == CommandResult { stdout: cue_ball_aboard }
  })
}

test "a passenger with the cue ball's number rules out any run with another" with scenarios {
  arguments = each(
    "--load - --cue 0,0",
    "--load - --cue 0,0 --to 1",
    "--load - --cue 0,0 --watch",
    "--load cued.txt --cue 4,2 --steps 5",
  )

  with_tool(() => {
    write_file(
      "cued.txt",
      "table 6 4\nstep 0\nblocks 3\nball 0 1 1 7 red 16777215 down 3\nfree 1-2\n",
    )
    expect run_command(arguments, input: cue_ball_aboard) == CommandResult {
      exit_code: 2,
      stderr: "backspin: --cue needs the number 16777215, but a ball already has it\n",
    }
  })
}

test "a cue ball spoils the way back" with scenarios {
  stdout = """
    table 7 4
    step 0
    blocks 12
    ball 0 2 2 0 red
    ball 1 4 2 2 yellow
    ball 2 5 2 4 yellow 5 down 9
    ball 3 1 2 1 red 16777215 down 7
    ball 4 4 3 8 green
    ball 5 3 2 10 green
    ball 6 3 3 6 yellow
    ball 7 6 1 11 green
    ball 8 1 3 9 green
    free 9-11

    """

  with_tool(() => {
    expect run_command("--load - --cue 4,1 --to 0", input: six_at_150) == CommandResult { stdout }
  })
}

test "a round trip starts with the cue ball, and comes back to it" with scenarios {
  stdout = """
    The start, at step 0
    ┌───────┐
    │o  @   │
    │  o@o  │
    │  @@   │
    │       │
    └───────┘
    Heap: 7 of 10 in use. Free list: 7 → 8 → 9
    @o@o@@o___

    The turning point, at step 3
    ┌───────┐
    │@   @  │
    │       │
    │  o@  @│
    │oo     │
    └───────┘
    Heap: 7 of 10 in use. Free list: 7 → 8 → 9
    @o@o@@o___

    Back again, at step 0
    ┌───────┐
    │o  @   │
    │  o@o  │
    │  @@   │
    │       │
    └───────┘
    Heap: 7 of 10 in use. Free list: 7 → 8 → 9
    @o@o@@o___

    Forward:  3 steps, with 0 splits and 0 merges.
              11 of the heap's 164 bytes had changed.
    Backward: 3 steps, by the inverse rules.
    OK: all 164 bytes match the start, free list included.

    """

  arguments = "--balls 6 --width 7 --height 4 --blocks 10 --cue 0,0"
  with_tool(() => {
    expect run_command("{arguments} --steps 3") == CommandResult { stdout }
    expect stdout.starts_with(run_command("{arguments} --watch --to 0").stdout + "The turning")
  })
}

test "a cue ball that can't be placed is refused with no output" with scenarios {
  six = "--balls 6 --width 7 --height 4"
  off_table = "--cue is off the table, whose columns are 0 to 6 and rows 0 to 3"
  (arguments, message) = each(
    ("--load one.txt --cue 1,1", "--cue names a cell that already has a ball"),
    ("{six} --cue 3,0", "--cue names a cell that already has a ball"),
    ("{six} --blocks 6 --cue 0,0", "--cue needs a free block, but the heap has none"),
    ("{six} --cue 7,0", off_table),
    ("{six} --cue 0,4", off_table),
    ("{six} --cue 64999,64999", off_table),
  )

  with_tool(() => {
    write_file("one.txt", one_red)
    expect run_command("{arguments} {each("", "--to 0", "--watch")}")
      == CommandResult { exit_code: 2, stderr: "backspin: {message}\n" }
  })
}

test "a cue ball's place has to be two numbers and a comma" with scenarios {
  value = each(
    "",
    ",",
    "1",
    "1,",
    ",1",
    "1,1,",
    "1,1,1",
    "1,,1",
    "1 1",
    "1, 1",
    " 1,1",
    "1,1 ",
    "+1,1",
    "1,+1",
    "-1,1",
    "1,-0",
    "1.0,1",
    "0x1,1",
    "1_0,1",
    "a,b",
    "١,١",
    "65000,0",
    "0,18446744073709551616",
  )

  with_tool(() => {
    expect run_command("--cue '{value}'") == CommandResult {
      exit_code: 2,
      stderr: "backspin: --cue must be COLUMN,ROW, each 0 to 64999, with only a comma between them (see --help)\n",
    }
  })
}
