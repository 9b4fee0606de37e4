// A run with --to, and the snapshot that it prints.
import server/scenarios { CommandResult, run_command, write_file }
import ../main { with_tool }
import ./common { six_at_150 }

test "a one-way run prints only the snapshot" with scenarios {
  with_tool(() => {
    expect run_command("--balls 6 --width 7 --height 4 --to 150")
      == CommandResult { stdout: six_at_150 }
  })
}

test "a rack can be run backward, and its seed may be negative" with scenarios {
  stdout = """
    table 6 4
    step -20
    blocks 10
    ball 0 2 3 0 red 1 down 13
    ball 1 0 2 2 yellow 6 down 12
    ball 2 1 0 4 yellow 5 across 6
    ball 4 1 1 8 green
    free 3 5-9

    """

  with_tool(() => {
    expect run_command("--balls 5 --width 6 --height 4 --seed -3 --to -20")
      == CommandResult { stdout }
  })
}

test "another run takes a snapshot back to the rack" with scenarios {
  racked = """
    table 7 4
    step 0
    blocks 12
    ball 0 3 0 0 red 1 down 8
    ball 1 2 1 2 yellow
    ball 2 3 1 4 yellow 5 across 1
    ball 3 4 1 6 yellow
    ball 4 2 2 8 green 9 down 13
    ball 5 3 2 10 green 11 down 10
    free 6-11

    """

  with_tool(() => {
    expect run_command("--load - --to 0", input: six_at_150) == CommandResult { stdout: racked }
    expect run_command("--balls 6 --width 7 --height 4 --to 0") == CommandResult { stdout: racked }
  })
}

test "a full heap ends a one-way run with the last whole step's output" with scenarios {
  arguments = each("--blocks 125", "--blocks 125 --watch")
  with_tool(() => {
    last_whole = run_command("{arguments} --to 46")
    expect last_whole.exit_code == 0
    expect run_command("{arguments} --to 1000000000") == CommandResult {
      exit_code: 4,
      stdout: last_whole.stdout,
      stderr: "backspin: the heap was too full for step 47\n",
    }
  })
}

test "the heap can fill on the way backward" with scenarios {
  with_tool(() => {
    write_file("tight.txt", "table 6 4\nstep 1\nblocks 1\nball 0 2 1 7 blue 9 across 3\nfree\n")
    expect run_command("--load tight.txt --to -10") == CommandResult {
      exit_code: 4,
      stdout: "table 6 4\nstep -2\nblocks 1\nball 0 0 1 7 blue 9 across 0\nfree\n",
      stderr: "backspin: the heap was too full for step -3\n",
    }
  })
}
