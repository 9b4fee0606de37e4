// A snapshot's file that changes while --load is reading it.
import io
import sim
import server/scenarios { CommandResult, run_command, write_file }
import ../main { with_tool }

// A snapshot that takes several reads to load.
fn row_of_pairs(fuse: Int) -> Text {
  balls = List.filled_by(500, i => "ball {i} {i} 0 {2 * i} red {2 * i + 1} down {fuse}\n")
  "table 500 1\nstep 0\nblocks 500\n{balls.join("")}free\n"
}

fn load_saved() -> CommandResult { run_command("--load saved --to 0") }

// Loads the text again and again, with the change coming before each file operation in turn, and at
// last too late. Returns the results in that order, without repeats.
fn loads_during(saved: Str, change: concurrent fn()) -> List<CommandResult> {
  var results = List<CommandResult>()
  loop {
    write_file("saved", saved)
    (result, changed) = sim.pause_at_file_operation(results.size + 1, 1m, load_saved, _ => {
      scenarios.wait(1s)
      change()
    })

    results.push(result)
    if changed is none { break }
  }

  results.dedup()
  results
}

const refused_as_changed = CommandResult {
  exit_code: 2,
  stderr: "backspin: the snapshot changed while it was being read\n",
}

type Fuse = Int where 0 <= it <= 14
type Percent = Int where 0 <= it <= 99
type Edit = set_fuses(Fuse) | cut_to(Percent) | append(Text)

test "a snapshot that's overwritten during the load is refused" with scenarios {
  (saved, edited) = (row_of_pairs(fuse: 1), row_of_pairs(fuse: 2))
  with_tool(() => {
    expect loads_during(saved, () => write_file("saved", edited))
      == [CommandResult { stdout: edited }, refused_as_changed, CommandResult { stdout: saved }]
  })
}

test "however a file changes, it loads as one of its versions or is refused" (
  fuse: Fuse,
  change: Edit,
) with scenarios {
  saved = row_of_pairs(fuse)
  edited: Text = match change {
    :set_fuses(other) => row_of_pairs(other)
    :cut_to(percent) => saved.first_bytes(saved.size * percent / 100)
    :append(more) => saved + more
  }

  with_tool(() => {
    write_file("saved", edited)
    as_edited = load_saved()
    results = loads_during(saved, () => write_file("saved", edited))
    expect results.first() == as_edited and results.last() == CommandResult { stdout: saved }
    expect results.has(refused_as_changed)
    for result in results[1..results.size - 1] {
      expect result.exit_code == 2 and result.stdout == ""

      // Only lines that have moved can be torn.
      is_torn = change is :set_fuses(_) and edited.size != saved.size
      expect result == refused_as_changed
        or (is_torn and result.stderr.starts_with("backspin: line "))
    }
  })
}

test "a snapshot that's replaced by a rename still loads as the old one" with scenarios {
  (saved, edited) = (row_of_pairs(fuse: 1), row_of_pairs(fuse: 12))
  with_tool(() => {
    results = loads_during(saved, () => {
      write_file("new", edited)
      scenarios.main_host().run_function(() => {
        io.rename("new", "saved") catch e { panic("can't rename: {e}") }
      })
    })

    expect results == [CommandResult { stdout: edited }, CommandResult { stdout: saved }]
  })
}
