// No run keeps a history, so a long one fits in little memory.
import server/scenarios { run_command }
import ../main { main_in_little_memory }

test "the command and its pictures keep nothing from step to step" with scenarios {
  scenarios.run(main_in_little_memory, autostart: false, () => {
    result = run_command("--balls 9 --width 6 --height 5 --steps 50000")
    expect result.exit_code == 0 and result.stdout.contains("\nBackward: 50,000 steps")
  })
}

test "an animation keeps no frames" with scenarios {
  scenarios.run(main_in_little_memory, autostart: false, () => {
    arguments = "--balls 9 --width 6 --height 5 --steps 2000 --watch"
    result = run_command(arguments, has_terminal: each(false, true))
    expect result.exit_code == 0 and result.stdout.contains("\nBackward: 2,000 steps")
  })
}

test "a one-way run keeps nothing from step to step" with scenarios {
  target = each(50_000, -50_000)
  scenarios.run(main_in_little_memory, autostart: false, () => {
    result = run_command("--balls 9 --width 6 --height 5 --to {target}")
    expect result.exit_code == 0 and result.stdout.contains("\nstep {target}\n")
  })
}
