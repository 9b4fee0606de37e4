import sim
import tasks
import ./helpers { Few, little_memory }
import ./rack { Plan }

test "the watcher sees each step of the way out and back" {
  var world = rack.set_up(Plan { balls: 20, seed: 1 }), seen = List<(Stage, Int)>()
  report = run(edit world, 2, (now, stage) => seen.push((stage, now.time)))
  expect report.steps == 2 and report.changed_bytes > 0 and report.is_restored()
  expect seen == [
    (:start, 0),
    (:going, 1),
    (:going, 2),
    (:turning, 2),
    (:returning, 1),
    (:returning, 0),
    (:home, 0),
  ]
}

// Runs a busy table for this many steps each way, and is stopped if it runs out of memory.
fn run_in_little_memory(steps: Int, bytes_kept_per_step: Int) -> Report {
  tasks.isolated(limits: little_memory, () => {
    var world = rack.set_up(Plan { balls: 9, width: 6, height: 5, seed: 1 }), log = List<u8>()
    run(edit world, steps, (_, stage) => if stage == :going { log.grow_by(bytes_kept_per_step, 0) })
  })
}

test "a long trip needs no more memory than a short one" {
  steps = each(10, 50_000)
  report = run_in_little_memory(steps, 0)
  expect report.steps == steps and report.is_restored() and report.traffic.merges >= steps / 20
}

test "that limit leaves no room for a log of one byte a step" {
  sim.allow_panics(1)
  expect run_in_little_memory(50_000, 1) fails tasks.StopReport { reason: :memory, .. }
}

test "any rack comes back, however few blocks it has" (balls: Few, spare: Few, seed: Int) {
  plan = Plan { balls, blocks: balls + spare - 1, width: 16, height: 9, seed }
  var world = rack.set_up(plan)
  expect run(edit world, 40, (_, _) => {}).is_restored()
  expect world.heap.bytes() == rack.set_up(plan).heap.bytes()
}

test "one wrong byte anywhere is counted" {
  var bytes = [u8(7); 5]
  bytes[each(0..5)] = 6
  expect count_differences([u8(7); 5], bytes) == 1
}

test "the final comparison looks at every byte of the world's heap" {
  world = rack.set_up(Plan { balls: 1, seed: 1 })
  start = world.heap.bytes()
  expect bytes_changed(world, start) == 0
  var other = copy start
  other[each(0..start.size)] ^= 1
  expect bytes_changed(world, other) == 1
}
