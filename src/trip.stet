// The round trip, and the check that ends it.
import ./heap { Heap }
import ./report { Report }
import ./route { Route }
import ./stage { Stage }
import ./world { Traffic, World, step_is_undone }

// Runs forward for this many steps or until the heap is full, and then backward for as many. It
// shows `watch` the world after each step, and at the start, the turn and the end.
pub fn run<E>(edit world: World, steps: Int, watch: fn(World, Stage) fails E) -> Report fails E {
  // It comes back, whether or not the heap filled.
  claim if succeeds { identical(world, old world) and result.wrong_bytes == 0 }
  claim World.step(_, :backward) never failed

  // The verdict is true of the heap that the caller is left with. It follows from the first claim,
  // but is a rule of its own. If the first ever said less, this would still forbid a false OK.
  claim if succeeds {
    (result.wrong_bytes == 0) == (world.heap.bytes() == (old world).heap.bytes())
  }

  // The verdict comes from a comparison. A 0 that nothing had checked would meet the claims above.
  claim if succeeds {
    bytes_changed.calls.size == 2
      and last bytes_changed returned count
      and result.wrong_bytes == count
  }

  // That comparison is with the start, and no step comes after it. The bytes are read once at the
  // start and once by each comparison, so there's no later copy to compare the heap with.
  claim if succeeds { Heap.bytes.calls.size == 3 }
  claim before bytes_changed(_, against) { against == (old world).heap.bytes() }
  claim if succeeds {
    after World.step returned _ { bytes_changed called }
  }

  claim if succeeds { result.start_step == (old world).time }

  // The way back is made of as many steps backward.
  claim if succeeds { World.step(_, :backward).calls.size == result.steps }

  // It turns back once, so it gets as far as it says.
  claim before World.step(_, direction) {
    direction == :backward or World.step(_, :backward) never called
  }

  // It only turns back early for a full heap.
  claim if succeeds {
    result.steps == max(steps, 0) or (result.steps < steps and World.step failed _)
  }

  start_step = world.time
  start = world.heap.bytes()  // This copy is only ever compared with.
  var taken = 0, total = Traffic {}
  spec var way_out = Route { worlds: [world] }
  watch(world, :start)
  while taken < steps {
    invariant way_out.joins(old world, world, :forward)
      and way_out.steps() == taken <= max(steps, 0)
    invariant World.step(_, :backward).calls.size == 0

    traffic = world.step(:forward) catch _ { break }
    spec way_out = way_out.then(world)
    taken += 1
    total.splits += traffic.splits
    total.merges += traffic.merges
    watch(world, :going)
  }

  changed_bytes = bytes_changed(world, start)
  watch(world, :turning)
  for left in reverse 0..taken {
    invariant identical(world, way_out.worlds[left])
    invariant World.step(_, :backward).calls.size == taken - left

    proof step_is_undone(way_out.worlds[left], world, :forward)
    _ = world.step(:backward) catch _ {
      panic("the way back needs no more blocks than the way out")
    }

    watch(world, :returning)
  }

  watch(world, :home)
  wrong_bytes = bytes_changed(world, start)
  Report {
    start_step,
    steps: taken,
    traffic: total,
    heap_size: start.size,
    changed_bytes,
    wrong_bytes,
  }
}

fn bytes_changed(world: World, start: [u8]) -> Int {
  claim (result == 0) == (world.heap.bytes() == start)

  count_differences(start, world.heap.bytes())
}

fn count_differences(before: [u8], after: [u8]) -> Int {
  require before.size == after.size
  claim (result == 0) == (before == after)

  var count = 0
  for at in 0..before.size { count += Int(before[at] != after[at]) }

  count
}
