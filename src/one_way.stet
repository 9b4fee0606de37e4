// The run that only goes one way, forward or backward.
part proofs/retracing

import ./route { Route, leads_to, route_leads, step_leads_on }
import ./rules { Direction }
import ./stage { Stage }
import ./world { World, step_is_undone }

// Runs forward or backward to this step. If the heap fills first, it stays at the last whole step,
// and returns the first one that it didn't reach. It shows `watch` the world at the start and after
// each step.
pub fn run_to<E>(edit world: World, target: Int, watch: fn(World, Stage) fails E) -> Int? fails E {
  spec way = direction_to(target, from: (old world).time)

  // It only takes whole steps, toward the target and never past it.
  claim leads_to(old world, world, way)
  claim min((old world).time, target) <= world.time <= max((old world).time, target)

  // It only stops short for a full heap.
  claim if succeeds { (result is none) == (world.time == target) }
  claim if succeeds and result is some(step) {
    not world.can_step(way) and step == world.time + (target - world.time).sign()
  }

  direction = direction_to(target, from: world.time)
  proof route_leads(Route { worlds: [world] }, world, world, direction)
  watch(world, :start)
  while world.time != target {
    invariant leads_to(old world, world, direction)
    invariant min((old world).time, target) <= world.time <= max((old world).time, target)

    spec before = world
    _ = world.step(direction) catch _ { return world.time + direction.sign() }
    proof step_leads_on(old world, before, world, direction)
    watch(world, if direction == :forward { :going } else { :returning })
  }

  none
}

fn direction_to(target: Int, from: Int) -> Direction {
  if target < from { :backward } else { :forward }
}

// Running back to the step where a run began gives exactly that start, even if the heap filled on
// the way out. That's the law behind `--load saved --to 0`. A claim can't make calls that edit, so
// the law is a function that makes both runs. It's only here to be proved, so nothing calls it.
pub fn running_back_undoes_run(edit world: World, target: Int) {
  claim identical(world, old world)
  claim never panics

  spec start = world
  start_step = world.time
  _ = run_to(edit world, target, (_, _) => {})
  spec end = world
  _ = run_to(edit world, start_step, (_, _) => {})
  proof way_back_is_the_way_out(start, end, world, direction_to(target, from: start_step))
}
