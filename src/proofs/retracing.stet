// Why a run back passes through the worlds of the run out. None of this is compiled.
part of trip

proof fn route_leads(route: Route, start: World, end: World, direction: Direction) {
  require route.joins(start, end, direction)
  claim leads_to(start, end, direction)
}

proof fn step_leads_on(start: World, before: World, after: World, direction: Direction) {
  require leads_to(start, before, direction), after.follows(before, direction)
  claim leads_to(start, after, direction)

  prove every route: Route {
    if route.joins(start, before, direction) { leads_to(start, after, direction) }
  } by {
    route_leads(Route { worlds: route.worlds + [after] }, start, after, direction)
  }
}

proof fn way_back_is_the_way_out(start: World, end: World, home: World, out: Direction) {
  spec back = direction_to(start.time, from: end.time)

  require leads_to(start, end, out), leads_to(end, home, back)
  require min(start.time, end.time) <= home.time <= max(start.time, end.time)
  require home.time == start.time or not home.can_step(back)

  claim identical(home, start)

  prove every there: Route {
    every again: Route {
      if there.joins(start, end, out) and again.joins(end, home, back) { identical(home, start) }
    }
  } by {
    time_passes(there.worlds, out, there.worlds.size - 1)
    time_passes(again.worlds, back, again.worlds.size - 1)
    if there.worlds.size > 1 {
      retraces(there.worlds, again.worlds, out, again.worlds.size - 1)
    }
  }
}

proof fn time_passes(path: [World], direction: Direction, steps: Int) {
  require 0 <= steps < path.size,
    is_path(path, path[0], path.size - 1, path[path.size - 1], direction)
  decreases steps
  claim path[steps].time == path[0].time + if direction == :forward { steps } else { -steps }

  if steps > 0 { time_passes(path, direction, steps - 1) }
}

proof fn retraces(there: [World], again: [World], out: Direction, steps: Int) {
  spec left = there.size - 1 - steps

  require 0 <= steps < again.size <= there.size
  require is_path(there, there[0], there.size - 1, again[0], out)
  require is_path(again, again[0], again.size - 1, again[again.size - 1], out.opposite())
  decreases steps

  claim identical(again[steps], there[left])
  claim left == 0 or again[steps].can_step(out.opposite())

  if steps > 0 {
    retraces(there, again, out, steps - 1)
    step_is_undone(there[left], there[left + 1], out)
  }

  if left > 0 { step_is_undone(there[left - 1], there[left], out) }
}
