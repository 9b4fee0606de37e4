// Why a run back passes through the worlds of the run out. None of this is compiled.
part of one_way

proof fn way_back_is_the_way_out(start: World, end: World, home: World, out: Direction) {
  spec back = direction_to(start.time, from: end.time)

  require leads_to(start, end, out), leads_to(end, home, back)
  require min(start.time, end.time) <= home.time <= max(start.time, end.time)
  require home.time == start.time or not home.can_step(back)

  claim identical(home, start)

  prove every there: Route {
    every again: Route {
      if there.joins(start, end, out) and again.joins(end, home, back) { identical(home, start) }
    }
  } by {
    time_passes(there, out, there.steps())
    time_passes(again, back, again.steps())
    if there.steps() > 0 { retraces(there, again, out, again.steps()) }
  }
}

proof fn time_passes(route: Route, direction: Direction, steps: Int) {
  spec worlds = route.worlds

  require 0 <= steps <= route.steps(), route.joins(worlds[0], worlds[route.steps()], direction)
  decreases steps

  claim worlds[steps].time == worlds[0].time + if direction == :forward { steps } else { -steps }

  if steps > 0 { time_passes(route, direction, steps - 1) }
}

proof fn retraces(there: Route, again: Route, out: Direction, steps: Int) {
  spec left = there.steps() - steps

  require 0 <= steps <= again.steps() <= there.steps()
  require there.joins(there.worlds[0], again.worlds[0], out)
  require again.joins(again.worlds[0], again.worlds[again.steps()], out.opposite())
  decreases steps

  claim identical(again.worlds[steps], there.worlds[left])
  claim left == 0 or again.worlds[steps].can_step(out.opposite())

  if steps > 0 {
    retraces(there, again, out, steps - 1)
    step_is_undone(there.worlds[left], there.worlds[left + 1], out)
  }

  if left > 0 {
    step_is_undone(there.worlds[left - 1], there.worlds[left], out)
  }
}
