// The worlds that a run passes through. Only the proofs keep them, and none of this is compiled.
import ./rules { Direction }
import ./world { World }

pub spec data Route { worlds: List<World> }

pub spec fn Route.steps(self) -> Int { @worlds.size - 1 }

pub spec fn Route.then(self, next: World) -> Route { Route { worlds: @worlds + [next] } }

// True if the route goes from one world to the other, by whole steps in this direction.
pub spec fn Route.joins(self, start: World, end: World, direction: Direction) -> Bool {
  0 <= @steps()
    and identical(@worlds[0], start)
    and identical(@worlds[@steps()], end)
    and every i in 0..@steps() { @worlds[i + 1].follows(@worlds[i], direction) }
}

// True if whole steps in this direction, or none, lead from one world to the other.
pub spec fn leads_to(start: World, end: World, direction: Direction) -> Bool {
  any route: Route { route.joins(start, end, direction) }
}

pub proof fn route_leads(route: Route, start: World, end: World, direction: Direction) {
  require route.joins(start, end, direction)
  claim leads_to(start, end, direction)
}

pub proof fn step_leads_on(start: World, before: World, after: World, direction: Direction) {
  require leads_to(start, before, direction), after.follows(before, direction)
  claim leads_to(start, after, direction)

  prove every route: Route {
    if route.joins(start, before, direction) { leads_to(start, after, direction) }
  } by {
    route_leads(route.then(after), start, after, direction)
  }
}
