// What's proved of every world that there can be.
part of world

// After a step, the opposite step can't find the heap full, and it restores everything: each cell,
// each block and the free list.
pub proof fn step_is_undone(before: World, after: World, direction: Direction) {
  require after.follows(before, direction)

  spec back = direction.opposite()
  claim after.can_step(back)
  claim every again: World {
    if again.follows(after, back) { identical(again, before) }
  }

  cuts = before.next_cuts(direction)
  unfold after.follows(before, direction)
  unfold before.can_step(direction)
  unfold after.can_step(back)
  prove after.next_cuts(back) == cuts
  layout_is_whole(before, cuts)
  sweep.sweep_is_undone(before.layout(cuts), direction)
  prove every again: World {
    if again.follows(after, back) { identical(again, before) }
  } by {
    unfold again.follows(after, back)
    layout_is_everything(before, again, cuts)
  }
}

// The same law, for the calls themselves. Nothing calls this.
pub fn opposite_step_undoes_step(edit world: World, direction: Direction) {
  require Int.min_value() < world.time < Int.max_value()
  claim identical(world, old world)
  claim never panics

  spec before = world
  _ = world.step(direction) catch _ { return }
  proof step_is_undone(before, world, direction)
  _ = world.step(direction.opposite()) catch _ { panic("the way back was full") }
}
