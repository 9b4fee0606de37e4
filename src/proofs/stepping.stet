// Why a step gives what the plain sweep does, and why its rollback is exact. None of this is
// compiled.
part of world

// How far the free list has got. It's waiting for the first of the pending squares.
spec fn next_turn(start: Layout, direction: Direction, pending: [Int]) -> Int {
  if pending.size == 0 { start.patches.size } else { start.turn(direction, pending[0]) }
}

// The squares have all stepped, apart from the pending ones and those whose turn is `limit` or
// later. Any that stepped out of turn had no use for the free list.
spec fn is_partway(
  now: Layout,
  start: Layout,
  direction: Direction,
  pending: [Int],
  limit: Int,
) -> Bool {
  opaque
  turns = next_turn(start, direction, pending)
  now.patches.size == start.patches.size
    and start.is_whole()
    and is_in_order(start, direction, pending)
    and start.has_room(direction, turns)
    and now.free == start.free_after(direction, min(turns, limit))
    and every index, patch in now.patches {
      turn = start.turn(direction, index)
      if turn >= limit or pending.has(index) {
        patch == start.patches[index]
      } else if turn < turns {
        patch == start.patch_after(direction, index)
      } else {
        patch.follows_idly(start.patches[index], direction)
      }
    }
}

spec fn is_in_order(start: Layout, direction: Direction, pending: [Int]) -> Bool {
  (every index in pending { 0 <= index < start.patches.size }) and every j in 0..pending.size {
    every i in 0..j {
      start.turn(direction, pending[i]) < start.turn(direction, pending[j])
    }
  }
}

// The squares that stepped out of turn did just what they would have done in turn.
proof fn idle_turns_pass(now: Layout, start: Layout, direction: Direction, from: Int, to: Int) {
  spec size = start.patches.size

  require 0 <= from <= to <= size, now.patches.size == size, start.has_room(direction, from)
  require every index, patch in now.patches {
    if from <= start.turn(direction, index) < to {
      patch.follows_idly(start.patches[index], direction)
    }
  }

  decreases to - from

  claim start.has_room(direction, to)
  claim start.free_after(direction, to) == start.free_after(direction, from)
  claim every index, patch in now.patches {
    if from <= start.turn(direction, index) < to { patch == start.patch_after(direction, index) }
  }

  if from < to {
    idle_turns_pass(now, start, direction, from, to - 1)
    index = start.turn(direction, to - 1)
    unfold now.patches[index].follows_idly(start.patches[index], direction)
  }
}

proof fn glide_comes_first(
  now: Layout,
  start: Layout,
  direction: Direction,
  eventful: [Int],
  pending: [Int],
) {
  require start.is_whole(), has_glided(now, start, direction, start.patches.size, eventful)
  require pending == if direction == :forward { eventful } else { eventful.reversed() }
  claim is_partway(now, start, direction, pending, start.patches.size)

  idle_turns_pass(now, start, direction, 0, next_turn(start, direction, pending))
}

// What the first pending square finds.
proof fn square_is_next(now: Layout, start: Layout, direction: Direction, pending: [Int]) {
  require pending.size > 0, is_partway(now, start, direction, pending, start.patches.size)
  claim 0 <= pending[0] < now.patches.size
  claim if start.can_sweep(direction) { now.can_visit(pending[0], direction) }
}

proof fn square_is_visited(before: Layout, start: Layout, direction: Direction, pending: [Int]) {
  require pending.size > 0, is_partway(before, start, direction, pending, start.patches.size)
  require before.can_visit(pending[0], direction)

  spec after = before.visited(pending[0], direction)
  claim is_partway(after, start, direction, pending[1..], start.patches.size)

  (rest, turn) = (pending[1..], next_turn(start, direction, pending))
  idle_turns_pass(after, start, direction, turn + 1, next_turn(start, direction, rest))
}

proof fn sweep_is_done(now: Layout, start: Layout, direction: Direction) {
  require is_partway(now, start, direction, [], start.patches.size)
  claim start.can_sweep(direction) and now == start.swept(direction)
}

// The square whose turn is the last below `limit` can step back, and that restores it.
proof fn square_steps_back(
  now: Layout,
  start: Layout,
  direction: Direction,
  pending: [Int],
  limit: Int,
) {
  spec index = start.turn(direction, limit - 1)
  spec back = direction.opposite()

  require 0 < limit <= start.patches.size, is_partway(now, start, direction, pending, limit)

  claim now.patches.size == start.patches.size
  claim if pending.has(index) { is_partway(now, start, direction, pending, limit - 1) }
  claim if not pending.has(index) {
    now.can_visit(index, back)
      and is_partway(now.visited(index, back), start, direction, pending, limit - 1)
  }

  (patch, turns) = (start.patches[index], next_turn(start, direction, pending))
  if not pending.has(index) {
    if limit > turns {
      unfold now.patches[index].follows_idly(patch, direction)
      sweep.fresh_block_is_unused(patch, direction, top(now.free))
      sweep.patch_is_undone(patch, direction, now.free)
    } else {
      sweep.patch_is_undone(patch, direction, start.free_after(direction, limit - 1))
    }
  }
}

proof fn sweep_is_taken_back(now: Layout, start: Layout, direction: Direction, pending: [Int]) {
  require is_partway(now, start, direction, pending, 0)
  claim now == start
}
