// What a whole step means, in its plainest form: each square in turn follows the rule, pops the
// free list for a split, and pushes it for a merge. None of this is compiled.
//
// This file proves that such a sweep is undone by one in the other direction. `World.step` is
// proved to give the same result as the sweep, although it does most squares out of turn.
import ./heap { Address, null }
import ./rules { Direction, Flip, Square, aged, both_ways, mirrored }

// A square, and the block that the ball in each corner lives in.
pub spec data Patch { square: Square, blocks: [Address; 4] }

// Every ball has a block, and no empty corner has one.
pub spec fn Patch.is_whole(self) -> Bool {
  every k in 0..4 { (@square.corners[k] is none) == (@blocks[k] == null) }
}

// What a step does to a square's blocks. Each goes where its ball rolls, and then a split leaves a
// ball without a block, or a merge leaves a block without a ball.
pub spec data Move { rolled: [Address; 4], is_filled: [Bool; 4] }

pub spec fn Move.needs_block(self) -> Bool {
  any k in 0..4 { @is_filled[k] and @rolled[k] == null }
}

pub spec fn Move.spare_block(self) -> Address {
  for k in 0..4 {
    if not @is_filled[k] and @rolled[k] != null { return @rolled[k] }
  }

  null
}

// The blocks at the end, given the one that a split would get.
pub spec fn Move.blocks(self, fresh: Address) -> [Address; 4] {
  [@block(0, fresh), @block(1, fresh), @block(2, fresh), @block(3, fresh)]
}

spec fn Move.block(self, k: Int, fresh: Address) -> Address {
  require 0 <= k < 4

  if not @is_filled[k] { null } else if @rolled[k] == null { fresh } else { @rolled[k] }
}

// True if at most this many corners gain or lose a ball.
pub spec fn Move.changes_at_most(self, limit: Int) -> Bool {
  var count = 0
  for k in 0..4 {
    if @is_filled[k] == (@rolled[k] == null) { count += 1 }
  }

  count <= limit
}

pub spec fn Patch.move(self, direction: Direction) -> Move {
  opaque
  Move {
    rolled: mirrored(@blocks, @square.flip_going(direction)),
    is_filled: @square.stepped(direction).filled(),
  }
}

pub spec fn Patch.needs_block(self, direction: Direction) -> Bool { @move(direction).needs_block() }

pub spec fn Patch.spare_block(self, direction: Direction) -> Address {
  @move(direction).spare_block()
}

pub spec fn Patch.is_idle(self, direction: Direction) -> Bool {
  not @needs_block(direction) and @spare_block(direction) == null
}

// True if this patch is a step on from `start`, which had no use for the free list.
pub spec fn Patch.follows_idly(self, start: Patch, direction: Direction) -> Bool {
  opaque
  start.is_idle(direction) and self == start.stepped(direction, null)
}

pub spec fn Patch.has_room(self, direction: Direction, free: [Address]) -> Bool {
  free.size > 0 or not @needs_block(direction)
}

// The patch after a step, given the block that a split would get.
pub spec fn Patch.stepped(self, direction: Direction, fresh: Address) -> Patch {
  opaque
  Patch { square: @square.stepped(direction), blocks: @move(direction).blocks(fresh) }
}

pub spec fn top(free: [Address]) -> Address { free.last() else null }

// The free list after the patch's step.
pub spec fn Patch.free_after(self, direction: Direction, free: [Address]) -> [Address] {
  if @needs_block(direction) { return free[..max(free.size - 1, 0)] }
  if @spare_block(direction) == null { free } else { free + [@spare_block(direction)] }
}

// A step in the other direction undoes a patch's, and gives each ball the block that it had.
pub proof fn patch_steps_back(patch: Patch, direction: Direction, fresh: Address) {
  require patch.is_whole(), fresh != null or not patch.needs_block(direction)

  spec (next, back) = (patch.stepped(direction, fresh), direction.opposite())
  claim next.is_whole()
  claim next.stepped(back, patch.spare_block(direction)) == patch
  claim next.needs_block(back) == (patch.spare_block(direction) != null)
  claim next.spare_block(back) == if patch.needs_block(direction) { fresh } else { null }
  claim not patch.needs_block(direction) or patch.spare_block(direction) == null

  rules.step_is_undone(patch.square, direction)
  changes_one_corner(patch, direction)
  move_is_undone(
    patch.blocks,
    patch.square.flip_going(direction),
    patch.move(direction),
    next.move(back),
    fresh,
  )
}

pub proof fn changes_one_corner(patch: Patch, direction: Direction) {
  require patch.is_whole()
  claim patch.move(direction).changes_at_most(if patch.square.room == both_ways { 1 } else { 0 })

  rules.changes_one_corner(patch.square, direction)
}

proof fn move_is_undone(blocks: [Address; 4], flip: Flip, there: Move, back: Move, fresh: Address) {
  require there.changes_at_most(1), fresh != null or not there.needs_block()
  require there.rolled == mirrored(blocks, flip), back.rolled == mirrored(there.blocks(fresh), flip)
  require every k in 0..4 { back.is_filled[k] == (blocks[k] != null) }
  claim back.blocks(there.spare_block()) == blocks
  claim back.needs_block() == (there.spare_block() != null)
  claim back.spare_block() == if there.needs_block() { fresh } else { null }
  claim not there.needs_block() or there.spare_block() == null

  cases flip
}

pub proof fn fresh_block_is_unused(patch: Patch, direction: Direction, fresh: Address) {
  require not patch.needs_block(direction)
  claim patch.stepped(direction, fresh) == patch.stepped(direction, null)
}

// The patch once its balls have rolled by this mirror and aged, each in its own block.
pub spec fn Patch.rolled(self, flip: Flip, direction: Direction) -> Patch {
  [a, b, c, d] = mirrored(@square.corners, flip)
  corners = [aged(a, direction), aged(b, direction), aged(c, direction), aged(d, direction)]
  Patch { square: Square { ..@square, corners }, blocks: mirrored(@blocks, flip) }
}

pub proof fn calm_patch_only_rolls(patch: Patch, direction: Direction) {
  require patch.is_whole(), patch.square.is_calm(direction)
  claim patch.is_idle(direction)
  claim patch.stepped(direction, null) == patch.rolled(patch.square.flip(), direction)

  rules.calm_square_only_rolls(patch.square, direction)
}

// A step in the other direction restores a patch and the free list.
pub proof fn patch_is_undone(patch: Patch, direction: Direction, free: [Address]) {
  require patch.is_whole(), not free.has(null), patch.has_room(direction, free)

  spec (next, back) = (patch.stepped(direction, top(free)), direction.opposite())
  spec next_free = patch.free_after(direction, free)
  claim next.has_room(back, next_free)
  claim next.stepped(back, top(next_free)) == patch and next.free_after(back, next_free) == free

  patch_steps_back(patch, direction, top(free))
}

// All of a step's squares, in reading order, and the free list from bottom to top.
pub spec data Layout { patches: List<Patch>, free: List<Address> }

pub spec fn Layout.is_whole(self) -> Bool {
  (every patch in @patches { patch.is_whole() }) and not @free.has(null)
}

pub spec fn Layout.can_visit(self, index: Int, direction: Direction) -> Bool {
  @patches.get(index) is some(patch) and patch.has_room(direction, @free)
}

// The layout once this square alone has stepped.
pub spec fn Layout.visited(self, index: Int, direction: Direction) -> Layout {
  patch = @patches.get(index) else return self
  Layout {
    patches: @patches.with_item_at(index, patch.stepped(direction, top(@free))),
    free: patch.free_after(direction, @free),
  }
}

// A step backward takes the squares in the opposite order. This gives a square's turn, and also
// which square has a turn.
pub spec fn Layout.turn(self, direction: Direction, index: Int) -> Int {
  if direction == :forward { index } else { @patches.size - 1 - index }
}

// The free list once this many squares have had their turn.
pub spec fn Layout.free_after(self, direction: Direction, turns: Int) -> [Address] {
  decreases turns
  claim if not @free.has(null) { not result.has(null) }

  if not (0 < turns <= @patches.size) { return @free }
  @patches[@turn(direction, turns - 1)].free_after(direction, @free_after(direction, turns - 1))
}

// True if none of those squares finds the heap full.
pub spec fn Layout.has_room(self, direction: Direction, turns: Int) -> Bool {
  every index, patch in @patches {
    turn = @turn(direction, index)
    turn >= turns or patch.has_room(direction, @free_after(direction, turn))
  }
}

pub spec fn Layout.patch_after(self, direction: Direction, index: Int) -> Patch {
  require 0 <= index < @patches.size

  @patches[index].stepped(direction, top(@free_after(direction, @turn(direction, index))))
}

pub spec fn Layout.can_sweep(self, direction: Direction) -> Bool {
  @has_room(direction, @patches.size)
}

pub spec fn Layout.swept(self, direction: Direction) -> Layout {
  Layout {
    patches: range_list(0, @patches.size).map(index => @patch_after(direction, index)),
    free: @free_after(direction, @patches.size),
  }
}

// A sweep in the other direction never finds the heap full, and restores every square and the free
// list.
pub proof fn sweep_is_undone(start: Layout, direction: Direction) {
  require start.is_whole(), start.can_sweep(direction)

  spec (next, back) = (start.swept(direction), direction.opposite())
  claim next.can_sweep(back) and next.swept(back) == start

  prove every index in 0..start.patches.size {
    next.patch_after(back, index) == start.patches[index]
      and next.patches[index].has_room(back, next.free_after(back, next.turn(back, index)))
  } by {
    free_list_is_retraced(start, direction, next.turn(back, index))
    free = start.free_after(direction, start.turn(direction, index))
    patch_is_undone(start.patches[index], direction, free)
  }

  free_list_is_retraced(start, direction, start.patches.size)
}

// On the way back, each square meets the free list just as it left it.
proof fn free_list_is_retraced(start: Layout, direction: Direction, turns: Int) {
  require start.is_whole(), start.can_sweep(direction), 0 <= turns <= start.patches.size
  decreases turns
  claim start.swept(direction).free_after(direction.opposite(), turns)
    == start.free_after(direction, start.patches.size - turns)

  if turns > 0 {
    free_list_is_retraced(start, direction, turns - 1)
    turn = start.patches.size - turns
    patch = start.patches[start.turn(direction, turn)]
    patch_is_undone(patch, direction, start.free_after(direction, turn))
  }
}
