// Why the fast path gives each square that it steps what the rules would. None of this is compiled.
part of world

// The tables were made from a few sample balls, but they're right for every ball.
proof fn outcome_is_right(contents: Contents, direction: Direction, to: Cell) {
  require is_packed(contents)

  spec outcome = outcome_of(contents, direction)
  spec next = moved(contents, to, outcome.motion)
  claim outcome.flip == heading(ball_of(contents))
  claim outcome.splits == is_due(ball_of(contents), direction)
  claim is_packed(next) and ball_of(next) == aged(ball_of(contents), direction)
}

// The same for the table of how two balls bounce.
proof fn pair_is_right(
  square: Square,
  one: Int,
  a: Contents,
  other: Int,
  b: Contents,
  direction: Direction,
) {
  require 0 <= one < other < 4, is_packed(a), is_packed(b), square.room == both_ways
  require every k in 0..4 {
    square.corners[k] == if k == one { ball_of(a) } else if k == other { ball_of(b) } else { none }
  }

  spec are_single = (motion_of(a) | motion_of(b)) == 0
  claim square.flip() == if are_single { pair_flips[one ^ other] } else { both_ways }
  claim square.is_calm(direction)
    != (are_single and one ^ other != both_ways and color_of(a) == color_of(b))
}

// True if the mask has a bit for each corner that has a ball.
spec fn shows(corners: u64, patch: Patch) -> Bool {
  corners < 16 and every k in 0..4 { has_bit(corners, k) == (patch.blocks[k] != null) }
}

// True if the square has taken its step, and nothing else has changed.
spec fn World.has_rolled(self, site: Site, direction: Direction, before: World) -> Bool {
  @patch(site).follows_idly(before.patch(site), direction)
    and @differs_only_in(site, before)
    and @heap.free_list() == before.heap.free_list()
}

spec fn has_moved(block: Contents?, before: Contents?, to: Int, direction: Direction) -> Bool {
  names(block, to)
    and block is some(now)
    and before is some(was)
    and ball_of(now) == aged(ball_of(was), direction)
}

// The first `done` squares have taken a step that didn't use the free list, apart from the eventful
// ones. The rest are untouched.
spec fn has_glided(
  now: Layout,
  start: Layout,
  direction: Direction,
  done: Int,
  eventful: [Int],
) -> Bool {
  opaque

  claim if result { eventful.size <= done }

  now.free == start.free
    and now.patches.size == start.patches.size
    and eventful.size <= done
    and is_rising(eventful)
    and (every index in eventful { 0 <= index < done })
    and every index, patch in now.patches {
      if index < done and not eventful.has(index) {
        patch.follows_idly(start.patches[index], direction)
      } else {
        patch == start.patches[index]
      }
    }
}

spec fn is_rising(squares: [Int]) -> Bool {
  every j in 0..squares.size {
    every i in 0..j { squares[i] < squares[j] }
  }
}

// The same for one strip, with a mask of the squares that haven't stepped.
spec fn World.is_gliding(self, strip: Strip, direction: Direction, waiting: u64) -> Bool {
  opaque

  claim if result { has_only_squares(waiting, strip_squares) }

  now = @layout(strip.cuts)
  @is_cut_by(strip.cuts)
    and strip.is_true()
    and (every k in 0..64 { not has_bit(waiting, k) or has_bit(strip.occupied, k) })
    and now.free == strip.found.free
    and now.patches.size == strip.found.patches.size
    and every index, patch in now.patches {
      if strip.has(index) and not has_bit(waiting, strip.bit(index)) {
        patch.follows_idly(strip.found.patches[index], direction)
      } else {
        patch == strip.found.patches[index]
      }
    }
}

spec fn has_only_squares(mask: u64, size: Int) -> Bool {
  every k in 0..64 { not has_bit(mask, k) or (k % 2 == 0 and k < 2 * size) }
}

// `squares` is `before`, followed by the squares in the mask of the strip that begins at `index`.
spec fn lists(squares: [Int], before: [Int], index: Int, mask: u64) -> Bool {
  lists_below(squares, before, index, mask, 64)
}

spec fn lists_below(squares: [Int], before: [Int], index: Int, mask: u64, bit: Int) -> Bool {
  before.is_prefix_of(squares)
    and (squares.size == before.size or squares.size <= squares[squares.size - 1] + 1)
    and (every j in before.size..squares.size {
      has_bit(mask, 2 * (squares[j] - index))
        and 2 * (squares[j] - index) < bit
        and every i in before.size..j { squares[i] < squares[j] }
    })
    and every k in 0..bit { not has_bit(mask, k) or squares.has(index + k / 2) }
}

// Once its waiting squares are listed, a strip joins the part of the table that's done.
proof fn strip_is_done(
  world: World,
  start: Layout,
  strip: Strip,
  direction: Direction,
  waiting: u64,
  listed: [Int],
  eventful: [Int],
) {
  require has_glided(strip.found, start, direction, strip.index, listed)
  require world.is_gliding(strip, direction, waiting), lists(eventful, listed, strip.index, waiting)
  claim has_glided(world.layout(strip.cuts), start, direction, strip.index + strip.size, eventful)

  prove every index in 0..strip.found.patches.size {
    eventful.has(index)
      == if index < strip.index { listed.has(index) } else { has_bit(waiting, strip.bit(index)) }
  }
}

spec fn Strip.has(self, index: Int) -> Bool { @index <= index < @index + @size }
spec fn Strip.bit(self, index: Int) -> Int { 2 * (index - @index) }

// The masks agree with the layout that the survey found.
spec fn Strip.is_true(self) -> Bool {
  opaque
  @size <= strip_squares
    and has_only_squares(@occupied, @size)
    and every index in @index..@index + @size { @is_true_of(index) }
}

spec fn Strip.is_true_of(self, index: Int) -> Bool {
  bit = @bit(index)
  0 <= bit < 64
    and 0 <= index < @cuts.count()
    and @found.patches.get(index) is some(patch)
    and patch.is_whole()
    and shows(@corners(bit), patch)
    and has_bit(@occupied, bit) == (@corners(bit) != 0)
    and @cuts.site(index).first == @first + bit
    and has_bit(@open, bit) == (@cuts.site(index).room == both_ways)
}

proof fn Strip.has_corners(self, bit: Int) {
  require 0 <= bit < 63

  spec corners = @corners(bit)
  claim corners < 16
  claim has_bit(corners, 0) == has_bit(@top, bit) and has_bit(corners, 1) == has_bit(@top, bit + 1)
  claim has_bit(corners, 2) == has_bit(@bottom, bit)
    and has_bit(corners, 3) == has_bit(@bottom, bit + 1)
  claim has_bit(@top | @top >> 1 | @bottom | @bottom >> 1, bit) == (corners != 0)
}

proof fn Strip.counts_right(self, bit: Int) {
  require 0 <= bit < 63, @corners(bit) != 0
  claim 0 <= @lone_corner(bit) < 4
  claim if has_bit(@crowded(), bit) {
    @corners(bit).count_ones() >= 2
  } else {
    @corners(bit) == u64(1) << @lone_corner(bit)
  }
}

// An empty square is the same after a step, so there's nothing to do for it.
proof fn empty_squares_glide(world: World, strip: Strip, direction: Direction) {
  require world.is_cut_by(strip.cuts), strip.found == world.layout(strip.cuts), strip.is_true()
  claim world.is_gliding(strip, direction, strip.occupied)

  prove every index in strip.index..strip.index + strip.size {
    strip.found.patches.get(index) is some(patch)
      and (has_bit(strip.occupied, strip.bit(index)) or patch.follows_idly(patch, direction))
  } by {
    empty_patch_stays(strip.found.patches[index], direction)
  }
}

proof fn empty_patch_stays(patch: Patch, direction: Direction) {
  require patch.is_whole(), shows(0, patch)
  claim patch.follows_idly(patch, direction)

  calm_patch_only_rolls(patch, direction)
}

// A square that's waiting is still as the survey found it.
proof fn square_is_waiting(
  world: World,
  strip: Strip,
  direction: Direction,
  waiting: u64,
  bit: Int,
) {
  require world.is_gliding(strip, direction, waiting)
  require has_bit(waiting, bit), has_bit(strip.open, bit)

  spec index = strip.index + bit / 2
  spec site = strip.cuts.site(index)
  claim 0 <= index < strip.cuts.count() and bit == strip.bit(index) and strip.has(index)
  claim site.first == strip.first + bit and site.room == both_ways
  claim site.fits(world.size)
  claim strip.corners(bit) != 0 and shows(strip.corners(bit), world.patch(site))

  unfold strip.is_true()
  layout_has_square(world, strip.cuts, index)
}

proof fn square_has_glided(
  before: World,
  after: World,
  strip: Strip,
  direction: Direction,
  waiting: u64,
  bit: Int,
) {
  spec index = strip.index + bit / 2

  require before.is_gliding(strip, direction, waiting), has_bit(waiting, bit)
  require 0 <= index < strip.cuts.count(), bit == strip.bit(index), strip.has(index)
  require after.has_rolled(strip.cuts.site(index), direction, before)

  claim after.is_gliding(strip, direction, without_bit(waiting, bit))

  layout_has_square(before, strip.cuts, index)
  one_square_changed(before, after, strip.cuts, index)
}
