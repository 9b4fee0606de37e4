// How the table's cells and the heap's blocks refer to each other. None of this is compiled.
//
// A World has to be seated whenever it's passed to a call, so a function that's partway through a
// change can only be described by its cells and its heap.
part of world

// Balls and the blocks in use are paired off: each names the other.
spec fn is_seated(cells: [Address], heap: Heap, size: TableSize) -> Bool {
  opaque
  (every cell, address in cells {
    address == null or (is_on_table(cell, size) and names(heap.block(address), cell))
  })
    and every address: Address {
      if heap.block(address) is some(contents) { cells.get(cell_of(contents)) == address }
    }
}

spec fn names(block: Contents?, cell: Int) -> Bool {
  block is some(contents) and is_packed(contents) and cell_of(contents) == cell
}

spec fn address_in(cells: [Address], cell: Int) -> Address { cells.get(cell) else null }

spec fn occupant(cells: [Address], heap: Heap, cell: Int) -> Ball? {
  ball_of(try heap.block(address_in(cells, cell)))
}

spec fn patch_of(cells: [Address], heap: Heap, stride: Int, site: Site) -> Patch {
  (a, b, c, d) = (site.first, site.first + 1, site.first + stride, site.first + stride + 1)
  corners = [
    occupant(cells, heap, a),
    occupant(cells, heap, b),
    occupant(cells, heap, c),
    occupant(cells, heap, d),
  ]

  Patch {
    square: Square { corners, room: site.room },
    blocks: [
      address_in(cells, a),
      address_in(cells, b),
      address_in(cells, c),
      address_in(cells, d),
    ],
  }
}

spec fn World.patch(self, site: Site) -> Patch {
  opaque
  patch_of(@cells, @heap, @size.width + 2, site)
}

spec fn World.is_cut_by(self, cuts: Cuts) -> Bool { cuts.size == @size }

// The world as a sweep sees it.
spec fn World.layout(self, cuts: Cuts) -> Layout {
  opaque

  claim result.patches.size == cuts.count() and result.free == @heap.free_list()

  patches = range_list(0, cuts.count()).map(index => @patch(cuts.site(index)))
  Layout { patches, free: @heap.free_list() }
}

proof fn layout_has_square(world: World, cuts: Cuts, index: Int) {
  require world.is_cut_by(cuts), 0 <= index < cuts.count()
  claim world.layout(cuts).patches[index] == world.patch(cuts.site(index))
  claim cuts.site(index).fits(world.size)

  every_square_fits(cuts, index)
}

proof fn layout_is_whole(world: World, cuts: Cuts) {
  require world.is_cut_by(cuts)
  claim world.layout(cuts).is_whole()

  prove every index, patch in world.layout(cuts).patches { patch.is_whole() } by {
    layout_has_square(world, cuts, index)
    square_is_seated(world, cuts.site(index))
  }
}

// A layout leaves nothing out, so two worlds that have the same one are the same to the last byte.
proof fn layout_is_everything(a: World, b: World, cuts: Cuts) {
  require a.is_cut_by(cuts), a.is_like(b), a.layout(cuts) == b.layout(cuts)
  claim identical(a, b)

  prove every cell, address in a.cells {
    address == b.cells[cell] and a.heap.block(address) == b.heap.block(address)
  } by {
    cell_is_in_layout(a, b, cuts, cell)
  }

  // Every block in use is some cell's, so only the free list is left, and the layout has that.
  heap.is_only_its_blocks(a.heap, b.heap)
}

proof fn cell_is_in_layout(a: World, b: World, cuts: Cuts, cell: Int) {
  require a.is_cut_by(cuts),
    a.is_like(b),
    a.layout(cuts) == b.layout(cuts),
    0 <= cell < a.cells.size
  claim a.cells[cell] == b.cells[cell]
    and a.heap.block(a.cells[cell]) == b.heap.block(a.cells[cell])

  unfold is_seated(a.cells, a.heap, a.size)
  unfold is_seated(b.cells, b.heap, b.size)
  if is_on_table(cell, a.size) {
    squares_cover_the_table(cuts, cell)
    layout_has_square(a, cuts, cuts.square_of(cell))
    layout_has_square(b, cuts, cuts.square_of(cell))
    prove a.cells[cell] == b.cells[cell]
    prove occupant(a.cells, a.heap, cell) == occupant(b.cells, b.heap, cell)
    if a.heap.block(a.cells[cell]) is some(contents) { unpacking_loses_nothing(contents) }
  }
}

// A change to one square leaves the others alone.
proof fn one_square_changed(before: World, after: World, cuts: Cuts, index: Int) {
  require before.is_cut_by(cuts), 0 <= index < cuts.count()
  require after.differs_only_in(cuts.site(index), before)
  claim after.layout(cuts).patches
    == before.layout(cuts).patches.with_item_at(index, after.patch(cuts.site(index)))

  prove every other in 0..cuts.count() {
    other == index or after.layout(cuts).patches[other] == before.layout(cuts).patches[other]
  } by {
    squares_are_apart(cuts, index, other)
    far_square_is_unchanged(before, after, cuts.site(index), cuts.site(other))
  }

  layout_has_square(after, cuts, index)
}

proof fn far_square_is_unchanged(before: World, after: World, changed: Site, far: Site) {
  require after.differs_only_in(changed, before), far.is_apart_from(changed, before.size.width + 2)
  claim after.patch(far) == before.patch(far)
}

// The two worlds differ at most in where their balls are, and in their free lists.
spec fn World.is_like(self, other: World) -> Bool {
  @size == other.size and @time == other.time and @heap.capacity() == other.heap.capacity()
}

// Every ball outside this square is as it was, and in the same block.
spec fn World.differs_only_in(self, site: Site, before: World) -> Bool {
  @is_like(before) and is_same_outside(site, before, @cells, @heap)
}

spec fn is_same_outside(site: Site, before: World, cells: [Address], heap: Heap) -> Bool {
  opaque
  cells.size == before.cells.size and every cell, address in cells {
    is_in_square(cell, site.first, before.size.width + 2)
      or (address == before.cells[cell] and heap.block(address) == before.heap.block(address))
  }
}

// What a seated world's cells hold, for one square.
proof fn square_is_seated(world: World, site: Site) {
  require site.fits(world.size)

  spec patch = world.patch(site)
  claim patch == patch_of(world.cells, world.heap, world.size.width + 2, site)
  claim patch.is_whole() and are_distinct(patch.blocks)
  claim every k in 0..4 {
    cell = cell_at_corner(site.first, world.size.width + 2, k)
    world.cells.get(cell) == patch.blocks[k]
      and (patch.blocks[k] == null or holds_ball(world.heap, patch, k, cell))
      and (patch.blocks[k] == null or is_on_table(cell, world.size))
  }

  unfold is_seated(world.cells, world.heap, world.size)
}

spec fn holds_ball(heap: Heap, patch: Patch, k: Int, cell: Int) -> Bool {
  require 0 <= k < 4

  heap.block(patch.blocks[k]) is some(contents)
    and names(contents, cell)
    and ball_of(contents) == patch.square.corners[k]
}

// True if only one square's balls were replaced, using its own blocks or free ones, and the blocks
// that were left over were freed.
spec fn is_reseated(before: World, cells: [Address], heap: Heap, site: Site, next: Patch) -> Bool {
  (stride, held) = (before.size.width + 2, before.patch(site).blocks)
  next.is_whole()
    and next.square.room == site.room
    and cells.size == before.cells.size
    and (every cell, address in cells {
      is_in_square(cell, site.first, stride) or address == before.cells[cell]
    })
    and (every k in 0..4 {
      (cell, address) = (cell_at_corner(site.first, stride, k), next.blocks[k])
      cells.get(cell) == address
        and if address != null {
          holds_ball(heap, next, k, cell)
            and is_on_table(cell, before.size)
            and (is_among(address, held) or before.heap.block(address) is none)
        }
    })
    and every address: Address {
      kept = if is_among(address, held) { none } else { before.heap.block(address) }
      is_among(address, next.blocks) or heap.block(address) == kept
    }
}

// Such a change keeps a world seated.
proof fn reseat(before: World, cells: [Address], heap: Heap, site: Site, next: Patch) {
  require site.fits(before.size), is_reseated(before, cells, heap, site, next)
  claim is_seated(cells, heap, before.size)
  claim patch_of(cells, heap, before.size.width + 2, site) == next
  claim is_same_outside(site, before, cells, heap)

  square_is_seated(before, site)
  unfold is_seated(before.cells, before.heap, before.size)
  unfold is_seated(cells, heap, before.size)
  unfold is_same_outside(site, before, cells, heap)
}

spec fn is_among(address: Address, blocks: [Address; 4]) -> Bool {
  address == blocks[0] or address == blocks[1] or address == blocks[2] or address == blocks[3]
}

spec fn are_distinct(blocks: [Address; 4]) -> Bool {
  every j in 0..4 {
    every i in 0..j { blocks[i] == null or blocks[i] != blocks[j] }
  }
}

// The heaps differ at most in what these blocks hold.
spec fn differs_only_among(blocks: [Address; 4], heap: Heap, before: Heap) -> Bool {
  heap.capacity() == before.capacity()
    and heap.free_list() == before.free_list()
    and every address: Address {
      heap.is_in_use(address) == before.is_in_use(address)
        and (is_among(address, blocks) or heap.block(address) == before.block(address))
    }
}

// No ball goes through a cushion.
proof fn stays_on_table(world: World, site: Site, direction: Direction) {
  require site.fits(world.size)
  claim every k in 0..4 {
    not world.patch(site).move(direction).is_filled[k]
      or is_on_table(cell_at_corner(site.first, world.size.width + 2, k), world.size)
  }

  patch = world.patch(site)
  square_is_seated(world, site)
  rules.changes_one_corner(patch.square, direction)
  unfold patch.move(direction)
}
