import random
import sim
import tasks
import ./ball { Axis, Cargo, Color, fuse_length }
import ./model { Model }

// Fills about this share of a table's cells, in both the real world and the model.
fn scatter(width: Side, height: Side, share: F64, spare: Int, seed: Int) -> (World, Model) {
  var rng = random.new(seed), balls = List<(Int, Int, Ball)>()
  for y in 0..height {
    for x in 0..width {
      if not rng.chance(share) { continue }
      number = u32(2 * balls.size)
      axis = Axis.all[rng.below(2)]
      cargo = Cargo { passenger: number + 1, axis, fuse: u8(rng.below(fuse_length)) }
      color = Color.all[rng.below(2)]
      balls.push((x, y, Ball { number, color, cargo: if rng.chance(0.5) { cargo } else { none } }))
    }
  }

  capacity = balls.size + spare
  var world = World.new(TableSize(width, height), capacity)
  var model = Model { width, height, free: List.filled_by(capacity, i => u32(capacity - 1 - i)) }
  rng.shuffle(edit balls)
  for (x, y, ball) in balls {
    world.place(x, y, ball)
    model.place(x, y, ball)
  }

  (world, model)
}

fn World.state(self) -> (Int, List<Address>, List<u8>) { (@time, @cells, @heap.bytes()) }

fn expect_same(world: World, model: Model) {
  expect world.time == model.time
  expect world.heap.next_free(world.heap.capacity()) == model.free.reversed()
  expect world.cells.count(address => address != null) == model.pieces.size
  for piece in model.pieces {
    cell = world.cell_at(piece.x, piece.y)
    expect world.cells[cell] == piece.address
    expect unpack(world.heap.read(piece.address)) == (cell, piece.ball)
  }
}

// Runs forward beside the model, and then back through each state that it saw. Returns how many
// steps there was room for.
fn round_trip(take start: (World, Model), steps: Int) -> Int {
  var world = start.0, model = start.1, history = List<World>()
  for _ in 0..steps {
    before = copy world
    next = model.stepped() else {
      expect world.step(:forward) fails Full {}
      expect world.state() == before.state()
      break
    }

    traffic = world.step(:forward)
    expect traffic.splits - traffic.merges == next.pieces.size - model.pieces.size
    model = next
    expect_same(world, model)
    history.push(before)
  }

  for before in reverse history {
    _ = world.step(:backward)
    expect world.state() == before.state()
  }

  history.size
}

type SmallSide = Int where 1 <= it <= 9
type Tenths = Int where 0 <= it <= 10
type Spare = Int where 0 <= it <= 12

test "any small table follows the model, and retraces its steps" (
  width: SmallSide,
  height: SmallSide,
  density: Tenths,
  spare: Spare,
  seed: u32,
) {
  _ = round_trip(scatter(width, height, F64(density) / 10.0, spare, seed), 20)
}

test "a long run follows the model, and retraces its steps" {
  expect round_trip(scatter(each(20, 21), each(10, 11), 0.2, 100, 1), 200) == 200
}

test "a wide table that runs out of blocks stops at a whole step" {
  steps = round_trip(scatter(each(127, 128, 129, 300), 8, 0.1, 8, each(1, 2, 3)), 100)
  expect 0 < steps < 100
}

// A fast path that gave up on every square would meet its claims, and only be slow.
test "the fast path leaves only the squares with a cushion, a split or a merge" {
  var world = scatter(each(70, 71), 9, each(0.1, 0.5), 300, 1).0
  direction = each(Direction.forward, :backward)
  for _ in 0..20 {
    cuts = world.next_cuts(direction)
    var glided = copy world
    in_the_open = glided.glide(cuts, direction).count(index => cuts.site(index).room == both_ways)
    traffic = world.step(direction)
    expect in_the_open == traffic.splits + traffic.merges
  }
}

test "a step backward can find the heap full too, and then changes nothing" {
  var world = World.new(TableSize(6, 6), 1)
  cargo = Cargo { passenger: 2, axis: :across, fuse: 0 }
  world.place(2, 2, Ball { number: 1, color: :red, cargo })
  before = copy world
  expect world.step(:backward) fails Full {}
  expect world.state() == before.state()
}

test "time can run backward from the start" {
  var world = scatter(9, 8, 0.3, 100, 5).0
  start = copy world
  for _ in 0..41 { _ = world.step(:backward) }
  expect world.time == -41 and world.heap.bytes() != start.heap.bytes()
  for _ in 0..41 { _ = world.step(:forward) }
  expect world.state() == start.state()
}

test "a block that two balls share is noticed" {
  sim.allow_panics(1)
  x = each(0, 1, 3, 5)
  expect tasks.isolated(() => {
    var world = World.new(TableSize(8, 8), 2)
    world.place(2, 2, Ball { number: 1, color: :red })
    world.cells[world.cell_at(x, 2)] = 0
    _ = world.step(:forward)
  }) fails tasks.StopReport { .. }
}

test "a draft of any world's balls and free blocks builds that world again" (
  width: SmallSide,
  height: SmallSide,
  density: Tenths,
  spare: Spare,
  seed: u32,
) {
  var world = scatter(width, height, F64(density) / 10.0, spare, seed).0
  for _ in 0..21 {
    _ = world.step(:forward) catch _ { break }
  }

  capacity = world.heap.capacity()
  var draft = Draft(world.size, world.time, capacity)
  for block in reverse 0..capacity {
    if world.seat(u32(block)) is some(seat) { draft.add_ball(seat) }
  }

  for block in world.heap.next_free(capacity) { draft.add_free(block) }
  expect draft.build().state() == world.state()
}

fn red_seat(block: Address, x: Int, number: Number, passenger: Number? = none) -> Seat {
  cargo = passenger.map(higher => Cargo { passenger: higher, axis: :down, fuse: 0 })
  Seat { block, x, y: 0, ball: Ball { number, color: :red, cargo } }
}

test "a draft takes no block, cell or number twice, and knows which block is left" {
  var draft = Draft(TableSize(4, 4), 0, 3)
  draft.add_ball(red_seat(0, 0, 5, passenger: 7))
  draft.add_free(2)
  expect draft.add_free(0) fails :block(0)
  expect draft.add_free(2) fails :block(2)
  expect draft.add_ball(red_seat(0, 1, 1)) fails :block(0)
  expect draft.add_ball(red_seat(2, 1, 1)) fails :block(2)
  expect draft.add_ball(red_seat(1, 0, 1)) fails :cell(0, 0)
  expect draft.add_ball(red_seat(1, 1, 5)) fails :number(5)
  expect draft.add_ball(red_seat(1, 1, 7)) fails :number(7)
  expect draft.add_ball(red_seat(1, 1, 1, passenger: 5)) fails :number(5)
  expect draft.add_ball(red_seat(1, 1, 1, passenger: 7)) fails :number(7)
  expect draft.unnamed_block() == 1
  draft.add_ball(red_seat(1, 1, 1, passenger: 6))
  expect draft.unnamed_block() is none
}
