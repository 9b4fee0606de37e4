import ./ball { Ball, Cargo }
import ./table_size { TableSize }

test "a table is written with its balls in block order" {
  var world = World.new(TableSize(1200, 4), 1005)
  cargo = Cargo { passenger: 16_777_215, axis: :down, fuse: 14 }
  world.place(1199, 3, Ball { number: 7000, color: :green, cargo })
  world.place(0, 0, Ball { number: 0, color: :red })
  expect text_of(world) == """
    table 1200 4
    step 0
    blocks 1005
    ball 0 1199 3 7000 green 16777215 down 14
    ball 1 0 0 0 red
    free 2-1004

    """
}

test "`free` stands alone if no block is" {
  var world = World.new(TableSize(1, 1), 1)
  world.place(0, 0, Ball { number: 1, color: :blue })
  expect text_of(world).ends_with(" blue\nfree\n")
}

test "only free blocks that rise by one make a run" {
  expect longest_runs([7, 8, 3, 2, 4, 6, 9, 10, 11]).map(run => (run.first, run.last))
    == [(7, 8), (3, 3), (2, 2), (4, 4), (6, 6), (9, 11)]
}
