import ./ball { Cargo }
import ./rack { Plan }
import ./table_size { TableSize }

fn two_balls(blocks: Int) -> World {
  var world = World.new(TableSize(4, 2), blocks)
  world.place(0, 0, Ball { number: 1, color: :red })
  cargo = Cargo { passenger: 3, axis: :down, fuse: 0 }
  world.place(2, 1, Ball { number: 2, color: :blue, cargo })
  world
}

test "a small table is drawn cell for cell, above its heap" {
  expect draw(two_balls(6), :start, Screen {}).lines() == [
    "The start, at step 0",
    "┌────┐",
    "│o   │",
    "│  @ │",
    "└────┘",
    "Heap: 2 of 6 in use. Free list: 2 → 3 → 4 …",
    "o@____",
  ]
}

test "a short or empty free list is shown whole" {
  expect free_list(two_balls(5)) == "Free list: 2 → 3 → 4"
  expect free_list(two_balls(2)) == "No block is free."
}

test "balls are colored if the screen can show it" {
  picture = draw(two_balls(3), :start, Screen { has_color: true })
  expect picture.ends_with("\n\u{1b}[91mo\u{1b}[m\u{1b}[94m@\u{1b}[m_\n")
}

test "a shrunk table is shaded by how full each part of it is" {
  world = rack.set_up(Plan { balls: 16, width: 8, height: 4, seed: 1 })
  expect draw_table(world, Screen { columns: 6, rows: 10 }).lines()
    == ["┌────┐", "│ ▓▒ │", "│▓██▒│", "└────┘"]
}

test "a picture fits its screen" {
  screen = Screen { columns: each(60, 80, 133), rows: each(9, 24) }
  world = rack.set_up(Plan { balls: each(1, 100, 121, 700), seed: 1 })
  lines = draw(world, :turning, screen).lines()
  expect lines.size < screen.rows and lines.all(line => line.char_count() <= screen.columns)
}
