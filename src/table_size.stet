// A table's width and height. This is the one place that tests the limit on its cells.
import ./limits { Side, max_cells }

pub type TableSize { pub readonly width: Side, pub readonly height: Side }
  claim @width * @height <= max_cells

pub data TooManyCells {}

pub fn TableSize.new(width: Side, height: Side) -> TableSize fails TooManyCells {
  if width * height > max_cells { fail TooManyCells {} }
  TableSize { width, height }
}

test "a table may have 100,000,000 cells, and no more" {
  expect TableSize(10_000, 10_000) succeeds
  expect TableSize(10_000, 10_001) fails TooManyCells {}
}
