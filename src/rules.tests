import ./ball { Fuse, Number }

fn red(number: Number) -> Ball? { Ball { number, color: :red } }
fn blue(number: Number) -> Ball? { Ball { number, color: :blue } }

fn merged(axis: Axis, fuse: Fuse) -> Ball? {
  Ball { number: 1, color: :red, cargo: Cargo { passenger: 2, axis, fuse } }
}

fn after(corners: [Ball?; 4], room: Flip = both_ways) -> [Ball?; 4] {
  Square { corners, room }.forward().corners
}

test "a single ball rolls diagonally, and a merged one along its axis" {
  expect after([red(1), none, none, none]) == [none, none, none, red(1)]
  expect after([merged(:across, 0), none, none, none]) == [none, merged(:across, 1), none, none]
  expect after([merged(:down, 3), none, none, none]) == [none, none, merged(:down, 4), none]
}

test "balls that meet head on turn through a right angle" {
  expect after([red(1), none, none, red(2)]) == [none, red(1), red(2), none]
}

test "balls of two colors glance off each other" {
  expect after([red(1), none, blue(2), none]) == [none, red(1), none, blue(2)]
  expect after([red(1), blue(2), none, none]) == [none, none, red(1), blue(2)]
}

test "balls of one color merge, in the lower number's lane" {
  expect after([red(1), none, red(2), none]) == [none, merged(:across, 0), none, none]
  expect after([red(2), none, red(1), none]) == [none, none, none, merged(:across, 0)]
  expect after([none, none, red(2), red(1)]) == [none, merged(:down, 0), none, none]
}

test "a merged ball splits when its fuse comes round" {
  expect after([merged(:across, 14), none, none, none]) == [none, red(1), none, red(2)]
  expect after([merged(:down, 14), none, none, none]) == [none, none, red(1), red(2)]
}

test "a merged ball with no room to split goes round again" {
  expect after([merged(:down, 14), blue(3), none, none]) == [none, none, blue(3), merged(:down, 0)]
  expect after([merged(:down, 14), none, none, none], top_bottom)
    == [none, none, merged(:down, 0), none]
}

test "a cushion turns a ball back" {
  expect after([red(1), none, none, none], left_right) == [none, red(1), none, none]
  expect after([red(1), none, none, none], 0) == [red(1), none, none, none]
}

test "each direction undoes the other" (square: Square) {
  expect square.forward().backward() == square and square.backward().forward() == square
}
