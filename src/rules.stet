// The laws of motion.
//
// At each step the table is cut into squares of 2 by 2 cells, and the cuts shift by one cell from
// step to step. A ball is always heading into its square, so it needs no stored velocity: a single
// ball goes diagonally, and a merged one goes along its axis.
//
// A square's step has three parts, and each is one-to-one:
//
//   roll   mirrors the square, which moves its balls and bounces them. It's its own inverse.
//   burn   advances each merged ball's fuse, round and round. `unburn` is its inverse.
//   react  merges a pair or splits a merged ball. It's its own inverse.
part laws

import ./ball { Axis, Ball, Cargo, Fuse, fuse_length }

// A square's corners are numbered  0 1  so a mirror image is an exclusive or with each number.
//                                  2 3
pub type Flip = Int where 0 <= it <= 3
pub const left_right = 1
pub const top_bottom = 2
pub const both_ways = 3

// `room` has the flips that the cushions allow, which is both of them in the open.
pub data Square { corners: [Ball?; 4], room: Flip = both_ways }

pub inline fn Square.forward(self) -> Square {
  claim never panics

  @roll().burn().react()
}

pub inline fn Square.backward(self) -> Square {
  claim never panics

  @react().unburn().roll()
}

pub type Direction = forward | backward

pub fn Direction.opposite(self) -> Direction {
  if self == :forward { :backward } else { :forward }
}

// What a step in this direction adds to the number of the step. The claims on `World.step` and
// `run_to` work that out for themselves, so that they check this.
pub inline fn Direction.sign(self) -> Int {
  if self == :forward { 1 } else { -1 }
}

pub inline fn Square.stepped(self, direction: Direction) -> Square {
  if direction == :forward { @forward() } else { @backward() }
}

// Returns what's in each corner after a flip.
pub inline fn mirrored<T: Plain>(corners: [T; 4], flip: Flip) -> [T; 4] {
  [a, b, c, d] = corners
  match flip {
    0 => [a, b, c, d]
    1 => [b, a, d, c]
    2 => [c, d, a, b]
    else => [d, c, b, a]
  }
}

inline fn Square.roll(self) -> Square { Square { ..self, corners: mirrored(@corners, @flip()) } }

// Chooses how the balls roll. A square and its mirror image get the same answer, which is what
// makes rolling reversible.
pub inline fn Square.flip(self) -> Flip {
  wanted = match @corners {
    [some(ball), none, none, none]
      | [none, some(ball), none, none]
      | [none, none, some(ball), none]
      | [none, none, none, some(ball)] => heading(ball)

    // Two single balls that meet side by side glance off each other, and keep to their lanes.
    [some(a), some(b), none, none] | [none, none, some(a), some(b)] if are_single(a, b) =>
      top_bottom
    [some(a), none, some(b), none] | [none, some(a), none, some(b)] if are_single(a, b) =>
      left_right

    // If they meet head on, they turn through a right angle.
    [some(a), none, none, some(b)] | [none, some(a), some(b), none] if are_single(a, b) =>
      left_right

    // In any other crowd, the balls slip past each other.
    else => both_ways
  }

  wanted & @room
}

inline fn are_single(a: Ball, b: Ball) -> Bool { a.cargo is none and b.cargo is none }

// The way that a ball rolls if nothing is in its way.
pub inline fn heading(ball: Ball) -> Flip {
  if ball.cargo is some(cargo) { along(cargo.axis) } else { both_ways }
}

inline fn along(axis: Axis) -> Flip {
  if axis == :across { left_right } else { top_bottom }
}

inline fn Square.burn(self) -> Square { @with_fuses_turned(1) }
inline fn Square.unburn(self) -> Square { @with_fuses_turned(fuse_length - 1) }

inline fn Square.with_fuses_turned(self, turns: Fuse) -> Square {
  [a, b, c, d] = @corners
  corners = [turned(a, turns), turned(b, turns), turned(c, turns), turned(d, turns)]
  Square { ..self, corners }
}

inline fn turned(corner: Ball?, turns: Fuse) -> Ball? {
  ball = try corner
  cargo = ball.cargo else return ball
  Ball { ..ball, cargo: Cargo { ..cargo, fuse: (cargo.fuse + turns) % fuse_length } }
}

// Exchanges these two states, if there's nothing else in the square and no cushion:
// - two single balls of one color, side by side
// - a merged ball whose fuse is at 0, where the lower number of the two would be
inline fn Square.react(self) -> Square {
  if @room != both_ways { return self }
  match @corners {
    [some(ball), none, none, none] => @split(ball, 0)
    [none, some(ball), none, none] => @split(ball, 1)
    [none, none, some(ball), none] => @split(ball, 2)
    [none, none, none, some(ball)] => @split(ball, 3)
    [some(a), some(b), none, none] => @merge(a, 0, b, 1, :down)
    [none, none, some(a), some(b)] => @merge(a, 2, b, 3, :down)
    [some(a), none, some(b), none] => @merge(a, 0, b, 2, :across)
    [none, some(a), none, some(b)] => @merge(a, 1, b, 3, :across)
    else => self
  }
}

type Corner = Int where 0 <= it <= 3

inline fn Square.split(self, ball: Ball, corner: Corner) -> Square {
  cargo = ball.cargo else return self
  if cargo.fuse != 0 { return self }

  var square = self
  beside = corner ^ along(cargo.axis) ^ both_ways
  square.corners[corner] = Ball { number: ball.number, color: ball.color }
  square.corners[beside] = Ball { number: cargo.passenger, color: ball.color }
  square
}

inline fn Square.merge(self, a: Ball, at_a: Corner, b: Ball, at_b: Corner, axis: Axis) -> Square {
  if not are_single(a, b) or a.color != b.color or a.number == b.number { return self }

  var corners: [Ball?; 4] = [none; 4]
  corners[if a.number < b.number { at_a } else { at_b }] = Ball {
    number: min(a.number, b.number),
    color: a.color,
    cargo: Cargo { passenger: max(a.number, b.number), axis, fuse: 0 },
  }

  Square { corners }
}
