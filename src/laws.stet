// What's proved of the rules, for every square that there can be.
part of rules

// The rule is one-to-one: each direction undoes the other, whatever is in the square.
pub proof fn is_one_to_one(square: Square) {
  claim square.forward().backward() == square
  claim square.backward().forward() == square

  roll_undoes_itself(square)
  fuses_turn_back(square.roll())
  react_undoes_itself(square.roll().burn())

  react_undoes_itself(square)
  fuses_turn_back(square.react())
  roll_undoes_itself(square.react().unburn())
}

proof fn roll_undoes_itself(square: Square) {
  claim square.roll().roll() == square

  // The second roll chooses the same mirror as the first.
  prove square.roll().flip() == square.flip()
}

proof fn fuses_turn_back(square: Square) {
  claim square.burn().unburn() == square and square.unburn().burn() == square
}

proof fn react_undoes_itself(square: Square) { claim square.react().react() == square }

// How the balls roll in a step. Going backward, they roll last.
pub spec fn Square.flip_going(self, direction: Direction) -> Flip {
  opaque
  if direction == :forward { @flip() } else { @backward().flip() }
}

pub spec fn Square.filled(self) -> [Bool; 4] {
  [a, b, c, d] = @corners
  [a is not none, b is not none, c is not none, d is not none]
}

// The step back rolls the balls by the same mirror, so it takes their blocks back too.
pub proof fn step_is_undone(square: Square, direction: Direction) {
  spec (next, back) = (square.stepped(direction), direction.opposite())
  claim next.stepped(back) == square and next.flip_going(back) == square.flip_going(direction)

  is_one_to_one(square)
}

// Apart from rolling, a step fills or empties at most one corner, and only in the open.
pub proof fn changes_one_corner(square: Square, direction: Direction) {
  spec (next, flip) = (square.stepped(direction), square.flip_going(direction))
  claim next.room == square.room and flip & square.room == flip
  claim differences(mirrored(square.filled(), flip), next.filled())
    <= if square.room == both_ways { 1 } else { 0 }
}

spec fn differences(a: [Bool; 4], b: [Bool; 4]) -> Int {
  Int(a[0] != b[0]) + Int(a[1] != b[1]) + Int(a[2] != b[2]) + Int(a[3] != b[3])
}

// A square is calm if nothing in it merges or splits.
pub spec fn Square.is_calm(self, direction: Direction) -> Bool {
  match @corners {
    [some(ball), none, none, none]
      | [none, some(ball), none, none]
      | [none, none, some(ball), none]
      | [none, none, none, some(ball)] => not is_due(ball, direction)
    [some(a), some(b), none, none]
      | [none, none, some(a), some(b)]
      | [some(a), none, some(b), none]
      | [none, some(a), none, some(b)] => not are_single(a, b) or a.color != b.color
    else => true
  }
}

// True if the ball would split in this step, were it alone in the open.
pub spec fn is_due(ball: Ball, direction: Direction) -> Bool {
  ball.cargo is some(cargo)
    and cargo.fuse == if direction == :forward { fuse_length - 1 } else { 0 }
}

// The same ball, a step later or earlier.
pub spec fn aged(corner: Ball?, direction: Direction) -> Ball? {
  turned(corner, if direction == :forward { 1 } else { fuse_length - 1 })
}

// In a calm square, the balls only roll and age. The fast path relies on this.
pub proof fn calm_square_only_rolls(square: Square, direction: Direction) {
  require square.is_calm(direction)

  spec rolled = mirrored(square.corners, square.flip())
  claim every k in 0..4 {
    square.stepped(direction).corners[k] == aged(rolled[k], direction)
  }

  claim square.stepped(direction).room == square.room
  claim square.flip_going(direction) == square.flip()
}

// A step never loses a ball, copies one or changes its color.
pub proof fn keeps_every_ball(square: Square, direction: Direction, single: Ball) {
  claim count_of(single, square.stepped(direction)) == count_of(single, square)

  forward_keeps_all(square, single)
  forward_keeps_all(square.backward(), single)
  is_one_to_one(square)
}

proof fn forward_keeps_all(square: Square, single: Ball) {
  claim count_of(single, square.forward()) == count_of(single, square)

  burn_keeps_all(square.roll(), single)
  react_keeps_all(square.roll().burn(), single)
}

proof fn burn_keeps_all(square: Square, single: Ball) {
  claim count_of(single, square.burn()) == count_of(single, square)
}

proof fn react_keeps_all(square: Square, single: Ball) {
  claim count_of(single, square.react()) == count_of(single, square)
}

pub spec fn count_of(single: Ball, square: Square) -> Int {
  [a, b, c, d] = square.corners
  count_in(single, a) + count_in(single, b) + count_in(single, c) + count_in(single, d)
}

pub spec fn count_in(single: Ball, corner: Ball?) -> Int {
  ball = corner else return 0
  is_aboard = ball.cargo is some(cargo) and cargo.passenger == single.number
  if ball.color == single.color and (ball.number == single.number or is_aboard) { 1 } else { 0 }
}

// Away from the cushions, a step keeps the momentum. Balls head into a square before the step and
// out of it afterward, which is why the sign changes.
pub proof fn keeps_momentum(square: Square) {
  require square.room == both_ways
  claim rightward(square.forward()) == -rightward(square)
  claim downward(square.forward()) == -downward(square)

  roll_keeps_momentum(square)
  burn_keeps_momentum(square.roll())
  react_keeps_momentum(square.roll().burn())
}

proof fn roll_keeps_momentum(square: Square) {
  require square.room == both_ways
  claim rightward(square.roll()) == -rightward(square)
  claim downward(square.roll()) == -downward(square)
}

proof fn burn_keeps_momentum(square: Square) {
  claim rightward(square.burn()) == rightward(square)
    and downward(square.burn()) == downward(square)
}

proof fn react_keeps_momentum(square: Square) {
  claim rightward(square.react()) == rightward(square)
    and downward(square.react()) == downward(square)
}

spec fn rightward(square: Square) -> Int {
  [a, b, c, d] = square.corners
  push(b, :across) + push(d, :across) - push(a, :across) - push(c, :across)
}

spec fn downward(square: Square) -> Int {
  [a, b, c, d] = square.corners
  push(c, :down) + push(d, :down) - push(a, :down) - push(b, :down)
}

// A ball's mass times its speed along an axis.
spec fn push(corner: Ball?, axis: Axis) -> Int {
  ball = corner else return 0
  cargo = ball.cargo else return 1
  if cargo.axis == axis { 2 } else { 0 }
}
