import ./rack { Plan }

test "a one-way run shows the start and each step, in either direction" {
  (target, expected): (Int, List<(Stage, Int)>) = each(
    (2, [(:start, 0), (:going, 1), (:going, 2)]),
    (-2, [(:start, 0), (:returning, -1), (:returning, -2)]),
    (0, [(:start, 0)]),
  )

  var world = rack.set_up(Plan { balls: 20, seed: 1 }), seen = List<(Stage, Int)>()
  expect run_to(edit world, target, (now, stage) => seen.push((stage, now.time))) is none
  expect seen == expected and world.time == target
}
