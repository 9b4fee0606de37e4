import ./rack { Plan }

test "the watcher sees each step of the way out and back" {
  var world = rack.set_up(Plan { balls: 20 }), seen = List<(Stage, Int)>()
  report = run(edit world, 2, (now, stage) => seen.push((stage, now.time)))
  expect report.steps == 2 and report.changed_bytes > 0 and report.is_restored()
  expect seen == [
    (:start, 0),
    (:going, 1),
    (:going, 2),
    (:turning, 2),
    (:returning, 1),
    (:returning, 0),
    (:home, 0),
  ]
}

type FewBalls = Int where 1 <= it <= 60

test "any rack comes back, however few blocks it has" (
  balls: FewBalls,
  spare: FewBalls,
  seed: Int,
) {
  plan = Plan { balls, blocks: balls + spare - 1, width: 16, height: 9, seed }
  var world = rack.set_up(plan)
  expect run(edit world, 40, (_, _) => {}).is_restored()
  expect world.heap.bytes() == rack.set_up(plan).heap.bytes()
}

test "one wrong byte anywhere is counted" {
  var bytes = [u8(7); 5]
  bytes[each(0..5)] = 6
  expect count_differences([u8(7); 5], bytes) == 1
}

test "a heap that didn't come back is reported" {
  report = Report {
    steps: 1,
    traffic: Traffic {},
    heap_size: 1604,
    changed_bytes: 9,
    wrong_bytes: 2,
  }

  expect not report.is_restored()
  expect report.summary(1).ends_with("\nMISMATCH: 2 of 1,604 bytes didn't return to the start.\n")
  expect not report.summary(1).contains("OK")
}
