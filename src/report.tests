test "a heap that didn't come back is reported" {
  report = Report {
    start_step: 0,
    steps: 1,
    traffic: Traffic {},
    heap_size: 1604,
    changed_bytes: 9,
    wrong_bytes: 2,
  }

  expect not report.is_restored()
  expect report.summary(1).ends_with("\nMISMATCH: 2 of 1,604 bytes didn't return to the start.\n")
  expect not report.summary(1).contains("OK")
}
