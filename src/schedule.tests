test "a change is due to be kept once it has rested, and then nothing is" {
  began = Clock.monotonic()
  var schedule = Schedule.new(none, began)
  expect not schedule.is_due(is_at_rest: true, began + 1h)

  schedule.note_change(none, began)
  expect not schedule.has_rested(began + 999ms) and schedule.has_rested(began + 1s)
  expect schedule.is_due(is_at_rest: true, began + 1s)
  schedule.note_kept(was_at_rest: true, began + 1s)
  expect not schedule.is_due(is_at_rest: true, began + 1h)
}

test "later changes don't put off the deadline, and a copy that goes brings it forward" {
  began = Clock.monotonic()
  var schedule = Schedule.new(none, began)
  for second in 0..30 { schedule.note_change(none, began + 1s * second) }
  expect not schedule.is_due(is_at_rest: false, began + 29s)
  expect schedule.is_due(is_at_rest: false, began + 30s)

  schedule.note_kept(was_at_rest: false, began + 30s)
  expect not schedule.is_due(is_at_rest: false, began + 59s)
  schedule.note_copy_gone(began + 40s)
  expect schedule.is_due(is_at_rest: false, began + 41s)
}

test "a keep that failed is due again after 2 seconds" {
  began = Clock.monotonic()
  var schedule = Schedule.new(none, began)
  schedule.note_change(none, began)
  schedule.note_failure(began + 1s)
  expect not schedule.is_due(is_at_rest: true, began + 2999ms)
  expect schedule.is_due(is_at_rest: true, began + 3s)
}
