test "lines don't pile up for a stalled reader, but each complaint waits for it" {
  var backlog = Backlog.new()
  began = Clock.monotonic()
  for second in 0..2000 {
    for stream in Stream.all { backlog.add(stream, "the same again", began + 1s * second) }
  }

  backlog.add(:error, "a new failure", began + 1h)
  expect backlog.output.size == 1000 and backlog.error.size == 1001
  expect backlog.error.last()?.text == "a new failure"
}

test "a burst of lines isn't taken for a stall, however long it takes to print" {
  var backlog = Backlog.new()
  for number in 0..5000 { backlog.add(:output, "dropped {number}", Clock.monotonic()) }
  later = Clock.monotonic() + 1m
  backlog.remove_next(:output, later)
  backlog.add(:output, "kept", later)
  expect backlog.output.size == 5000
}

test "one reader gets both streams in order, and two don't wait for each other" (
  streams: List<Stream>,
) {
  var backlog = Backlog.new()
  for at, stream in streams { backlog.add(stream, "{at}", Clock.monotonic()) }
  for at, due in streams {
    for stream in Stream.all {
      expect backlog.next(stream, has_one_reader: true)?.text
        == if stream == due { "{at}" } else { none }
      expect (backlog.next(stream, has_one_reader: false) is not none) == streams[at..].has(stream)
    }

    backlog.remove_next(due, Clock.monotonic())
  }

  expect backlog.is_empty()
}
