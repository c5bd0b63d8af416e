test "the index reads back as it was written" (changes: List<Change>, budget: Size) {
  var history = History.new()
  history.set_budget(budget)
  history.adopt(7, 0, Clock.now())
  for at, change in changes {
    _ = history.compare_with_file(change)
    history.confirm_newest()
    if at % 3 == 1 { _ = history.release(history.last_number) }
    _ = history.add("copy {at}", Clock.now())
    expect json.decode_saved<History>(json.encode(history)) == history
  }
}

// A copy that an earlier build kept has to match the checksum that it recorded.
expect checksum_of("123456789") == 0xe306_9283
