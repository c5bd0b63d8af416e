test "the index reads back as it was written" (changes: List<Change>, budget: Size) {
  var history = History.new()
  history.set_budget(budget)
  history.adopt(7, 0, Clock.now())
  for at, change in changes {
    history.compare_with_file(change)
    history.choose_newest_as_undo()
    if at % 3 == 1 { _ = history.release(history.last_number) }
    if at % 2 == 1 { history.match_newest("copy {at - 1}") }
    number = history.add("copy {at}", Clock.now())
    if at % 4 == 2 { history.set_aside(number) }
    expect json.decode_saved<History>(json.encode(history)) == history
  }
}

// A copy that an earlier build kept has to match the checksum that it recorded.
expect checksum_of("123456789") == 0xe306_9283

test "an index that an earlier build wrote keeps its protections" {
  change = `{"added":0,"lost":97,"lines_before":100,"bytes_before":292,"bytes_after":6}`
  backup = `{"number":1,"kept_at":"2027-01-06T07:26:12.159544Z","size":292,"checksum":3629830794,`
    + `"comparison":{"with_file":`
    + change
    + `},"deletion":`
    + change
    + `,"is_protected":true}`

  index = `{"budget":10485760,"last_number":1,"backups":[` + backup + `],"undo_number":1}`
  history = json.decode_saved<History>(index)
  expect history.protects(1) and history.change_after(0)?.lost == 97
  expect history.find(1)?.mishap?.lost == 97
}
