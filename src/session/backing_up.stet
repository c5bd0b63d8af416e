// Stores the file's contents as the newest backup.
part of session

// Makes sure that the newest backup durably has the file's contents, and returns its number. It
// adds one unless the newest is good and has them already.
pub fn Session.back_up(edit self) -> Number {
  claim if succeeds { @store.has_stored(result, @contents) }

  if @notice_match() is some(number) and not @history.has_damage_after(number) {
    @store.sync_copy(number)

    // Once the file is replaced, nothing else would show that it had matched.
    @store.save_index(@history)
    return number
  }

  @store.add_copy(edit @history, @contents)
}

// Returns the newest good backup's number if its copy has exactly the file's contents, and records
// that it has.
pub fn Session.notice_match(edit self) -> Number? {
  claim @history.backups.last() == (old @history).backups.last() or is_measured(@history, @contents)
  claim every spared: Number? {
    if (old @history).is_thinned(spared) { @history.is_thinned(spared) }
  }

  claim @history.follows(old @history, released: [])

  newest = try @history.backups.last()
  if not newest.matches(@contents) { return none }

  // Different contents can have the same checksum.
  kept = @store.read_copy(newest) catch DamagedCopy(_) { return none }
  if kept != @contents { return none }
  @history.compare_with_file(change.measure(kept, @contents))
  @history.match_newest(@contents)
  newest.number
}
