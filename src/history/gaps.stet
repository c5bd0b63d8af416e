// Copies that are damaged or missing, and the judging of the good ones on either side of them.
//
// Each save is judged as it's made, so two neighbors are normally only measured. But the copy that
// a mishap protected may be damaged or go missing, and the good one before it is then the last to
// have the text. So a *gap* makes the pair of good copies around it due to be judged, once. To do
// it again could undo a release.
//
// The mark for that is the comparison `:unjudged`, on the earlier copy of the pair. The next
// `compare_with_next` judges the pair, and replaces the mark with what it measured.
//
// A damaged copy can't be one of a pair until it's put back, so its marks have to wait:
// - For a gap after it, it's `:unjudged` itself. Nothing replaces that while it's set aside.
// - For a gap before it, a mark on the earlier copy would be used up against some other copy. So it
//   has `is_after_gap`, which `put_back` turns into that mark.
//
// What the budget or `prune` removes leaves no gap, since it was known not to need protecting.
part of history

// Takes a backup whose copy has changed out of the comparisons and the ranking.
pub fn History.set_aside(edit self, number: Number) {
  at = @backups.find_where(backup => backup.number == number) else return
  var backup = @backups.remove(at)
  if at > 0 { @backups[at - 1].mark_gap_after() }

  // The newest can't be compared with the file, which may be saved before it's put back.
  if at == @backups.size { backup.mark_gap_after() }
  @damaged.insert(@damaged.partition_point(other => other.number < number), backup)
}

// Makes a damaged backup an ordinary one again.
pub fn History.put_back(edit self, number: Number) {
  var backup = @damaged.remove(@damaged.find_where(other => other.number == number) else return)
  at = @backups.partition_point(other => other.number < number)

  // It may now be the good copy on one side of other damage, or of a missing copy.
  next = @backups.get(at)?.number else Int.max_value()
  if @has_damage_between(number, next) { backup.mark_gap_after() }
  if at > 0 and (backup.is_after_gap or @has_damage_between(@backups[at - 1].number, number)) {
    @backups[at - 1].mark_gap_after()
  }

  backup.is_after_gap = false
  @backups.insert(at, backup)
}

fn History.has_damage_between(self, earlier: Int, later: Int) -> Bool {
  @damaged.any(backup => earlier < backup.number < later)
}

// Makes it due to be judged against the next good copy.
fn Backup.mark_gap_after(edit self) { @comparison = :unjudged }

// Forgets the backups whose copies have gone from the disk unaccountably, which leaves gaps.
pub fn History.forget_missing(edit self, on_disk: Set<Number>) {
  claim every number: Int {
    if on_disk.has(number) {
      @has(number) == (old self).has(number) and @protects(number) == (old self).protects(number)
    }
  }

  // This comes first, since only a missing copy's entry shows where its gap is.
  @mark_gaps(on_disk)
  @forget_removed(on_disk)
}

fn History.mark_gaps(edit self, on_disk: Set<Number>) {
  // A missing copy that was known to be damaged isn't among these. Its gap was marked back then.
  for at in 1..@backups.size {
    if not on_disk.has(@backups[at].number) { @backups[at - 1].mark_gap_after() }
  }

  // A damaged copy beside the gap has its turn if it's put back.
  if @damaged.is_empty() { return }
  numbers = @all().map(backup => backup.number)
  for edit backup in @damaged {
    at = numbers.partition_point(number => number < backup.number)
    if numbers.get(at - 1) is some(previous) and not on_disk.has(previous) {
      backup.is_after_gap = true
    }

    if numbers.get(at + 1) is some(next) and not on_disk.has(next) { backup.mark_gap_after() }
  }
}

// Forgets the backups whose copies aren't on the disk, and marks no gaps, so it's for a command
// that removed them itself. Their numbers stay used.
pub fn History.forget_removed(edit self, on_disk: Set<Number>) {
  claim every backup in old @backups {
    if on_disk.has(backup.number) { @backups.has(backup) }
  }

  claim every backup in old @damaged {
    if on_disk.has(backup.number) { @damaged.has(backup) }
  }

  proof rises_throughout(@backups)
  proof rises_throughout(@damaged)
  @backups.retain(backup => on_disk.has(backup.number))
  @damaged.retain(backup => on_disk.has(backup.number))
}
