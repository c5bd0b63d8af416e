// Compares the copies with each other and with the file, to find large deletions and scrambles.
part of session

const large_comparison_bytes = 256 * 1024

// Whether the newest good backup, if any, records the change from its copy to `contents`.
pub spec fn is_measured(history: History, contents: [u8]) -> Bool {
  if history.backups.last() is some(newest) {
    any Store.read_copy(_, backup) returned kept {
      backup.number == newest.number and newest.accounts_for(change.measure(kept, contents))
    }
  }
}

// Brings the comparisons up to date, and reports the damage and the protections that this finds.
// That includes a mishap that another program made, or that a save made just before a crash.
pub fn Session.notice_mishaps(edit self, edit events: List<Event>) {
  claim if succeeds { is_measured(@history, @contents) }
  claim if succeeds { @history.is_fully_measured() }
  claim if fails { has_met_disk_trouble() }
  claim @history.follows(old @history, released: []) and @history.budget == (old @history).budget
  claim before Store.save_index(_, now) { now.follows(old @history, released: []) }

  recorded = @record_mishaps() catch e {
    @name_damage(edit events)
    fail e
  }

  @name_damage(edit events)
  for (number, mishap) in recorded { events.push(:protected(number, mishap)) }
}

// Finds new mishaps and saves the index at once, since the command may yet fail and the file may
// have changed again by the next one. Returns them only if the index now has them.
pub fn Session.record_mishaps(edit self) -> List<(Number, Change)> {
  claim if succeeds { is_measured(@history, @contents) }
  claim if succeeds { @history.is_fully_measured() }
  claim if fails { has_met_disk_trouble() }
  claim @history.follows(old @history, released: []) and @history.budget == (old @history).budget
  claim before Store.save_index(_, now) { now.follows(old @history, released: []) }

  found = @find_mishaps()
  if found.is_empty() { return [] }

  // A full disk mustn't stop `budget` from freeing space. The index is saved again after that.
  @store.save_index(@history) catch io.Error { reason: :full, .. } { return [] }
  found
}

// Compares each good copy with the next and the last with the file, and sets aside any that it
// finds to be damaged. Returns the new mishaps, with the backups that they protect.
pub fn Session.find_mishaps(edit self) -> List<(Number, Change)> {
  claim if succeeds { is_measured(@history, @contents) }
  claim if succeeds { @history.is_fully_measured() }
  claim if fails { Store.read_copy failed io.Error(_) }
  claim @history.follows(old @history, released: []) and @history.budget == (old @history).budget
  claim before History.set_aside(_, number) { has_failed_check(number) }

  known = Set.of(@history.mishaps())
  loop {
    {
      @compare_neighbors()
      @compare_with_file()
    } catch DamagedCopy(damaged) {
      @set_aside(damaged)
      continue
    }

    @history.choose_damaged_as_undo(@contents)
    return @history.mishaps().filter(mishap => not known.has(mishap))
  }
}

// Measures each pair of backups that have become neighbors.
fn Session.compare_neighbors(edit self) {
  claim if succeeds { @history.has_measured_neighbors() }
  claim if fails DamagedCopy(damaged) { has_failed_check(damaged.number) }
  claim @history.backups.last() == (old @history).backups.last()
  claim @history.follows(old @history, released: [])

  for at in 0..@history.backups.size - 1 {
    if @history.change_after(at) is not none { continue }
    earlier = @store.read_copy(@history.backups[at])
    later = @store.read_copy(@history.backups[at + 1])
    @history.compare_with_next(at, measure(earlier, later))
  }
}

fn Session.compare_with_file(edit self) {
  claim if succeeds { is_measured(@history, @contents) }
  claim if fails DamagedCopy(damaged) { has_failed_check(damaged.number) }
  claim if (old @history).has_measured_neighbors() { @history.has_measured_neighbors() }
  claim @history.follows(old @history, released: [])

  newest = @history.backups.last() else return
  kept = @store.read_copy(newest)
  if kept != @contents { @history.choose_newest_as_undo() }
  @history.compare_with_file(measure(kept, @contents))
}

// A large file takes seconds, so another thread measures it while `watch` sees to its other files.
pub fn measure(before: [u8], after: [u8]) -> Change {
  claim result == change.measure(before, after)

  if before.size + after.size < large_comparison_bytes { return change.measure(before, after) }
  cores.compute(() => change.measure(before, after)) else panic("a command is never canceled")
}
