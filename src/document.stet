// What each command does to a file and its backups.
import file_changes
import file_details
import io
import ./change { Change }
import ./history { History, Number }
import ./store { Store }

// What a command did, for the user to read.
pub type Event =
  | saved(backup: Number?)
  | unchanged
  | protected(Number, Change)
  | released(Number)
  | not_protected(Number)
  | dropped(Number)
  | over_budget(used: Int, budget: Size)

// A file's backups, each compared with the next, and the file itself unless it's missing.
pub data Overview {
  history: History,
  current: Extent?,
  // The backup that's protected here, but not yet in the index.
  unrecorded: Number?,
}

pub data Extent { size: Size, lines: Size }

pub data NoSuchBackup { number: Int }
pub data Reserved { path: Text }

// Follows a symbolic link, so that a file has one history and one lock by whichever name it's
// saved. The file needn't exist.
pub fn locate(name: Path) -> Path {
  file = file_details.resolve_link(name)
  if io.stat(file) is some(stat) and stat.kind is not :file {
    fail io.error(name, if stat.kind is :folder { :is_folder } else { :not_file })
  }

  if store.is_reserved(file) { fail Reserved { path: file.display() } }
  file
}

// Whether the newest backup, if there is one, records the change from its copy to `contents`.
pub spec fn is_measured(history: History, contents: [u8]) -> Bool {
  if history.backups.last() is some(newest) {
    any Store.read_copy(_, backup) returned kept {
      backup.number == newest.number and newest.accounts_for(change.measure(kept, contents))
    }
  }
}

// Loads the history, and compares it with the file. That finds a mishap that another program
// made, or that a save made just before a crash. A missing file counts as an empty one.
fn load(backups: Store, current: [u8]?, edit events: List<Event>) -> History {
  claim if succeeds { result.is_fully_measured() }
  claim if succeeds { is_measured(result, current else []) }
  claim if succeeds {
    last Store.load returned loaded and result.follows(loaded, released: [])
  }

  var history = backups.load()
  compare_neighbors(backups, edit history)
  notice_mishap(backups, edit history, current else [], edit events)
  history
}

// Compares the file with the newest backup, and records a mishap at once, since the command
// may yet fail and the file may have changed again by the next one.
fn notice_mishap(backups: Store, edit history: History, contents: [u8], edit events: List<Event>) {
  claim if succeeds { is_measured(history, contents) }
  claim if (old history).has_measured_neighbors() { history.has_measured_neighbors() }
  claim history.follows(old history, released: [])

  (number, mishap) = compare_with_file(backups, edit history, contents) else return

  // A full disk mustn't stop `budget` from freeing space. The index is saved again after that.
  backups.save_index(history) catch io.Error { reason: :full, .. } { return }
  events.push(:protected(number, mishap))
}

// If this finds a new mishap, it returns that and the backup that it protects.
fn compare_with_file(backups: Store, edit history: History, contents: [u8]) -> (Number, Change)? {
  claim if succeeds { is_measured(history, contents) }
  claim if (old history).has_measured_neighbors() { history.has_measured_neighbors() }
  claim history.follows(old history, released: [])

  newest = try history.backups.last()
  kept = backups.read_copy(newest)
  measured = change.measure(kept, contents)
  if kept != contents { history.confirm_newest() }
  if history.compare_with_file(measured) { (newest.number, measured) } else { none }
}

// Measures each pair of backups that have become neighbors.
fn compare_neighbors(backups: Store, edit history: History) {
  claim if succeeds { history.has_measured_neighbors() }
  claim history.backups.last() == (old history).backups.last()
  claim history.follows(old history, released: [])

  for at in 0..history.backups.size - 1 {
    if history.change_after(at) is not none { continue }
    earlier = backups.read_copy(history.backups[at])
    later = backups.read_copy(history.backups[at + 1])
    history.compare_with_next(at, change.measure(earlier, later))
  }
}

// Drops backups until they fit the budget or no more may go.
fn thin(backups: Store, edit history: History, edit events: List<Event>) {
  proved require history.has_measured_neighbors()
  claim if succeeds and (old history).is_fully_measured() { history.is_fully_measured() }
  claim if succeeds {
    history.is_thinned()
      and history.has_measured_neighbors()
      and history.budget == (old history).budget
      and history.backups.last() == (old history).backups.last()
      and history.follows(old history, released: [])
  } else {
    Store.read_copy failed _ or io.Folder.remove failed _
  }

  while backups.drop_one(edit history) is some(number) {
    invariant history.backups.last() == (old history).backups.last()
    invariant history.follows(old history, released: [])
    invariant history.has_measured_neighbors() and history.budget == (old history).budget

    events.push(:dropped(number))
    compare_neighbors(backups, edit history)
  }
}

fn thin_and_record(backups: Store, edit history: History, edit events: List<Event>) {
  proved require history.has_measured_neighbors()
  claim if succeeds {
    last Store.save_index(_, saved) returned _
      and saved.is_thinned()
      and saved.budget == (old history).budget
  }

  thin(backups, edit history, edit events)
  backups.save_index(history)
  if history.is_over_budget() {
    events.push(:over_budget(history.used_bytes(), history.budget))
  }
}

pub fn save(file: Path, contents: [u8], edit events: List<Event>) {
  install(store.open_or_create(file), file, contents, none, edit events)
}

// A restore is a save like any other, so it can be undone too. If the file is missing, nothing says
// who could read it, so it comes back private.
pub fn restore(file: Path, number: Number, edit events: List<Event>) {
  backups = store.open_to_edit(file)
  install(backups, file, read_numbered(backups, number), 0o600, edit events)
}

// Replaces the file, after keeping its old contents. `mode` is for a file that doesn't exist yet.
fn install(backups: Store, file: Path, contents: [u8], mode: Int?, edit events: List<Event>) {
  // On success the file durably has these contents. `replace_if_unchanged` does its own syncing.
  claim if succeeds {
    file_changes.Snapshot.replace_if_unchanged(path: file, data: contents) returned _
      or (last file_changes.snapshot(file) returned seen
        and seen.bytes == contents
        and io.sync(file) returned _
        and io.sync_parent(file) returned _)
  }

  current = file_changes.snapshot(file)
  var history = load(backups, current.bytes, edit events)

  if current.bytes is some(previous) and previous == contents {
    // Whoever wrote these contents may not have synced them.
    io.sync(file)
    io.sync_parent(file)
    events.push(:unchanged)
  } else {
    // Saves that didn't finish have left their thinning undone, and mustn't pile up copies. Trouble
    // with an old copy is no reason to refuse this save, and the thinning after it reports that.
    thin(backups, edit history, edit events) catch _ {
      history = load(backups, current.bytes, edit events)
    }

    prove history.is_fully_measured()
    kept = current.bytes.map(previous => backups.keep(edit history, previous))
    prove history.has_measured_neighbors()

    // That the file went missing has to be recorded while it can still be seen.
    if kept is none { backups.save_index(history) }

    // This fails if another program has written to the file, since its work isn't in the backup.
    current.replace_if_unchanged(file, contents, mode)
    events.push(:saved(kept))
    notice_mishap(backups, edit history, contents, edit events)
    prove history.has_measured_neighbors()
  }

  thin_and_record(backups, edit history, edit events)
}

// Releases all of these backups, or none if one doesn't exist.
pub fn release(file: Path, numbers: [Number], edit events: List<Event>) {
  // These two restate rules from main.stet, whose proofs need them here.
  claim before History.drop_one(now) {
    last Store.load returned loaded and now.follows(loaded, numbers)
  }

  claim before History.drop_one(now) {
    last file_changes.snapshot returned seen and is_measured(now, seen.bytes else [])
  }

  backups = store.open_to_edit(file)
  current = file_changes.snapshot(file).bytes
  var history = load(backups, current, edit events)
  if numbers.first_where(number => not history.has(number)) is some(number) {
    fail NoSuchBackup { number }
  }

  var outcomes = List<Event>()
  spec unreleased = history
  for number in numbers {
    invariant history.follows(unreleased, numbers)
    invariant is_measured(history, current else [])

    outcomes.push(if history.release(number) { :released(number) } else { :not_protected(number) })
  }

  backups.save_index(history)
  events.append(outcomes)
  thin_and_record(backups, edit history, edit events)
}

pub fn set_budget(file: Path, budget: Size, edit events: List<Event>) {
  backups = store.open_or_create(file)
  var history = load(backups, file_changes.snapshot(file).bytes, edit events)
  history.set_budget(budget)
  thin_and_record(backups, edit history, edit events)
}

pub fn overview(file: Path) -> Overview {
  claim never uses files except [files.read, store.open_to_read]

  backups = store.open_to_read(file)
  current = file_changes.snapshot(file).bytes
  var history = History.new(), unrecorded: Number? = none
  if backups is some(opened) {
    recorded = opened.load()
    history = recorded
    compare_neighbors(opened, edit history)
    if compare_with_file(opened, edit history, current else []) is some((number, _)) {
      if not recorded.protects(number) { unrecorded = number }
    }

    opened.verify(history.backups)
  }

  if current is none and history.backups.is_empty() { fail io.error(file, :missing) }

  Overview {
    history,
    current: current.map(bytes => Extent { size: bytes.size, lines: change.count_lines(bytes) }),
    unrecorded,
  }
}

pub fn read_backup(file: Path, number: Int) -> List<u8> {
  claim never uses files except [files.read, store.open_to_read]

  backups = store.open_to_read(file) else fail NoSuchBackup { number }
  read_numbered(backups, number)
}

fn read_numbered(backups: Store, number: Int) -> List<u8> {
  claim if succeeds {
    any Store.read_copy(_, backup) returned contents {
      backup.number == number and contents == result
    }
  }

  backup = backups.load().find(number) else fail NoSuchBackup { number }
  backups.read_copy(backup)
}
