// What each command does to a file and its backups.
import file_changes
import file_details
import io
import ./change
import ./history { History, Number }
import ./store { Store }

// What a command did, for the user to read.
pub type Event = created | unchanged | kept(Number)

// A file's backups, each compared with the next, and the file itself unless it's missing.
pub data Overview { history: History, current: Extent? }
pub data Extent { size: Size, lines: Size }

pub data NoSuchBackup { number: Int }

// Follows a symbolic link, so that a file has one history and one lock by whichever name it's
// saved. The file needn't exist.
pub fn locate(name: Path) -> Path {
  file = file_details.resolve_link(name)
  if io.stat(file) is some(stat) and stat.kind is not :file {
    fail io.error(name, if stat.kind is :folder { :is_folder } else { :not_file })
  }

  file
}

// Loads the history, and compares its newest backup with the file, which other programs may have
// changed since. A missing file counts as an empty one.
fn load(backups: Store, current: [u8]?) -> History {
  var history = backups.load()
  compare_neighbors(backups, edit history)
  if history.backups.last() is some(newest) {
    history.compare_with_file(change.measure(backups.read_copy(newest.number), current else []))
  }

  history
}

// Measures each pair of backups that have become neighbors.
fn compare_neighbors(backups: Store, edit history: History) {
  for at in 0..history.backups.size - 1 {
    if history.change_after(at) is not none { continue }
    earlier = backups.read_copy(history.backups[at].number)
    later = backups.read_copy(history.backups[at + 1].number)
    history.compare_with_next(at, change.measure(earlier, later))
  }
}

pub fn save(file: Path, contents: [u8], edit events: List<Event>) {
  backups = store.open_to_edit(file)
  current = file_changes.snapshot(file)
  var history = load(backups, current.bytes)

  if current.bytes is some(previous) {
    if previous == contents {
      // Whoever wrote these contents may not have synced them.
      io.sync(file)
      io.sync_parent(file)
      events.push(:unchanged)
      return
    }

    events.push(:kept(backups.keep(edit history, previous)))
  }

  // This fails if another program has written to the file, since its work isn't in the backup.
  current.replace_if_unchanged(file, contents)
  if current.bytes is none { events.push(:created) }
}

// Changes nothing on the disk.
pub fn overview(file: Path) -> Overview {
  backups = store.open_to_read(file)
  current = file_changes.snapshot(file).bytes
  history = if backups is some(opened) { load(opened, current) } else { History.new() }
  if current is none and history.backups.is_empty() { fail io.error(file, :missing) }

  Overview {
    history,
    current: current.map(bytes => Extent { size: bytes.size, lines: change.count_lines(bytes) }),
  }
}

pub fn read_backup(file: Path, number: Int) -> List<u8> {
  backups = store.open_to_read(file) else fail NoSuchBackup { number }
  if not backups.load().has(number) { fail NoSuchBackup { number } }
  backups.read_copy(number)
}
