// What each command does to a file and its backups.
import file_changes
import file_details
import io
import ./history { Number }
import ./store

// What a command did, for the user to read.
pub type Event = created | unchanged | kept(Number)

pub data NoSuchBackup { number: Int }

// Follows a symbolic link, so that a file has one history and one lock by whichever name it's
// saved. The file needn't exist.
pub fn locate(name: Path) -> Path {
  file = file_details.resolve_link(name)
  if io.stat(file) is some(stat) and stat.kind is not :file {
    fail io.error(name, if stat.kind is :folder { :is_folder } else { :not_file })
  }

  file
}

pub fn save(file: Path, contents: [u8], edit events: List<Event>) {
  backups = store.open_to_edit(file)
  var history = backups.load()
  current = file_changes.snapshot(file)

  if current.bytes is some(previous) {
    if previous == contents {
      // Whoever wrote these contents may not have synced them.
      io.sync(file)
      io.sync_parent(file)
      events.push(:unchanged)
      return
    }

    events.push(:kept(backups.keep(edit history, previous)))
  }

  // This fails if another program has written to the file, since its work isn't in the backup.
  current.replace_if_unchanged(file, contents)
  if current.bytes is none { events.push(:created) }
}

pub fn read_backup(file: Path, number: Int) -> List<u8> {
  backups = store.open_to_read(file) else fail NoSuchBackup { number }
  if not backups.load().has(number) { fail NoSuchBackup { number } }
  backups.read_copy(number)
}
