// The command `keep`, which `watch` runs too.
import file_changes
import io
import ../document { Reserved, locate }
import ../event { Event }
import ../history { Number, OutOfNumbers }
import ../session { Session, measure }
import ../stamp { Stamp, stamp_of }
import ../store { DamagedIndex, NotOwner, Store, folder_path, is_stored }

// When a keep goes ahead, for a caller that may have caught an editor in the middle of a save.
pub type Condition =
  | always
  // The file still has this stamp once it has been read.
  | if_still(Stamp?)
  // The file is there, and shows no large deletion or scramble.
  | if_intact

// Stores the file as it stands, unless the newest backup has its contents already.
pub fn keep(name: Path, edit events: List<Event>) {
  claim never uses files except [keep_if]

  var backup: Number? = none
  _ = keep_if(name, :always, edit backup, edit events)
}

// Does that if the condition is met. Otherwise it returns false, and records nothing. `backup` is
// set as soon as one has the file's contents, so the caller learns it even if a later step fails.
pub fn keep_if(
  name: Path,
  condition: Condition,
  edit backup: Number?,
  edit events: List<Event>,
) -> Bool fails io.Error | Reserved | NotOwner | DamagedIndex | OutOfNumbers {
  // It changes nothing outside the folder of backups, so it never writes to the file.
  claim never uses file_changes.Snapshot.replace_if_unchanged
  claim never uses files except [
    files.read,
    Store.open_or_create,
    io.Folder.remove,
    io.Folder.save,
    io.Folder.save_new,
    io.Folder.sync,
  ]

  // A backup that it reports durably has what was read from the file.
  claim before report_kept(number, _, _) {
    last locate(name) returned file
      and last file_changes.snapshot(file) returned seen
      and seen.bytes is some(contents)
      and is_stored(file, number, contents)
  }

  file = locate(name)
  if not io.exists(file) and not io.exists(folder_path(file)) {
    if condition is :if_intact { return false }
    fail io.error(name, :missing)
  }

  store = Store.open_or_create(file)
  current = file_changes.snapshot(file).bytes
  is_met = match condition {
    :always => true
    :if_still(seen) => stamp_of(name) == seen
    :if_intact => current is some(contents) and looks_intact(store, contents)
  }

  if not is_met { return false }
  var session = Session.start(store, current)
  session.notice_mishaps(edit events)
  if current is not none {
    session.make_room(spared: none, edit events)
    last_number = session.history.last_number
    number = session.back_up()
    backup = number
    report_kept(number, number > last_number, edit events)
    session.notice_mishaps(edit events)
  } else {
    if session.history.all().is_empty() { fail io.error(name, :missing) }
    events.push(:nothing_to_keep)
  }

  session.thin_and_record(spared: none, edit events)
  true
}

fn report_kept(number: Number, is_new: Bool, edit events: List<Event>) {
  events.push(if is_new { :kept(number) } else { :already_kept(number) })
}

// Whether these contents show no mishap since the newest good copy.
fn looks_intact(store: Store, contents: [u8]) -> Bool {
  for backup in reverse store.load().all() {
    kept = store.read_copy(backup) catch _ { continue }
    return not measure(kept, contents).is_mishap()
  }

  true
}
