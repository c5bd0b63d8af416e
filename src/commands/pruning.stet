// The command `prune`.
import file_changes
import io
import ../document { NoSuchBackup, read_numbered }
import ../event { Event, Obstacle }
import ../history { History, Number, rises_throughout }
import ../session { Session, is_measured }
import ../store { Store, has_passed_check }

// Removes the backups before `first_kept`, and reports each one that it has to leave.
pub fn prune(file: Path, first_kept: Number, edit events: List<Event>) {
  // It changes nothing outside the folder of backups, so it never writes to the file.
  claim never uses file_changes.Snapshot.replace_if_unchanged
  claim never uses files except [
    files.read,
    Store.open_to_edit,
    io.Folder.remove,
    io.Folder.save,
    io.Folder.sync,
  ]

  // It never removes that backup or a later one.
  claim before io.Folder.remove(_, name, _) {
    every number: Int {
      if number >= first_kept { name != "{number}" }
    }
  }

  // Nothing goes until that backup has passed its check and been synced.
  claim before io.Folder.remove(_, _, _) {
    has_passed_check(first_kept) and Store.sync_copy(_, first_kept) returned _
  }

  // This restates a rule from main.stet, whose proof needs it here.
  claim before Store.remove_copy(_, now, _) {
    last file_changes.snapshot returned seen and is_measured(now, seen.bytes else [])
  }

  store = Store.open_to_edit(file) catch io.Error { reason: :missing, .. } {
    fail NoSuchBackup { number: first_kept }
  }

  _ = read_numbered(store, first_kept)
  store.sync_copy(first_kept)

  current = file_changes.snapshot(file).bytes
  var session = Session.start(store, current)
  var recorded = session.history.protected_numbers()
  unreadable = check_older(edit session, first_kept)

  // A prune that fails here hasn't chosen to leave anything, so it names damage as any command
  // does.
  protections = session.record_mishaps() catch e {
    session.name_damage(edit events)
    fail e
  }

  for damaged in session.unnamed_damage {
    is_older = damaged.number < first_kept
    events.push(if is_older { :left(damaged.number, :damaged(damaged)) } else { :damaged(damaged) })
  }

  for (number, mishap) in protections {
    recorded.add(number)
    events.push(:protected(number, mishap))
  }

  if session.history.all().all(backup => backup.number >= first_kept) {
    events.push(:nothing_before(first_kept))
  }

  remove_older(store, edit session.history, first_kept, recorded, unreadable, edit events)

  // The index goes last, since a copy that outlived its entry would be taken in and protected.
  store.sync_removals()
  store.save_index(session.history)
}

// A mishap may show only once a copy is known to be damaged, so all the older ones are read before
// any goes. Returns those that can't be.
fn check_older(edit session: Session, first_kept: Number) -> Map<Number, io.Error> {
  claim session.history.follows(old session.history, released: [])

  var unreadable = Map<Number, io.Error>()
  for backup in session.history.backups.filter(good => good.number < first_kept) {
    session.check_copies([backup]) catch e { unreadable[backup.number] = e }
  }

  unreadable
}

// Removes each good backup before `first_kept` that may go, oldest first. `recorded` has the
// backups that the index on the disk protects.
fn remove_older(
  store: Store,
  edit history: History,
  first_kept: Number,
  recorded: Set<Number>,
  unreadable: Map<Number, io.Error>,
  edit events: List<Event>,
) {
  claim history.follows(old history, released: [])

  var on_disk = Set.of(history.all().map(backup => backup.number))
  proof rises_throughout(history.backups)
  for at, backup in history.backups {
    invariant every number: Int {
      if history.protects(number) { on_disk.has(number) }
    }

    if backup.number >= first_kept { break }
    if obstacle_to_pruning(history, at, recorded, unreadable) is some(obstacle) {
      events.push(:left(backup.number, obstacle))
      continue
    }

    store.remove_copy(history, at) catch e {
      events.push(:left(backup.number, :not_removed(e)))
      continue
    }

    _ = on_disk.swap_remove(backup.number)
    events.push(:removed(backup.number))
  }

  // These mustn't count as gaps, or a prune could protect a backup for what it removed.
  history.forget_removed(on_disk)
}

// Returns none if the good backup at this position may go.
fn obstacle_to_pruning(
  history: History,
  at: Size,
  recorded: Set<Number>,
  unreadable: Map<Number, io.Error>,
) -> Obstacle? {
  require at < history.backups.size
  claim if history.must_stay(at) { result is not none }
  claim if not history.must_stay(at) and unreadable.is_empty() { result is none }

  backup = history.backups[at]
  if backup.is_protected {
    return if recorded.has(backup.number) { :protected } else { :unrecorded_mishap }
  }

  if at == history.backups.size - 1 or history.undoes_latest_save(at) { return :undoes_latest_save }

  // A copy that can't be read may be damaged. And if it had a new neighbor, every later command
  // would fail to compare them.
  for near in history.around(at) {
    if unreadable.get(near.number) is some(e) { return :unreadable(e) }
  }

  none
}
