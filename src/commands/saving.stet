// The commands that replace the file, which are `save` and `restore`.
import file_changes
import io
import ../document { read_numbered }
import ../event { Event }
import ../history { Number, OutOfNumbers }
import ../session { Session, is_measured }
import ../store { DamagedIndex, Store }

pub fn save(file: Path, contents: [u8], edit events: List<Event>) {
  install(Store.open_or_create(file), file, contents, mode: none, source: none, edit events)
}

// A restore is a save like any other, so it can be undone too. If the file is missing, nothing says
// who could read it, so it comes back private.
pub fn restore(file: Path, number: Number, edit events: List<Event>) {
  store = Store.open_to_edit(file)
  install(store, file, read_numbered(store, number), mode: 0o600, source: number, edit events)
}

// Replaces the file, after keeping its old contents. `mode` is for a file that doesn't exist yet.
// `source` is the backup that has the new contents, which stays unless the file is replaced.
// The failures are listed, as other commands' are, so that a damaged copy can't become one of them.
fn install(
  store: Store,
  file: Path,
  contents: [u8],
  mode: Int?,
  source: Number?,
  edit events: List<Event>,
) fails io.Error | DamagedIndex | OutOfNumbers {
  // On success the file durably has these contents. `replace_if_unchanged` does its own syncing.
  claim if succeeds {
    file_changes.Snapshot.replace_if_unchanged(path: file, data: contents) returned _
      or (last file_changes.snapshot(file) returned seen
        and seen.bytes == contents
        and io.sync(file) returned _
        and io.sync_parent(file) returned _)
  }

  // This restates a rule from main.stet, whose proof needs it here.
  claim before file_changes.Snapshot.replace_if_unchanged(seen, path, _, _) {
    path == file
      and last file_changes.snapshot(file) returned latest
      and identical(latest, seen)
      and if seen.bytes is some(previous) {
        last Session.back_up returned number and store.has_stored(number, previous)
      } else {
        last Store.save_index(_, saved) returned _ and is_measured(saved, seen.bytes else [])
      }
  }

  current = file_changes.snapshot(file)
  var session = Session.start(store, current.bytes)
  session.notice_mishaps(edit events)

  if current.bytes is some(previous) and previous == contents {
    // Whoever wrote these contents may not have synced them.
    io.sync(file)
    io.sync_parent(file)
    events.push(:unchanged)
    return finish(edit session, spared: source, edit events)
  }

  session.make_room(spared: source, edit events)
  prove is_measured(session.history, current.bytes else [])
  kept: Number? = if current.bytes is not none {
    session.back_up()
  } else {
    // That the file went missing has to be recorded while it can still be seen.
    store.save_index(session.history)
    prove last Store.save_index(_, saved) returned _ and identical(saved, session.history)
    none
  }

  // The old contents are safe, or their loss is recorded.
  prove if current.bytes is some(previous) {
    last Session.back_up returned backup and store.has_stored(backup, previous)
  }

  prove if current.bytes is none {
    last Store.save_index(_, saved) returned _ and is_measured(saved, current.bytes else [])
  }

  // This fails if another program has written to the file, since its work isn't in the backup.
  current.replace_if_unchanged(file, contents, mode)
  events.push(:saved(kept))
  session.contents = contents
  session.notice_mishaps(edit events)
  finish(edit session, spared: none, edit events)
}

// Ends a save, once the file has the new contents.
fn finish(edit session: Session, spared: Number?, edit events: List<Event>) {
  // This is recorded at once, since the thinning may fail.
  if session.notice_match() is not none { session.store.save_index(session.history) }
  session.thin_and_record(spared, edit events)
}
