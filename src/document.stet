// What each command does to a file and its backups.
import file_changes
import file_details
import io
import ./change { Change }
import ./event { Event, Obstacle }
import ./history { Backup, History, Number, OutOfNumbers, rises_throughout }
import ./session { Session, carries_on, is_measured, measure }
import ./stamp { Stamp, stamp_of }
import ./store {
  DamagedCopy, DamagedIndex, NotOwner, Store, folder_path, has_passed_check, is_reserved, is_stored,
}

// A file's backups, each good one compared with the next, and the file itself unless it's missing.
pub data Overview {
  history: History,
  current: Extent?,
  // The backups that are protected here, but not yet in the index.
  unrecorded: List<Number>,
}

pub data Extent { size: Size, lines: Size }

pub data NoSuchBackup { number: Int }
pub data Reserved { path: Text }

// Follows a symbolic link, so that a file has one history and one lock by whichever name it's
// saved. The file needn't exist.
pub fn locate(name: Path) -> Path {
  file = file_details.resolve_link(name)
  if io.stat(file) is some(stat) and stat.kind is not :file {
    fail io.error(name, if stat.kind is :folder { :is_folder } else { :not_file })
  }

  if is_reserved(file) { fail Reserved { path: file.display() } }
  file
}

// When a keep goes ahead, for a caller that may have caught an editor in the middle of a save.
pub type Condition =
  | always
  // The file still has this stamp once it has been read.
  | if_still(Stamp?)
  // The file is there, and shows no large deletion or scramble.
  | if_intact

// Stores the file as it stands, unless the newest backup has its contents already. Returns false,
// and records nothing, if the condition isn't met.
pub fn keep(name: Path, condition: Condition, edit events: List<Event>) -> Bool
    fails io.Error | Reserved | NotOwner | DamagedIndex | OutOfNumbers {
  // It changes nothing outside the folder of backups, so it never writes to the file.
  claim never uses file_changes.Snapshot.replace_if_unchanged
  claim never uses files except [
    files.read,
    Store.open_or_create,
    io.Folder.remove,
    io.Folder.save,
    io.Folder.save_new,
    io.Folder.sync,
  ]

  // A backup that it reports durably has what was read from the file.
  claim before report_kept(number, _, _) {
    last locate(name) returned file
      and last file_changes.snapshot(file) returned seen
      and seen.bytes is some(contents)
      and is_stored(file, number, contents)
  }

  file = locate(name)
  if not io.exists(file) and not io.exists(folder_path(file)) {
    if condition is :if_intact { return false }
    fail io.error(name, :missing)
  }

  store = Store.open_or_create(file)
  current = file_changes.snapshot(file).bytes
  is_met = match condition {
    :always => true
    :if_still(seen) => stamp_of(name) == seen
    :if_intact => current is some(contents) and looks_intact(store, contents)
  }

  if not is_met { return false }
  var session = Session.start(store, current, edit events)
  session.notice_mishaps(edit events)
  if current is not none {
    session.make_room(spared: none, edit events)
    last_number = session.history.last_number
    number = session.back_up()
    report_kept(number, number > last_number, edit events)
    session.notice_mishaps(edit events)
  } else {
    if session.history.all().is_empty() { fail io.error(name, :missing) }
    events.push(:nothing_to_keep)
  }

  session.thin_and_record(spared: none, edit events)
  true
}

fn report_kept(number: Number, is_new: Bool, edit events: List<Event>) {
  events.push(if is_new { :kept(number) } else { :already_kept(number) })
}

// Whether these contents show no mishap since the newest good copy.
fn looks_intact(store: Store, contents: [u8]) -> Bool {
  for backup in reverse store.load().all() {
    kept = store.read_copy(backup) catch _ { continue }
    return not measure(kept, contents).is_mishap()
  }

  true
}

pub fn save(file: Path, contents: [u8], edit events: List<Event>) {
  install(Store.open_or_create(file), file, contents, mode: none, source: none, edit events)
}

// A restore is a save like any other, so it can be undone too. If the file is missing, nothing says
// who could read it, so it comes back private.
pub fn restore(file: Path, number: Number, edit events: List<Event>) {
  store = Store.open_to_edit(file)
  install(store, file, read_numbered(store, number), mode: 0o600, source: number, edit events)
}

// Replaces the file, after keeping its old contents. `mode` is for a file that doesn't exist yet.
// `source` is the backup that has the new contents, which stays unless the file is replaced.
// The failures are listed here and below so that a damaged copy can't become one of them.
fn install(
  store: Store,
  file: Path,
  contents: [u8],
  mode: Int?,
  source: Number?,
  edit events: List<Event>,
) fails io.Error | DamagedIndex | OutOfNumbers {
  // On success the file durably has these contents. `replace_if_unchanged` does its own syncing.
  claim if succeeds {
    file_changes.Snapshot.replace_if_unchanged(path: file, data: contents) returned _
      or (last file_changes.snapshot(file) returned seen
        and seen.bytes == contents
        and io.sync(file) returned _
        and io.sync_parent(file) returned _)
  }

  // This restates a rule from main.stet, whose proof needs it here.
  claim before file_changes.Snapshot.replace_if_unchanged(seen, path, _, _) {
    path == file
      and last file_changes.snapshot(file) returned latest
      and identical(latest, seen)
      and if seen.bytes is some(previous) {
        last Session.back_up returned number and store.has_stored(number, previous)
      } else {
        last Store.save_index(_, saved) returned _ and is_measured(saved, seen.bytes else [])
      }
  }

  current = file_changes.snapshot(file)
  var session = Session.start(store, current.bytes, edit events), spared = source
  session.notice_mishaps(edit events)

  if current.bytes is some(previous) and previous == contents {
    // Whoever wrote these contents may not have synced them.
    io.sync(file)
    io.sync_parent(file)
    events.push(:unchanged)
  } else {
    session.make_room(spared, edit events)
    prove is_measured(session.history, current.bytes else [])
    kept: Number? = if current.bytes is not none {
      session.back_up()
    } else {
      // That the file went missing has to be recorded while it can still be seen.
      store.save_index(session.history)
      prove last Store.save_index(_, saved) returned _ and identical(saved, session.history)
      prove last Store.save_index(_, saved) returned _ and is_measured(saved, current.bytes else [])
      none
    }

    // This fails if another program has written to the file, since its work isn't in the backup.
    current.replace_if_unchanged(file, contents, mode)
    session.contents = contents
    spared = none
    events.push(:saved(kept))
    session.notice_mishaps(edit events)
  }

  // This is recorded at once, since the thinning may fail.
  if session.notice_match() is not none { store.save_index(session.history) }
  session.thin_and_record(spared, edit events)
}

// Releases all of these backups, or none if one doesn't exist.
pub fn release(file: Path, numbers: [Number], edit events: List<Event>)
    fails io.Error | DamagedIndex | NotOwner | NoSuchBackup {
  // These two restate rules from main.stet, whose proofs need them here.
  claim before Store.remove_copy(_, now, _) { carries_on(now) }
  claim before Store.remove_copy(_, now, _) {
    last file_changes.snapshot returned seen and is_measured(now, seen.bytes else [])
  }

  store = Store.open_to_edit(file)
  current = file_changes.snapshot(file).bytes
  var session = Session.start(store, current, edit events)

  // A release also covers a mishap that shows only once the next copy is known to be damaged.
  next_copies = numbers.filter_map(number => session.history.after(number))
  session.check_copies(next_copies, edit events)
  session.notice_mishaps(edit events)
  if numbers.first_where(number => not session.history.has(number)) is some(number) {
    fail NoSuchBackup { number }
  }

  var outcomes = List<Event>()
  for number in numbers {
    invariant carries_on(session.history)
    invariant is_measured(session.history, current else [])

    outcomes.push(
      if session.history.release(number) { :released(number) } else { :not_protected(number) }
    )
  }

  store.save_index(session.history)
  events.append(outcomes)
  session.thin_and_record(spared: none, edit events)
}

pub fn set_budget(file: Path, budget: Size, edit events: List<Event>)
    fails io.Error | DamagedIndex | NotOwner {
  store = Store.open_or_create(file)
  current = file_changes.snapshot(file).bytes
  var session = Session.start(store, current, edit events)
  session.notice_mishaps(edit events)
  session.history.set_budget(budget)
  session.thin_and_record(spared: none, edit events)
}

// Removes the backups before `first_kept`, and reports each one that it has to leave.
pub fn prune(file: Path, first_kept: Number, edit events: List<Event>) {
  // It changes nothing outside the folder of backups, so it never writes to the file.
  claim never uses file_changes.Snapshot.replace_if_unchanged
  claim never uses files except [
    files.read,
    Store.open_to_edit,
    io.Folder.remove,
    io.Folder.save,
    io.Folder.sync,
  ]

  // It never removes that backup or a later one.
  claim before io.Folder.remove(_, name, _) {
    every number: Int {
      if number >= first_kept { name != "{number}" }
    }
  }

  // Nothing goes until that backup has passed its check and been synced.
  claim before io.Folder.remove(_, _, _) {
    has_passed_check(first_kept) and Store.sync_copy(_, first_kept) returned _
  }

  // This restates a rule from main.stet, whose proof needs it here.
  claim before Store.remove_copy(_, now, _) {
    last file_changes.snapshot returned seen and is_measured(now, seen.bytes else [])
  }

  store = Store.open_to_edit(file) catch io.Error { reason: :missing, .. } {
    fail NoSuchBackup { number: first_kept }
  }

  _ = read_numbered(store, first_kept)
  store.sync_copy(first_kept)

  current = file_changes.snapshot(file).bytes
  var session = Session.start(store, current, edit events)
  loaded = copy session.history

  // A mishap may show only once a copy is known to be damaged, so all are read before any goes.
  var unreadable = Map<Number, io.Error>()
  for backup in loaded.backups {
    if backup.number >= first_kept { break }
    session.check_copies([backup], edit events) catch e { unreadable[backup.number] = e }
  }

  session.notice_mishaps(edit events)
  for edit event in events {
    if event is :damaged(damaged) and damaged.number < first_kept {
      event = :left(damaged.number, :damaged(damaged))
    }
  }

  if session.history.all().all(backup => backup.number >= first_kept) {
    events.push(:nothing_before(first_kept))
  }

  recorded = recorded_protections(loaded, events)
  remove_older(store, edit session.history, first_kept, recorded, unreadable, edit events)

  // The index goes last, since a copy that outlived its entry would be taken in and protected.
  store.sync_removals()
  store.save_index(session.history)
}

// Removes each good backup before `first_kept` that may go, oldest first.
fn remove_older(
  store: Store,
  edit history: History,
  first_kept: Number,
  recorded: Set<Number>,
  unreadable: Map<Number, io.Error>,
  edit events: List<Event>,
) {
  claim history.follows(old history, released: [])

  var on_disk = Set.of(history.all().map(backup => backup.number))
  proof rises_throughout(history.backups)
  for at, backup in history.backups {
    invariant every number: Int {
      if history.protects(number) { on_disk.has(number) }
    }

    if backup.number >= first_kept { break }
    if obstacle_to_pruning(history, at, recorded, unreadable) is some(obstacle) {
      events.push(:left(backup.number, obstacle))
      continue
    }

    store.remove_copy(history, at) catch e {
      events.push(:left(backup.number, :not_removed(e)))
      continue
    }

    _ = on_disk.swap_remove(backup.number)
    events.push(:removed(backup.number))
  }

  history.forget_missing(on_disk)
}

// The backups that the index on the disk protects.
fn recorded_protections(loaded: History, events: [Event]) -> Set<Number> {
  var numbers =
    Set.of(loaded.backups.filter(backup => backup.is_protected).map(backup => backup.number))
  for event in events {
    if event is :protected(number, _) { numbers.add(number) }
  }

  numbers
}

// Returns none if the good backup at this position may go.
fn obstacle_to_pruning(
  history: History,
  at: Size,
  recorded: Set<Number>,
  unreadable: Map<Number, io.Error>,
) -> Obstacle? {
  require at < history.backups.size
  claim if history.must_stay(at) { result is not none }
  claim if not history.must_stay(at) and unreadable.is_empty() { result is none }

  backup = history.backups[at]
  if backup.is_protected {
    return if recorded.has(backup.number) { :protected } else { :unrecorded_mishap }
  }

  if at == history.backups.size - 1 or history.undoes_latest_save(at) { return :undoes_latest_save }

  // A copy that can't be read may be damaged. And if it had a new neighbor, every later command
  // would fail to compare them.
  for near in history.around(at) {
    if unreadable.get(near.number) is some(e) { return :unreadable(e) }
  }

  none
}

pub fn overview(file: Path, edit events: List<Event>) -> Overview fails io.Error | DamagedIndex {
  claim never uses files except [files.read, Store.open_to_read]

  store = Store.open_to_read(file)
  current = file_changes.snapshot(file).bytes
  var history = History.new(), unrecorded = List<Number>()
  if store is some(opened) {
    var session = Session.start(opened, current, edit events)
    recorded = copy session.history
    session.check_copies(recorded.backups, edit events)
    for (number, _) in session.find_mishaps(edit events) {
      if not recorded.protects(number) { unrecorded.push(number) }
    }

    history = take session.history
  }

  if current is none and history.all().is_empty() { fail io.error(file, :missing) }

  Overview {
    history,
    current: current.map(bytes => Extent { size: bytes.size, lines: change.count_lines(bytes) }),
    unrecorded,
  }
}

pub fn read_backup(file: Path, number: Int) -> List<u8> {
  claim never uses files except [files.read, Store.open_to_read]

  store = Store.open_to_read(file) else fail NoSuchBackup { number }
  read_numbered(store, number)
}

// Whether the command has fetched this copy by the number that the user gave.
pub spec fn was_asked_for(name: Str) -> Bool {
  any read_numbered(_, number) returned _ { name == "{number}" }
}

fn read_numbered(store: Store, number: Int) -> List<u8> {
  claim if succeeds {
    any Store.read_copy(_, backup) returned contents {
      backup.number == number and contents == result
    }
  }

  backup = store.load().find(number) else fail NoSuchBackup { number }
  store.read_copy(backup)
}
