// What each command does to a file and its backups.
import file_changes
import file_details
import io
import ./change { Change }
import ./event { Event, Obstacle }
import ./history { Backup, History, Number, OutOfNumbers, rises_throughout }
import ./session { Session, carries_on, is_measured, measure }
import ./store {
  DamagedCopy, DamagedIndex, NotOwner, Store, folder_path, has_passed_check, is_reserved, is_stored,
}

// A file's backups, each good one compared with the next, and the file itself unless it's missing.
pub data Overview {
  history: History,
  current: Extent?,
  // The backups that are protected here, but not yet in the index.
  unrecorded: List<Number>,
}

pub data Extent { size: Size, lines: Size }

pub data NoSuchBackup { number: Int }
pub data Reserved { path: Text }

// Follows a symbolic link, so that a file has one history and one lock by whichever name it's
// saved. The file needn't exist.
pub fn locate(name: Path) -> Path {
  file = file_details.resolve_link(name)
  if io.stat(file) is some(stat) and stat.kind is not :file {
    fail io.error(name, if stat.kind is :folder { :is_folder } else { :not_file })
  }

  if is_reserved(file) { fail Reserved { path: file.display() } }
  file
}

// Releases all of these backups, or none if one doesn't exist.
pub fn release(file: Path, numbers: [Number], edit events: List<Event>)
    fails io.Error | DamagedIndex | NotOwner | NoSuchBackup {
  // These two restate rules from main.stet, whose proofs need them here.
  claim before Store.remove_copy(_, now, _) { carries_on(now) }
  claim before Store.remove_copy(_, now, _) {
    last file_changes.snapshot returned seen and is_measured(now, seen.bytes else [])
  }

  store = Store.open_to_edit(file)
  current = file_changes.snapshot(file).bytes
  var session = Session.start(store, current, edit events)

  // A release also covers a mishap that shows only once the next copy is known to be damaged.
  next_copies = numbers.filter_map(number => session.history.after(number))
  session.check_copies(next_copies, edit events)
  session.notice_mishaps(edit events)
  if numbers.first_where(number => not session.history.has(number)) is some(number) {
    fail NoSuchBackup { number }
  }

  var outcomes = List<Event>()
  for number in numbers {
    invariant carries_on(session.history)
    invariant is_measured(session.history, current else [])

    outcomes.push(
      if session.history.release(number) { :released(number) } else { :not_protected(number) }
    )
  }

  store.save_index(session.history)
  events.append(outcomes)
  session.thin_and_record(spared: none, edit events)
}

pub fn set_budget(file: Path, budget: Size, edit events: List<Event>)
    fails io.Error | DamagedIndex | NotOwner {
  store = Store.open_or_create(file)
  current = file_changes.snapshot(file).bytes
  var session = Session.start(store, current, edit events)
  session.notice_mishaps(edit events)
  session.history.set_budget(budget)
  session.thin_and_record(spared: none, edit events)
}

// Removes the backups before `first_kept`, and reports each one that it has to leave.
pub fn prune(file: Path, first_kept: Number, edit events: List<Event>) {
  // It changes nothing outside the folder of backups, so it never writes to the file.
  claim never uses file_changes.Snapshot.replace_if_unchanged
  claim never uses files except [
    files.read,
    Store.open_to_edit,
    io.Folder.remove,
    io.Folder.save,
    io.Folder.sync,
  ]

  // It never removes that backup or a later one.
  claim before io.Folder.remove(_, name, _) {
    every number: Int {
      if number >= first_kept { name != "{number}" }
    }
  }

  // Nothing goes until that backup has passed its check and been synced.
  claim before io.Folder.remove(_, _, _) {
    has_passed_check(first_kept) and Store.sync_copy(_, first_kept) returned _
  }

  // This restates a rule from main.stet, whose proof needs it here.
  claim before Store.remove_copy(_, now, _) {
    last file_changes.snapshot returned seen and is_measured(now, seen.bytes else [])
  }

  store = Store.open_to_edit(file) catch io.Error { reason: :missing, .. } {
    fail NoSuchBackup { number: first_kept }
  }

  _ = read_numbered(store, first_kept)
  store.sync_copy(first_kept)

  current = file_changes.snapshot(file).bytes
  var session = Session.start(store, current, edit events)
  loaded = copy session.history

  // A mishap may show only once a copy is known to be damaged, so all are read before any goes.
  var unreadable = Map<Number, io.Error>()
  for backup in loaded.backups {
    if backup.number >= first_kept { break }
    session.check_copies([backup], edit events) catch e { unreadable[backup.number] = e }
  }

  session.notice_mishaps(edit events)
  for edit event in events {
    if event is :damaged(damaged) and damaged.number < first_kept {
      event = :left(damaged.number, :damaged(damaged))
    }
  }

  if session.history.all().all(backup => backup.number >= first_kept) {
    events.push(:nothing_before(first_kept))
  }

  recorded = recorded_protections(loaded, events)
  remove_older(store, edit session.history, first_kept, recorded, unreadable, edit events)

  // The index goes last, since a copy that outlived its entry would be taken in and protected.
  store.sync_removals()
  store.save_index(session.history)
}

// Removes each good backup before `first_kept` that may go, oldest first.
fn remove_older(
  store: Store,
  edit history: History,
  first_kept: Number,
  recorded: Set<Number>,
  unreadable: Map<Number, io.Error>,
  edit events: List<Event>,
) {
  claim history.follows(old history, released: [])

  var on_disk = Set.of(history.all().map(backup => backup.number))
  proof rises_throughout(history.backups)
  for at, backup in history.backups {
    invariant every number: Int {
      if history.protects(number) { on_disk.has(number) }
    }

    if backup.number >= first_kept { break }
    if obstacle_to_pruning(history, at, recorded, unreadable) is some(obstacle) {
      events.push(:left(backup.number, obstacle))
      continue
    }

    store.remove_copy(history, at) catch e {
      events.push(:left(backup.number, :not_removed(e)))
      continue
    }

    _ = on_disk.swap_remove(backup.number)
    events.push(:removed(backup.number))
  }

  history.forget_missing(on_disk)
}

// The backups that the index on the disk protects.
fn recorded_protections(loaded: History, events: [Event]) -> Set<Number> {
  var numbers =
    Set.of(loaded.backups.filter(backup => backup.is_protected).map(backup => backup.number))
  for event in events {
    if event is :protected(number, _) { numbers.add(number) }
  }

  numbers
}

// Returns none if the good backup at this position may go.
fn obstacle_to_pruning(
  history: History,
  at: Size,
  recorded: Set<Number>,
  unreadable: Map<Number, io.Error>,
) -> Obstacle? {
  require at < history.backups.size
  claim if history.must_stay(at) { result is not none }
  claim if not history.must_stay(at) and unreadable.is_empty() { result is none }

  backup = history.backups[at]
  if backup.is_protected {
    return if recorded.has(backup.number) { :protected } else { :unrecorded_mishap }
  }

  if at == history.backups.size - 1 or history.undoes_latest_save(at) { return :undoes_latest_save }

  // A copy that can't be read may be damaged. And if it had a new neighbor, every later command
  // would fail to compare them.
  for near in history.around(at) {
    if unreadable.get(near.number) is some(e) { return :unreadable(e) }
  }

  none
}

pub fn overview(file: Path, edit events: List<Event>) -> Overview fails io.Error | DamagedIndex {
  claim never uses files except [files.read, Store.open_to_read]

  store = Store.open_to_read(file)
  current = file_changes.snapshot(file).bytes
  var history = History.new(), unrecorded = List<Number>()
  if store is some(opened) {
    var session = Session.start(opened, current, edit events)
    recorded = copy session.history
    session.check_copies(recorded.backups, edit events)
    for (number, _) in session.find_mishaps(edit events) {
      if not recorded.protects(number) { unrecorded.push(number) }
    }

    history = take session.history
  }

  if current is none and history.all().is_empty() { fail io.error(file, :missing) }

  Overview {
    history,
    current: current.map(bytes => Extent { size: bytes.size, lines: change.count_lines(bytes) }),
    unrecorded,
  }
}

pub fn read_backup(file: Path, number: Int) -> List<u8> {
  claim never uses files except [files.read, Store.open_to_read]

  store = Store.open_to_read(file) else fail NoSuchBackup { number }
  read_numbered(store, number)
}

// Whether the command has fetched this copy by the number that the user gave.
pub spec fn was_asked_for(name: Str) -> Bool {
  any read_numbered(_, number) returned _ { name == "{number}" }
}

pub fn read_numbered(store: Store, number: Int) -> List<u8> {
  claim if succeeds {
    any Store.read_copy(_, backup) returned contents {
      backup.number == number and contents == result
    }
  }

  backup = store.load().find(number) else fail NoSuchBackup { number }
  store.read_copy(backup)
}
