// What each command does to a file and its backups.
import cores
import file_changes
import file_details
import io
import ./change { Change }
import ./event { Event, Obstacle }
import ./history { Backup, History, Number, OutOfNumbers, rises_throughout }
import ./stamp { Stamp, stamp_of }
import ./store {
  DamagedCopy, DamagedIndex, NotOwner, Store, folder_path, has_passed_check, is_reserved, is_stored,
}

const large_comparison_bytes = 256 * 1024

// A file's backups, each good one compared with the next, and the file itself unless it's missing.
pub data Overview {
  history: History,
  current: Extent?,
  // The backups that are protected here, but not yet in the index.
  unrecorded: List<Number>,
}

pub data Extent { size: Size, lines: Size }

pub data NoSuchBackup { number: Int }
pub data Reserved { path: Text }

// Follows a symbolic link, so that a file has one history and one lock by whichever name it's
// saved. The file needn't exist.
pub fn locate(name: Path) -> Path {
  file = file_details.resolve_link(name)
  if io.stat(file) is some(stat) and stat.kind is not :file {
    fail io.error(name, if stat.kind is :folder { :is_folder } else { :not_file })
  }

  if is_reserved(file) { fail Reserved { path: file.display() } }
  file
}

// Whether the newest good backup, if any, records the change from its copy to `contents`.
pub spec fn is_measured(history: History, contents: [u8]) -> Bool {
  if history.backups.last() is some(newest) {
    any Store.read_copy(_, backup) returned kept {
      backup.number == newest.number and newest.accounts_for(change.measure(kept, contents))
    }
  }
}

// Whether it has every number that was loaded, and every protection but those that were released.
pub spec fn carries_on(history: History) -> Bool {
  last Store.load returned loaded
    and history.last_number >= loaded.last_number
    and every number: Int {
      if loaded.protects(number) {
        history.protects(number) or History.release(_, number) called
      }
    }
}

pub spec fn has_failed_check(number: Int) -> Bool {
  any Store.read_copy(_, backup) failed DamagedCopy(_) { backup.number == number }
}

// Loads the history, and compares it with the file. That finds a mishap that another program
// made, or that a save made just before a crash. A missing file counts as an empty one.
fn load(store: Store, current: [u8]?, edit events: List<Event>) -> History {
  claim if succeeds { result.is_fully_measured() }
  claim if succeeds { is_measured(result, current else []) }
  claim if succeeds {
    last Store.load returned loaded and result.follows(loaded, released: [])
  }

  var history = load_and_recheck(store, edit events)
  notice_mishaps(store, edit history, current else [], edit events)
  history
}

// Loads the history, and takes back each damaged copy that has been put back.
fn load_and_recheck(store: Store, edit events: List<Event>) -> History {
  claim if succeeds {
    last Store.load returned loaded and result.follows(loaded, released: [])
  }

  var history = store.load()
  for backup in copy history.damaged {
    // One that can't be read hasn't been put back, and mustn't stop the command either.
    _ = store.read_copy(backup) catch _ {
      events.push_unique(:damaged(store.damage_to(backup)))
      continue
    }

    history.put_back(backup.number)
  }

  history
}

// Sets aside any of these backups whose copy has changed.
fn check_copies(store: Store, edit history: History, suspects: [Backup], edit events: List<Event>) {
  claim history.follows(old history, released: [])

  for backup in suspects {
    _ = store.read_copy(backup) catch DamagedCopy(damaged) {
      set_aside(edit history, damaged, edit events)
    }
  }
}

fn set_aside(edit history: History, damaged: DamagedCopy, edit events: List<Event>) {
  history.set_aside(damaged.number)
  events.push_unique(:damaged(damaged))
}

// Brings the comparisons up to date, and records any mishap at once, since the command may yet fail
// and the file may have changed again by the next one.
fn notice_mishaps(store: Store, edit history: History, contents: [u8], edit events: List<Event>) {
  claim if succeeds { is_measured(history, contents) }
  claim if succeeds { history.is_fully_measured() }
  claim if fails { has_met_disk_trouble() }
  claim history.follows(old history, released: []) and history.budget == (old history).budget
  claim before Store.save_index(_, now) { now.follows(old history, released: []) }

  found = find_mishaps(store, edit history, contents, edit events)
  if found.is_empty() { return }

  // A full disk mustn't stop `budget` from freeing space. The index is saved again after that.
  store.save_index(history) catch io.Error { reason: :full, .. } { return }
  for (number, mishap) in found { events.push(:protected(number, mishap)) }
}

// Compares each good copy with the next and the last with the file, and sets aside any that it
// finds to be damaged. Returns the new mishaps, with the backups that they protect.
fn find_mishaps(
  store: Store,
  edit history: History,
  contents: [u8],
  edit events: List<Event>,
) -> List<(Number, Change)> {
  claim if succeeds { is_measured(history, contents) }
  claim if succeeds { history.is_fully_measured() }
  claim if fails { Store.read_copy failed io.Error(_) }
  claim history.follows(old history, released: []) and history.budget == (old history).budget
  claim before History.set_aside(_, number) { has_failed_check(number) }

  known = Set.of(history.mishaps())
  loop {
    {
      compare_neighbors(store, edit history)
      compare_with_file(store, edit history, contents)
    } catch DamagedCopy(damaged) {
      set_aside(edit history, damaged, edit events)
      continue
    }

    history.confirm_damaged(contents)
    return history.mishaps().filter(mishap => not known.has(mishap))
  }
}

// A large file takes seconds, so another thread measures it while `watch` sees to its other files.
fn measure(before: [u8], after: [u8]) -> Change {
  claim result == change.measure(before, after)

  if before.size + after.size < large_comparison_bytes { return change.measure(before, after) }
  cores.compute(() => change.measure(before, after)) else panic("a command is never canceled")
}

fn compare_with_file(store: Store, edit history: History, contents: [u8]) {
  claim if succeeds { is_measured(history, contents) }
  claim if fails DamagedCopy(damaged) { has_failed_check(damaged.number) }
  claim if (old history).has_measured_neighbors() { history.has_measured_neighbors() }
  claim history.follows(old history, released: [])

  newest = history.backups.last() else return
  kept = store.read_copy(newest)
  if kept != contents { history.confirm_newest() }
  history.compare_with_file(measure(kept, contents))
}

// Measures each pair of backups that have become neighbors.
fn compare_neighbors(store: Store, edit history: History) {
  claim if succeeds { history.has_measured_neighbors() }
  claim if fails DamagedCopy(damaged) { has_failed_check(damaged.number) }
  claim history.backups.last() == (old history).backups.last()
  claim history.follows(old history, released: [])

  for at in 0..history.backups.size - 1 {
    if history.change_after(at) is not none { continue }
    earlier = store.read_copy(history.backups[at])
    later = store.read_copy(history.backups[at + 1])
    history.compare_with_next(at, measure(earlier, later))
  }
}

// A damaged copy doesn't count as trouble, and nor does the full disk that `notice_mishaps` allows.
pub spec fn has_met_disk_trouble() -> Bool {
  Store.read_copy failed io.Error(_)
    or io.Folder.remove failed _
    or Store.sync_removals failed _
    or any Store.save_index failed e { e.reason is not :full }
}

// Whether it fits the budget, or nothing more may go but a backup that the user has asked for.
pub spec fn meets_budget(history: History) -> Bool {
  history.is_thinned(spared: none)
    or any read_numbered(_, number) returned _ { history.is_thinned(spared: Number.of(number)) }
}

// Drops backups other than `spared` until they fit the budget or no more may go. `contents` is what
// the file holds.
fn thin(
  store: Store,
  edit history: History,
  contents: [u8],
  spared: Number?,
  edit events: List<Event>,
) {
  claim if succeeds {
    history.is_thinned(spared)
      and history.has_measured_neighbors()
      and history.budget == (old history).budget
      and (history.backups.last() == (old history).backups.last() or is_measured(history, contents))
  } else {
    has_met_disk_trouble()
  }

  claim history.follows(old history, released: [])

  // The rules in main.stet are proved from these, without looking inside the loops.
  claim before Store.remove_copy(_, now, _) {
    now.follows(old history, released: [])
      and (now.backups.last() == (old history).backups.last() or is_measured(now, contents))
  }

  claim before Store.save_index(_, now) { now.follows(old history, released: []) }
  claim before History.set_aside(_, number) { has_failed_check(number) }

  loop {
    invariant history.follows(old history, released: []) and history.budget == (old history).budget
    invariant history.backups.last() == (old history).backups.last()
      or is_measured(history, contents)

    drop_good_copies(store, edit history, spared, edit events) catch DamagedCopy(damaged) {
      set_aside(edit history, damaged, edit events)
      notice_mishaps(store, edit history, contents, edit events)
      continue
    }

    return
  }
}

// Does that until it meets a damaged copy.
fn drop_good_copies(
  store: Store,
  edit history: History,
  spared: Number?,
  edit events: List<Event>,
) {
  claim if succeeds {
    history.is_thinned(spared) and history.has_measured_neighbors()
  }

  claim if fails DamagedCopy(damaged) { has_failed_check(damaged.number) }
  claim if fails io.Error(_) { has_met_disk_trouble() }
  claim history.backups.last() == (old history).backups.last()
  claim history.follows(old history, released: []) and history.budget == (old history).budget
  claim before Store.remove_copy(_, now, _) {
    now.follows(old history, released: []) and now.backups.last() == (old history).backups.last()
  }

  loop {
    invariant history.backups.last() == (old history).backups.last()
    invariant history.follows(old history, released: []) and history.budget == (old history).budget

    compare_neighbors(store, edit history)
    number = store.drop_one(edit history, spared) else return
    events.push(:dropped(number))
  }
}

// Commands that didn't finish have left their thinning undone, and mustn't pile up copies. Trouble
// with an old copy is no reason to refuse a new one, and the thinning after it reports that.
fn make_room(
  store: Store,
  edit history: History,
  contents: [u8],
  spared: Number?,
  edit events: List<Event>,
) {
  claim if succeeds {
    history.backups.last() == (old history).backups.last() or is_measured(history, contents)
  }

  first_event = events.size
  var has_failed = false
  thin(store, edit history, contents, spared, edit events) catch _ { has_failed = true }
  record_drops(store, history, events[first_event..])
  if has_failed { history = load(store, contents, edit events) }
}

// The command may not get to save the index again, and a dropped copy that's still in it would seem
// to have been removed by hand. That costs at most an extra protection, so a failure here is
// ignored.
fn record_drops(store: Store, history: History, events: [Event]) {
  if events.any(event => event is :dropped(_)) {
    store.save_index(history) catch _ {}
  }
}

fn thin_and_record(
  store: Store,
  edit history: History,
  contents: [u8],
  spared: Number?,
  edit events: List<Event>,
) {
  claim if succeeds {
    last Store.save_index(_, saved) returned _
      and saved.is_thinned(spared)
      and saved.budget == (old history).budget
  }

  thin(store, edit history, contents, spared, edit events) catch e {
    record_drops(store, history, events)
    fail e
  }

  store.save_index(history)
  if history.is_over_budget() {
    events.push(:over_budget(history.used_bytes(), history.budget))
  }
}

// Returns the newest good backup's number if its copy has exactly the file's contents, and records
// that it has.
fn notice_match(store: Store, edit history: History, contents: [u8]) -> Number? {
  claim history.backups.last() == (old history).backups.last() or is_measured(history, contents)
  claim every spared: Number? {
    if (old history).is_thinned(spared) { history.is_thinned(spared) }
  }

  claim history.follows(old history, released: [])

  newest = try history.backups.last()
  if not newest.matches(contents) { return none }

  // Different contents can have the same checksum.
  kept = store.read_copy(newest) catch DamagedCopy(_) { return none }
  if kept != contents { return none }
  history.compare_with_file(change.measure(kept, contents))
  history.match_newest(contents)
  newest.number
}

// Makes sure that the newest backup durably has the file's contents, and returns its number. It
// adds one unless the newest is good and has them already.
fn back_up(store: Store, edit history: History, contents: [u8]) -> Number {
  claim if succeeds { store.has_stored(result, contents) }

  if notice_match(store, edit history, contents) is some(number)
      and not history.has_damage_after(number) {
    store.sync_copy(number)

    // Once the file is replaced, nothing else would show that it had matched.
    store.save_index(history)
    return number
  }

  store.add_copy(edit history, contents)
}

// When a keep goes ahead, for a caller that may have caught an editor in the middle of a save.
pub type Condition =
  | always
  // The file still has this stamp once it has been read.
  | if_still(Stamp?)
  // The file is there, and shows no large deletion or scramble.
  | if_intact

// Stores the file as it stands, unless the newest backup has its contents already. Returns false,
// and records nothing, if the condition isn't met.
pub fn keep(name: Path, condition: Condition, edit events: List<Event>) -> Bool
    fails io.Error | Reserved | NotOwner | DamagedIndex | OutOfNumbers {
  // It changes nothing outside the folder of backups, so it never writes to the file.
  claim never uses file_changes.Snapshot.replace_if_unchanged
  claim never uses files except [
    files.read,
    Store.open_or_create,
    io.Folder.remove,
    io.Folder.save,
    io.Folder.save_new,
    io.Folder.sync,
  ]

  // A backup that it reports durably has what was read from the file.
  claim before report_kept(number, _, _) {
    last locate(name) returned file
      and last file_changes.snapshot(file) returned seen
      and seen.bytes is some(contents)
      and is_stored(file, number, contents)
  }

  file = locate(name)
  if not io.exists(file) and not io.exists(folder_path(file)) {
    if condition is :if_intact { return false }
    fail io.error(name, :missing)
  }

  store = Store.open_or_create(file)
  current = file_changes.snapshot(file).bytes
  is_met = match condition {
    :always => true
    :if_still(seen) => stamp_of(name) == seen
    :if_intact => current is some(contents) and looks_intact(store, contents)
  }

  if not is_met { return false }
  var history = load(store, current, edit events)
  if current is some(contents) {
    make_room(store, edit history, contents, spared: none, edit events)
    last_number = history.last_number
    number = back_up(store, edit history, contents)
    report_kept(number, number > last_number, edit events)
    notice_mishaps(store, edit history, contents, edit events)
  } else {
    if history.all().is_empty() { fail io.error(name, :missing) }
    events.push(:nothing_to_keep)
  }

  thin_and_record(store, edit history, current else [], spared: none, edit events)
  true
}

fn report_kept(number: Number, is_new: Bool, edit events: List<Event>) {
  events.push(if is_new { :kept(number) } else { :already_kept(number) })
}

// Whether these contents show no mishap since the newest good copy.
fn looks_intact(store: Store, contents: [u8]) -> Bool {
  for backup in reverse store.load().all() {
    kept = store.read_copy(backup) catch _ { continue }
    return not measure(kept, contents).is_mishap()
  }

  true
}

pub fn save(file: Path, contents: [u8], edit events: List<Event>) {
  install(Store.open_or_create(file), file, contents, mode: none, source: none, edit events)
}

// A restore is a save like any other, so it can be undone too. If the file is missing, nothing says
// who could read it, so it comes back private.
pub fn restore(file: Path, number: Number, edit events: List<Event>) {
  store = Store.open_to_edit(file)
  install(store, file, read_numbered(store, number), mode: 0o600, source: number, edit events)
}

// Replaces the file, after keeping its old contents. `mode` is for a file that doesn't exist yet.
// `source` is the backup that has the new contents, which stays unless the file is replaced.
// The failures are listed here and below so that a damaged copy can't become one of them.
fn install(
  store: Store,
  file: Path,
  contents: [u8],
  mode: Int?,
  source: Number?,
  edit events: List<Event>,
) fails io.Error | DamagedIndex | OutOfNumbers {
  // On success the file durably has these contents. `replace_if_unchanged` does its own syncing.
  claim if succeeds {
    file_changes.Snapshot.replace_if_unchanged(path: file, data: contents) returned _
      or (last file_changes.snapshot(file) returned seen
        and seen.bytes == contents
        and io.sync(file) returned _
        and io.sync_parent(file) returned _)
  }

  // This restates a rule from main.stet, whose proof needs it here.
  claim before file_changes.Snapshot.replace_if_unchanged(seen, path, _, _) {
    path == file
      and last file_changes.snapshot(file) returned latest
      and identical(latest, seen)
      and if seen.bytes is some(previous) {
        last back_up returned number and store.has_stored(number, previous)
      } else {
        last Store.save_index(_, saved) returned _ and is_measured(saved, seen.bytes else [])
      }
  }

  current = file_changes.snapshot(file)
  var history = load(store, current.bytes, edit events), spared = source

  if current.bytes is some(previous) and previous == contents {
    // Whoever wrote these contents may not have synced them.
    io.sync(file)
    io.sync_parent(file)
    events.push(:unchanged)
  } else {
    make_room(store, edit history, current.bytes else [], spared, edit events)
    prove is_measured(history, current.bytes else [])
    kept: Number? = if current.bytes is some(previous) {
      back_up(store, edit history, previous)
    } else {
      // That the file went missing has to be recorded while it can still be seen.
      store.save_index(history)
      prove last Store.save_index(_, saved) returned _ and identical(saved, history)
      prove last Store.save_index(_, saved) returned _ and is_measured(saved, current.bytes else [])
      none
    }

    // This fails if another program has written to the file, since its work isn't in the backup.
    current.replace_if_unchanged(file, contents, mode)
    spared = none
    events.push(:saved(kept))
    notice_mishaps(store, edit history, contents, edit events)
  }

  // This is recorded at once, since the thinning may fail.
  if notice_match(store, edit history, contents) is not none { store.save_index(history) }
  thin_and_record(store, edit history, contents, spared, edit events)
}

// Releases all of these backups, or none if one doesn't exist.
pub fn release(file: Path, numbers: [Number], edit events: List<Event>)
    fails io.Error | DamagedIndex | NotOwner | NoSuchBackup {
  // These two restate rules from main.stet, whose proofs need them here.
  claim before Store.remove_copy(_, now, _) { carries_on(now) }
  claim before Store.remove_copy(_, now, _) {
    last file_changes.snapshot returned seen and is_measured(now, seen.bytes else [])
  }

  store = Store.open_to_edit(file)
  current = file_changes.snapshot(file).bytes
  var history = load_and_recheck(store, edit events)

  // A release also covers a mishap that shows only once the next copy is known to be damaged.
  next_copies = numbers.filter_map(number => history.after(number))
  check_copies(store, edit history, next_copies, edit events)
  notice_mishaps(store, edit history, current else [], edit events)
  if numbers.first_where(number => not history.has(number)) is some(number) {
    fail NoSuchBackup { number }
  }

  var outcomes = List<Event>()
  for number in numbers {
    invariant carries_on(history)
    invariant is_measured(history, current else [])

    outcomes.push(if history.release(number) { :released(number) } else { :not_protected(number) })
  }

  store.save_index(history)
  events.append(outcomes)
  thin_and_record(store, edit history, current else [], spared: none, edit events)
}

pub fn set_budget(file: Path, budget: Size, edit events: List<Event>)
    fails io.Error | DamagedIndex | NotOwner {
  store = Store.open_or_create(file)
  current = file_changes.snapshot(file).bytes
  var history = load(store, current, edit events)
  history.set_budget(budget)
  thin_and_record(store, edit history, current else [], spared: none, edit events)
}

// Removes the backups before `first_kept`, and reports each one that it has to leave.
pub fn prune(file: Path, first_kept: Number, edit events: List<Event>) {
  // It changes nothing outside the folder of backups, so it never writes to the file.
  claim never uses file_changes.Snapshot.replace_if_unchanged
  claim never uses files except [
    files.read,
    Store.open_to_edit,
    io.Folder.remove,
    io.Folder.save,
    io.Folder.sync,
  ]

  // It never removes that backup or a later one.
  claim before io.Folder.remove(_, name, _) {
    every number: Int {
      if number >= first_kept { name != "{number}" }
    }
  }

  // Nothing goes until that backup has passed its check and been synced.
  claim before io.Folder.remove(_, _, _) {
    has_passed_check(first_kept) and Store.sync_copy(_, first_kept) returned _
  }

  // This restates a rule from main.stet, whose proof needs it here.
  claim before Store.remove_copy(_, now, _) {
    last file_changes.snapshot returned seen and is_measured(now, seen.bytes else [])
  }

  store = Store.open_to_edit(file) catch io.Error { reason: :missing, .. } {
    fail NoSuchBackup { number: first_kept }
  }

  _ = read_numbered(store, first_kept)
  store.sync_copy(first_kept)

  current = file_changes.snapshot(file).bytes
  loaded = load_and_recheck(store, edit events)

  // A mishap may show only once a copy is known to be damaged, so all are read before any goes.
  var history = copy loaded, unreadable = Map<Number, io.Error>()
  for backup in loaded.backups {
    if backup.number >= first_kept { break }
    check_copies(store, edit history, [backup], edit events) catch e {
      unreadable[backup.number] = e
    }
  }

  notice_mishaps(store, edit history, current else [], edit events)
  for edit event in events {
    if event is :damaged(damaged) and damaged.number < first_kept {
      event = :left(damaged.number, :damaged(damaged))
    }
  }

  if history.all().all(backup => backup.number >= first_kept) {
    events.push(:nothing_before(first_kept))
  }

  recorded = recorded_protections(loaded, events)
  remove_older(store, edit history, first_kept, recorded, unreadable, edit events)

  // The index goes last, since a copy that outlived its entry would be taken in and protected.
  store.sync_removals()
  store.save_index(history)
}

// Removes each good backup before `first_kept` that may go, oldest first.
fn remove_older(
  store: Store,
  edit history: History,
  first_kept: Number,
  recorded: Set<Number>,
  unreadable: Map<Number, io.Error>,
  edit events: List<Event>,
) {
  claim history.follows(old history, released: [])

  var on_disk = Set.of(history.all().map(backup => backup.number))
  proof rises_throughout(history.backups)
  for at, backup in history.backups {
    invariant every number: Int {
      if history.protects(number) { on_disk.has(number) }
    }

    if backup.number >= first_kept { break }
    if obstacle_to_pruning(history, at, recorded, unreadable) is some(obstacle) {
      events.push(:left(backup.number, obstacle))
      continue
    }

    store.remove_copy(history, at) catch e {
      events.push(:left(backup.number, :not_removed(e)))
      continue
    }

    _ = on_disk.swap_remove(backup.number)
    events.push(:removed(backup.number))
  }

  history.forget_missing(on_disk)
}

// The backups that the index on the disk protects.
fn recorded_protections(loaded: History, events: [Event]) -> Set<Number> {
  var numbers =
    Set.of(loaded.backups.filter(backup => backup.is_protected).map(backup => backup.number))
  for event in events {
    if event is :protected(number, _) { numbers.add(number) }
  }

  numbers
}

// Returns none if the good backup at this position may go.
fn obstacle_to_pruning(
  history: History,
  at: Size,
  recorded: Set<Number>,
  unreadable: Map<Number, io.Error>,
) -> Obstacle? {
  require at < history.backups.size
  claim if history.must_stay(at) { result is not none }
  claim if not history.must_stay(at) and unreadable.is_empty() { result is none }

  backup = history.backups[at]
  if backup.is_protected {
    return if recorded.has(backup.number) { :protected } else { :unrecorded_mishap }
  }

  if at == history.backups.size - 1 or history.undoes_latest_save(at) { return :undoes_latest_save }

  // A copy that can't be read may be damaged. And if it had a new neighbor, every later command
  // would fail to compare them.
  for near in history.around(at) {
    if unreadable.get(near.number) is some(e) { return :unreadable(e) }
  }

  none
}

pub fn overview(file: Path, edit events: List<Event>) -> Overview fails io.Error | DamagedIndex {
  claim never uses files except [files.read, Store.open_to_read]

  store = Store.open_to_read(file)
  current = file_changes.snapshot(file).bytes
  var history = History.new(), unrecorded = List<Number>()
  if store is some(opened) {
    recorded = load_and_recheck(opened, edit events)
    history = recorded
    check_copies(opened, edit history, recorded.backups, edit events)
    for (number, _) in find_mishaps(opened, edit history, current else [], edit events) {
      if not recorded.protects(number) { unrecorded.push(number) }
    }
  }

  if current is none and history.all().is_empty() { fail io.error(file, :missing) }

  Overview {
    history,
    current: current.map(bytes => Extent { size: bytes.size, lines: change.count_lines(bytes) }),
    unrecorded,
  }
}

pub fn read_backup(file: Path, number: Int) -> List<u8> {
  claim never uses files except [files.read, Store.open_to_read]

  store = Store.open_to_read(file) else fail NoSuchBackup { number }
  read_numbered(store, number)
}

// Whether the command has fetched this copy by the number that the user gave.
pub spec fn was_asked_for(name: Str) -> Bool {
  any read_numbered(_, number) returned _ { name == "{number}" }
}

fn read_numbered(store: Store, number: Int) -> List<u8> {
  claim if succeeds {
    any Store.read_copy(_, backup) returned contents {
      backup.number == number and contents == result
    }
  }

  backup = store.load().find(number) else fail NoSuchBackup { number }
  store.read_copy(backup)
}
