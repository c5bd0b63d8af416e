// The folder FILE.backups. It has each copy in a file that's named by its number, and the History
// in index.json.
import file_changes
import file_details
import io
import json
import unix { Process }
import ./history { Backup, History, Number }

const index_name = "index.json"

// Copies are private, since the document may be, and read-only, so that nobody edits one by
// mistake.
const copy_mode = 0o400

// An open folder of backups. Other runs wait until it's dropped, unless both only read.
pub type Store { folder: io.Folder, lock: io.Lock }

pub data DamagedIndex { path: Text, problem: Text }
pub data DamagedCopy { number: Number, path: Text }
pub data NotOwner { path: Text }

pub fn folder_path(file: Path) -> Path { "{file}.backups" }

// Whether this path is where some file's index or one of its copies goes.
pub fn is_reserved(path: Path) -> Bool {
  name = "{path.name() else return false}"
  if name != index_name and number_of(name) is none { return false }

  // Either the folder's own name or that of a link to it may be the one that says what it is.
  folder: Path = path.parent() else "."
  folder.display().ends_with(".backups") or io.real_path(folder).ends_with(".backups")
}

pub fn copy_name(number: Int) -> Text { "{number}" }

pub fn copy_path(folder: Path, number: Int) -> Path { "{folder}/{copy_name(number)}" }

// Returns none for any name that `copy_name` doesn't give, such as 007.
fn number_of(name: Str) -> Number? {
  number = try Number.of(try name.to_int())
  if copy_name(number) == name { number } else { none }
}

// Opens the folder to edit it, and makes it if it's missing, but not the folders above it.
pub fn Store.open_or_create(file: Path) -> Store {
  path = folder_path(file)
  file_details.make_folder(path, 0o700, durable: false) catch io.Error { reason: :exists, .. } {}
  Store.open_to_edit(file)
}

pub fn Store.open_to_edit(file: Path) -> Store {
  // It has the folder to itself, and has since made durable whatever the last command left.
  claim if succeeds {
    any io.Folder.lock(folder, _, shared) returned lock {
      identical(folder, result.folder) and identical(lock, result.lock) and not shared
    }
  }

  claim after io.Folder.lock(_, _, _) returned _ {
    fails or (io.sync(folder_path(file)) returned _ and io.sync_parent(file) returned _)
  }

  path = folder_path(file)
  refuse_unless_owner(path)
  refuse_planted(path)
  folder = io.Folder.open_to_edit(path)
  lock = folder.lock()
  _ = file_changes.remove_temps(path)

  // An interrupted save may have left a copy whose name isn't durable, and the same goes for this
  // folder and for the file. Nothing may be dropped on the strength of those until they are.
  io.sync(path)
  io.sync_parent(file)
  Store { folder, lock }
}

// Returns none if the file has never had backups.
pub fn Store.open_to_read(file: Path) -> Store? {
  claim never uses files except [files.read, io.Folder.lock, refuse_planted]

  path = folder_path(file)
  refuse_planted(path) catch io.Error { reason: :missing, .. } { return none }
  folder = io.Folder.open_to_read(path)
  lock = folder.lock(shared: true)
  Store { folder, lock }
}

// Even root is refused, since the owner couldn't read a copy that root had made.
fn refuse_unless_owner(path: Path) {
  found = file_details.metadata(path, follow: true) else fail io.error(path, :missing)
  if found.user != Process.user() { fail NotOwner { path: path.display() } }
}

// Fails if the folder is missing, or if another user may have put it there, as in /tmp. They could
// then pass their own text off as a backup, and remove the real ones.
fn refuse_planted(path: Path) {
  if not io.exists(path) { fail io.error(path, :missing) }
  io.make_private_folders(path, durable: false)
}

// Reads the index, and brings it into line with the copies that are really there.
pub fn Store.load(self) -> History {
  // The index's numbers stay used, and its protections last as long as their copies do.
  claim if succeeds {
    last Store.read_index returned saved
      and last io.Folder.list_names returned names
      and result.last_number >= saved.last_number
      and result.budget == saved.budget
      and every number: Int {
        if saved.protects(number) and names.any(name => number_of(name) == number) {
          result.protects(number)
        }
      }
  }

  var history = @read_index()
  on_disk = @folder.list_names().filter_map(name => number_of(name)).sorted()
  history.forget_missing(Set.of(on_disk))

  indexed = Set.of(history.all().map(backup => backup.number))
  for number in on_disk {
    if indexed.has(number) { continue }
    stat = @folder.stat(copy_name(number)) else continue
    if stat.kind is :file { history.adopt(number, stat.size, stat.modified.moment()) }
  }

  history
}

fn Store.read_index(self) -> History {
  saved = @folder.read(index_name) catch io.Error { reason: :missing, .. } { return History.new() }
  path = @folder.name_of(index_name)
  history = json.decode_saved<History>(saved) catch e { fail DamagedIndex { path, problem: "{e}" } }
  if history.all().sum(backup => i128(backup.size)) > i128(Size.largest()) {
    fail DamagedIndex { path, problem: "its sizes are impossibly large" }
  }

  history
}

pub fn Store.save_index(self, history: History) {
  claim before io.Folder.save(_, name, _, _, durable) { name == index_name and durable }

  @folder.save(index_name, "{json.encode(history)}\n")
}

pub fn Store.read_copy(self, backup: Backup) -> List<u8> {
  claim if succeeds {
    any io.Folder.read(folder, name, _) returned contents {
      identical(folder, @folder) and name == "{backup.number}" and contents == result
    }
  }

  claim if succeeds { backup.matches(result) }
  claim if fails DamagedCopy(damaged) { damaged.number == backup.number }

  contents = @folder.read(copy_name(backup.number), max_bytes: backup.size) catch e {
    if e.reason is :too_large | :is_folder | :link | :not_file { fail @damage_to(backup) }
    fail e
  }

  if not backup.matches(contents) { fail @damage_to(backup) }
  contents
}

pub fn Store.damage_to(self, backup: Backup) -> DamagedCopy {
  DamagedCopy { number: backup.number, path: @folder.name_of(copy_name(backup.number)) }
}

// Fails if any of these copies has changed since it was kept.
fn Store.verify(self, backups: [Backup]) {
  claim if succeeds { are_checked(backups) }

  for backup in backups { _ = @read_copy(backup) }
}

spec fn are_checked(backups: [Backup]) -> Bool {
  every backup in backups { has_passed_check(backup.number) }
}

pub spec fn has_passed_check(number: Int) -> Bool {
  any Store.read_copy(_, checked) returned _ { checked.number == number }
}

// Whether this copy has been written durably with these contents, or found to have them and synced.
spec fn is_stored_in(folder: io.Folder, number: Int, contents: [u8]) -> Bool {
  is_written = any io.Folder.save_new(used, name, kept, _, durable) returned _ {
    identical(used, folder) and name == "{number}" and kept == contents and durable
  }

  is_found = any io.Folder.read(used, name, _) returned kept {
    identical(used, folder) and name == "{number}" and kept == contents
  }

  is_synced = any io.Folder.sync(used, name) returned _ {
    identical(used, folder) and name == "{number}"
  }

  is_written or (is_found and is_synced)
}

pub spec fn Store.has_stored(self, number: Int, contents: [u8]) -> Bool {
  is_stored_in(@folder, number, contents)
}

// Whether that's so among this file's own backups.
pub spec fn is_stored(file: Path, number: Int, contents: [u8]) -> Bool {
  any io.Folder.open_to_edit(path) returned folder {
    path == folder_path(file) and is_stored_in(folder, number, contents)
  }
}

// Makes a copy durable. One that was added or put back by hand may never have been synced.
pub fn Store.sync_copy(self, number: Number) { @folder.sync(copy_name(number)) }

// Stores `contents` durably under a new number, and returns the number.
pub fn Store.add_copy(self, edit history: History, contents: [u8]) -> Number {
  claim if succeeds {
    any io.Folder.save_new(folder, name, data, _, durable) returned _ {
      identical(folder, @folder) and name == copy_name(result) and data == contents and durable
    }
  }

  claim history.follows(old history, released: [])
  claim if succeeds and (old history).is_fully_measured() { history.has_measured_neighbors() }

  // No copy is written until the index on the disk says that its number is used.
  claim before io.Folder.save_new(_, name, _, _, _) {
    last Store.save_index(_, saved) returned _
      and saved.last_number > old history.last_number
      and name == copy_name(saved.last_number)
  }

  number = history.add(contents, Clock.now())

  // The index goes first. A crash in between then wastes the number, and can't give it out again.
  @save_index(history)
  @folder.save_new(copy_name(number), contents, mode: copy_mode)
  number
}

// Removes the copy of the backup at this position. That isn't durable until `sync_removals`.
pub fn Store.remove_copy(self, history: History, at: Size) {
  proved require at < history.backups.size and not history.must_stay(at)

  // The copy that goes isn't protected or known to be damaged, and doesn't undo the latest save.
  spec number = history.backups[at].number
  claim before io.Folder.remove(_, name, _) {
    name == "{number}"
      and not history.protects(number)
      and not history.is_damaged(number)
      and number != history.undo_number
  }

  @folder.remove(copy_name(history.backups[at].number), durable: false)
}

pub fn Store.sync_removals(self) { @folder.sync("") }

// Removes the next backup that the budget calls for, and returns its number. The index needn't be
// saved first, since `load` forgets a missing copy, so this frees space even on a full disk. Save
// it afterwards, or the copy will seem to have been removed by hand.
pub fn Store.drop_one(self, edit history: History, spared: Number?) -> Number? {
  proved require history.has_measured_neighbors()
  claim history.follows(old history, released: [])

  // It was chosen for being like its neighbors, so all of them have to be what they were.
  claim before io.Folder.remove(_, name, _) {
    (old history).next_to_drop(spared) is some(chosen)
      and name == copy_name((old history).backups[chosen].number)
      and are_checked((old history).around(chosen))
  }

  at = try history.next_to_drop(spared)
  @verify(history.around(at))
  @remove_copy(history, at)
  number = history.drop(at, spared)
  @sync_removals()
  number
}
