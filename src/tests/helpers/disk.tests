// Helpers that look at the simulated disk, and change it as another program would.
import file_details
import io
import server/scenarios { main_host, read_file, remove_file, write_file }

pub fn chmod(path: Path, mode: Int) {
  main_host().run_function(() => file_details.chmod(path, mode))
}

pub fn give_to_another_user(path: Path) {
  main_host().run_function(() => file_details.chown(path, 1234, none))
}

pub fn make_link(target: Path, name: Path) {
  main_host().run_function(() => file_details.make_symlink(target, name))
}

pub fn rename(from: Path, to: Path) { main_host().run_function(() => io.rename(from, to)) }

pub fn remove_tree(path: Path) { main_host().run_function(() => io.remove_tree(path)) }

// Unlike `write_file`, this lets a test say whether the contents would survive a power cut.
pub fn replace_file(path: Path, contents: Str, durable: Bool = true) {
  main_host().run_function(() => io.save(path, contents, durable: durable))
}

pub fn names_in(folder: Path) -> List<Text> {
  main_host().run_function(() => io.list_names(folder))
}

pub fn is_folder(path: Str) -> Bool { main_host().edit_disk(disk => disk.is_folder(path)) }

// Every file with its contents, and every folder.
pub fn disk_snapshot() -> (Map<Text, List<u8>>, Map<Text, Bool>) {
  main_host().edit_disk(disk => (copy disk.files, copy disk.folders))
}

// How many times any program has tried to change the disk.
pub fn changes_tried() -> Int { main_host().edit_disk(disk => disk.changes_tried) }

pub fn set_free_bytes(bytes: Size) {
  main_host().edit_disk(disk => { disk.free_bytes = bytes })
}

// Lets this many changes to the disk pass and fails the next, or fails none.
pub fn fail_change_after(passing: Size?) {
  main_host().edit_disk(disk => {
    disk.failing_changes = if passing is some(count) { [count] } else { [] }
  })
}

// Cuts the power. The seed chooses which of the changes that weren't synced are lost.
pub fn cut_power(seed: Size) { main_host().edit_disk(disk => disk.restart(seed)) }

pub type Damage = appended | cut_short | emptied | edited | overwritten | now_a_folder | now_a_link

// Damages one of a file's copies. Unless it's told how, the test runs twice: with the copy cut
// short, and with an edit that keeps its size.
pub fn damage_copy(number: Int, how: Damage? = none, file: Str = "doc") {
  path = "{file}.backups/{number}"
  contents = read_file(path) else panic("there's no such copy")
  match how else each(Damage.cut_short, :edited) {
    :appended => write_file(path, contents + "x\n")
    :cut_short => write_file(path, "x")
    :emptied => write_file(path, "")
    :edited => write_file(path, "x" + contents[1..])
    :overwritten => write_file(path, "x".repeat(contents.size))
    :now_a_folder => {
      remove_file(path)
      main_host().run_function(() => io.make_folders("./{file}.backups/{number}"))
    }
    :now_a_link => {
      remove_file(path)
      make_link("../doc", "./{file}.backups/{number}")
    }
  }
}

pub fn put_back(number: Int, contents: Str, file: Str = "doc") {
  write_file("{file}.backups/{number}", contents)
}

// Gives doc a budget without meeting it, as a command that was interrupted can leave it.
pub fn set_unmet_budget(bytes: Int) { set_in_index("budget", bytes) }

// Makes every command that would add a backup of doc fail, after it has made room for one.
pub fn use_up_numbers() { set_in_index("last_number", Int.max_value()) }

fn set_in_index(field: Str, value: Int) {
  index = read_file("doc.backups/index.json") else panic("a save leaves an index")
  (before, some(rest)) = index.cut_text("\"{field}\":") else panic("the index has no {field}")
  (_, some(after)) = rest.cut(',') else panic("the backups come last")
  replace_file("doc.backups/index.json", "{before}\"{field}\":{value},{after}")
}
