// The command line, the output and the exit codes.
import cli
import file_changes
import file_details
import io
import settings
import system
import unix { Process }
import zone
import ./commands/freeing
import ./commands/keeping
import ./commands/pruning
import ./commands/reading
import ./commands/saving
import ./document
import ./event { Event }
import ./history { History, Number }
import ./report
import ./session { Session }
import ./store { Store }
import ./watch

// `watch` keeps several files side by side, so a rule that's `inside run, keeping.keep_if` is about
// one of its keeps, or the whole of any other command.

// Every file that's read or replaced is one that the command names, and so are its backups.
claim before document.locate(name) {
  last cli.read<Command> returned command and command.names(name)
}

claim before file_changes.snapshot(file, _) inside run, keeping.keep_if {
  last document.locate returned file
}

claim before io.Folder.open_to_edit(path) inside run, keeping.keep_if { is_trusted_folder(path) }
claim before io.Folder.open_to_read(path) inside run, keeping.keep_if { is_trusted_folder(path) }

// `make_private_folders` fails for a folder that another user may have planted.
spec fn is_trusted_folder(path: Path) -> Bool {
  last document.locate returned file
    and path == store.folder_path(file)
    and io.make_private_folders(path) returned _
}

// Nothing in a folder of backups is changed, and so no file is replaced, unless the folder belongs
// to the user who runs the command. What anyone else left there could lock its owner out.
claim before io.Folder.open_to_edit(path) inside run, keeping.keep_if { is_own_folder(path) }
claim before file_changes.remove_temps(path) inside run, keeping.keep_if { is_own_folder(path) }

spec fn is_own_folder(path: Path) -> Bool {
  last file_details.metadata(path, true) returned found
    and last Process.user returned user
    and found?.user == user
}

// The file is replaced only after the contents that it replaces are durable among its own backups.
// If it was missing, the index has recorded that instead.
claim before file_changes.Snapshot.replace_if_unchanged(seen, file, _, _) inside run,
    keeping.keep_if {
  last file_changes.snapshot(file) returned latest
    and identical(latest, seen)
    and if seen.bytes is some(previous) {
      last Session.back_up returned number and store.is_stored(file, number, previous)
    } else {
      last Store.save_index(_, saved) returned _ and session.is_measured(saved, seen.bytes else [])
    }
}

// Before a backup is added, dropped or pruned, the file as it then stands has been measured against
// the newest copy, and any large deletion or scramble has been recorded.
claim before History.add(history, _, _) inside run, keeping.keep_if { is_up_to_date(history) }
claim before Store.remove_copy(_, history, _) inside run, keeping.keep_if { is_up_to_date(history) }

spec fn is_up_to_date(history: History) -> Bool {
  if file_changes.Snapshot.replace_if_unchanged called {
    last file_changes.Snapshot.replace_if_unchanged(_, _, contents, _) returned _
      and session.is_measured(history, contents)
  } else {
    last file_changes.snapshot returned seen and session.is_measured(history, seen.bytes else [])
  }
}

// However earlier commands ended, a backup is added only to ones that meet the budget, unless the
// disk refused to read or remove a copy, or to record a protection. A restore passes over its
// backup.
claim before History.add(history, _, _) inside run, keeping.keep_if {
  session.meets_budget(history) or session.has_met_disk_trouble()
}

// A backup is removed only when the budget's rule has chosen it, as `drop_one` claims, or by
// `prune`.
claim never uses io.Folder.remove except [Store.remove_copy]
claim never uses Store.remove_copy except [Store.drop_one, pruning.prune]

// However a restore ends, its backup isn't removed unless the file has been durably replaced.
claim before io.Folder.remove(_, name, _) inside run, keeping.keep_if {
  not document.was_asked_for(name) or file_changes.Snapshot.replace_if_unchanged returned _
}

// Only a copy that has failed its check is left out of the comparisons.
claim before History.set_aside(_, number) inside run, keeping.keep_if {
  session.has_failed_check(number)
}

// What's saved, thinned or pruned has every number and protection that was loaded, apart from the
// backups that were released.
claim before Store.save_index(_, history) inside run, keeping.keep_if {
  session.carries_on(history)
}

claim before Store.remove_copy(_, history, _) inside run, keeping.keep_if {
  session.carries_on(history)
}

// Only the user ends a protection, changes the budget or says how far to prune.
claim before History.release(_, number) {
  last cli.read<Command> returned command and command.released().has(number)
}

claim before History.set_budget(_, budget) {
  last cli.read<Command> returned :budget(_, size) and size.bytes == budget
}

claim before pruning.prune(_, first_kept, _) {
  last cli.read<Command> returned :prune(_, number) and number == first_kept
}

// No other command releases a backup.
claim never uses History.release except [freeing.release]

// No copy is read without being checked against the index.
claim never uses io.Folder.read except [Store.read_copy, Store.read_index]

// There is no other way to change a file.
claim never uses io.Folder.open_to_edit except [Store.open_to_edit]
claim never uses io.Folder.save_new except [Store.add_copy]
claim never uses io.Folder.save except [Store.save_index]

claim never uses files except [
  files.read,
  file_changes.Snapshot.replace_if_unchanged,
  file_changes.remove_temps,
  file_details.make_folder,
  io.make_private_folders,
  io.sync,
  io.sync_parent,
  io.Folder.lock,
  io.Folder.open_to_edit,
  io.Folder.remove,
  io.Folder.save,
  io.Folder.save_new,
  io.Folder.sync,
]

// Saves a file, and keeps its old contents as numbered backups in FILE.backups.
type Command =
  | save(file: cli.File, SaveOptions)  // replace FILE with standard input, after backing it up
  | keep(file: cli.File)  // back up FILE as it stands
  | watch(files: Files)  // keep each file whenever it changes, until stopped
  | list(file: cli.File)  // list the backups, and the lines added and lost after each
  | show(file: cli.File, number: Number)  // print a backup
  | restore(file: cli.File, number: Number)  // save a backup's contents as FILE
  | release(file: cli.File, numbers: Numbers)  // stop protecting these backups
  | budget(file: cli.File, size: Budget)  // set the space for backups, such as 500K or 2G
  | prune(file: cli.File, number: Number)  // remove the backups before this one

spec fn Command.names(self, path: Path) -> Bool {
  match self {
    :save(file, _) | :keep(file) | :list(file) | :show(file, _) => path == file.path()
    :restore(file, _) | :release(file, _) | :budget(file, _) | :prune(file, _) =>
      path == file.path()
    :watch(files) => any file in files { path == file.path() }
  }
}

spec fn Command.released(self) -> [Number] {
  if self is :release(_, numbers) { numbers } else { [] }
}

type Files = List<cli.File> where it.size > 0
type Numbers = List<Number> where it.size > 0

data SaveOptions {
  from: cli.File?,  // read the new contents from this file instead
}

data Budget { bytes: Size }

Budget is Shown, FromText {
  misfit = "must be a size, such as 500K or 2G"

  fn text(self) -> Text { "{@bytes}" }

  fn read(text: Str) -> Budget? {
    Budget { bytes: try Size.of(try settings.SizeBase.binary.parse_size(text)) }
  }
}

Command is cli.Cli
SaveOptions is cli.Cli { from as "--from NEW" }

// Nothing waits for input or prints while the backups are locked, so a slow pipe holds nobody up,
// and one command can be piped into another.
fn run(command: Command, edit events: List<Event>) {
  require command is not :watch(_)

  match command {
    :save(file, options) => {
      path = document.locate(file.path())
      contents = io.reader_or_stdin(options.from?.path()).read_all()
      saving.save(path, contents, edit events)
    }
    :keep(file) => keeping.keep(file.path(), edit events)
    :watch(_) => never
    :list(file) => {
      overview = reading.overview(document.locate(file.path()), edit events)
      print(report.listing(overview, zone.local(system.time_zone())))
    }
    :show(file, number) => print(reading.read_backup(document.locate(file.path()), number))
    :restore(file, number) => saving.restore(document.locate(file.path()), number, edit events)
    :release(file, numbers) => freeing.release(document.locate(file.path()), numbers, edit events)
    :budget(file, size) => freeing.set_budget(document.locate(file.path()), size.bytes, edit events)
    :prune(file, number) => pruning.prune(document.locate(file.path()), number, edit events)
  }
}

fn print(output: [u8]) { io.with_stdout(add => add(output)) }

fn main() -> u8 {
  command = cli.read<Command>("keepsave") catch e { return cli.report(e) }
  if command is :watch(files) {
    return if watch.run(files) { 0 } else { 1 }
  }

  outcome = report.outcome_of((edit events) => run(command, edit events))
  outcome.print("", line => Console.print(line))
  if outcome.problem is not none or outcome.events.any(event => event is :left(..)) { return 1 }

  // Other commands work around damage, but a listing that has any is incomplete.
  if command is :list(_) and outcome.events.any(event => event is :damaged(_)) { 1 } else { 0 }
}
