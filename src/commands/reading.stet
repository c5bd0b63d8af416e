// The commands that change nothing, which are `list` and `show`.
import file_changes
import io
import ../change
import ../document { NoSuchBackup, read_numbered }
import ../event { Event }
import ../history { History, Number }
import ../session { Session }
import ../store { DamagedIndex, Store }

// A file's backups, each good one compared with the next, and the file itself unless it's missing.
pub data Overview {
  history: History,
  current: Extent?,
  // The backups that are protected here, but not yet in the index.
  unrecorded: List<Number>,
}

pub data Extent { size: Size, lines: Size }

pub fn overview(file: Path, edit events: List<Event>) -> Overview fails io.Error | DamagedIndex {
  claim never uses files except [files.read, Store.open_to_read]

  store = Store.open_to_read(file)
  current = file_changes.snapshot(file).bytes
  var history = History.new(), unrecorded = List<Number>()
  if store is some(opened) {
    var session = Session.start(opened, current)
    recorded = copy session.history
    found = {
      session.check_copies(recorded.backups)
      session.find_mishaps()
    } catch e {
      session.name_damage(edit events)
      fail e
    }

    session.name_damage(edit events)
    for (number, _) in found {
      if not recorded.protects(number) { unrecorded.push(number) }
    }

    history = take session.history
  }

  if current is none and history.all().is_empty() { fail io.error(file, :missing) }

  Overview {
    history,
    current: current.map(bytes => Extent { size: bytes.size, lines: change.count_lines(bytes) }),
    unrecorded,
  }
}

pub fn read_backup(file: Path, number: Int) -> List<u8> {
  claim never uses files except [files.read, Store.open_to_read]

  store = Store.open_to_read(file) else fail NoSuchBackup { number }
  read_numbered(store, number)
}
