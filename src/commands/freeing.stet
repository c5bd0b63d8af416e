// The commands that change what the budget may drop, which are `release` and `budget`.
import file_changes
import io
import ../document { NoSuchBackup }
import ../event { Event }
import ../history { Number }
import ../session { Session, carries_on, is_measured }
import ../store { DamagedIndex, NotOwner, Store }

// Releases all of these backups, or none if one doesn't exist.
pub fn release(file: Path, numbers: [Number], edit events: List<Event>)
    fails io.Error | DamagedIndex | NotOwner | NoSuchBackup {
  // These two restate rules from main.stet, whose proofs need them here.
  claim before Store.remove_copy(_, now, _) { carries_on(now) }
  claim before Store.remove_copy(_, now, _) {
    last file_changes.snapshot returned seen and is_measured(now, seen.bytes else [])
  }

  store = Store.open_to_edit(file)
  current = file_changes.snapshot(file).bytes
  var session = Session.start(store, current)

  // A release also covers a mishap that shows only once the next copy is known to be damaged.
  next_copies = numbers.filter_map(number => session.history.after(number))
  session.check_copies(next_copies) catch e {
    session.name_damage(edit events)
    fail e
  }

  session.notice_mishaps(edit events)
  if numbers.first_where(number => not session.history.has(number)) is some(number) {
    fail NoSuchBackup { number }
  }

  var outcomes = List<Event>()
  for number in numbers {
    invariant carries_on(session.history)
    invariant is_measured(session.history, current else [])

    outcomes.push(
      if session.history.release(number) { :released(number) } else { :not_protected(number) }
    )
  }

  store.save_index(session.history)
  events.append(outcomes)
  session.thin_and_record(spared: none, edit events)
}

pub fn set_budget(file: Path, budget: Size, edit events: List<Event>)
    fails io.Error | DamagedIndex | NotOwner {
  store = Store.open_or_create(file)
  current = file_changes.snapshot(file).bytes
  var session = Session.start(store, current)
  session.notice_mishaps(edit events)
  session.history.set_budget(budget)
  session.thin_and_record(spared: none, edit events)
}
