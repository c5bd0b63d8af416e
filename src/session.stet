// What a command works on while it has a folder of backups open, and the steps that the commands
// share.
import cores
import io
import ./change { Change }
import ./document
import ./event { Event }
import ./history { Backup, History, Number }
import ./store { DamagedCopy, Store }

part session/backing_up, session/comparing, session/thinning

pub type Session {
  pub readonly store: read Store,
  // This is ahead of the index on the disk until it's saved.
  pub history: History,
  // What the file holds. A missing file counts as an empty one.
  pub contents: [u8],
  // The damaged copies that have been met, in that order, and that the user hasn't been told of.
  pub readonly unnamed_damage: List<DamagedCopy> = [],
  // Whether the budget has dropped a backup in this command.
  has_dropped: Bool = false,
}

// Loads the history, but doesn't yet compare it with the file. `current` is none if that's missing.
pub fn Session.start(store: Store, current: [u8]?) -> Session {
  claim if succeeds {
    identical(result.store, store) and result.contents == (current else [])
  }

  claim if succeeds {
    last Store.load returned loaded and result.history.follows(loaded, released: [])
  }

  var session = Session { store, history: store.load(), contents: current else [] }
  session.take_back_copies()
  session
}

// Takes back each damaged copy that has been put back.
fn Session.take_back_copies(edit self) {
  claim @history.follows(old @history, released: [])

  for backup in copy @history.damaged {
    // One that can't be read hasn't been put back, and mustn't stop the command either.
    _ = @store.read_copy(backup) catch _ {
      @unnamed_damage.push(@store.damage_to(backup))
      continue
    }

    @history.put_back(backup.number)
  }
}

// Sets aside any of these backups whose copy has changed.
pub fn Session.check_copies(edit self, suspects: [Backup]) {
  claim @history.follows(old @history, released: [])

  for backup in suspects {
    _ = @store.read_copy(backup) catch DamagedCopy(damaged) { @set_aside(damaged) }
  }
}

fn Session.set_aside(edit self, damaged: DamagedCopy) {
  @history.set_aside(damaged.number)
  @unnamed_damage.push(damaged)
}

// Tells the user of the damaged copies that have been met. A step that takes no events leaves that
// to its caller, whether it succeeds or fails, since `prune` has its own words for them.
pub fn Session.name_damage(edit self, edit events: List<Event>) {
  for damaged in @unnamed_damage { events.push_unique(:damaged(damaged)) }
  @unnamed_damage.clear()
}

// Whether it has every number that was loaded, and every protection but those that were released.
pub spec fn carries_on(history: History) -> Bool {
  last Store.load returned loaded
    and history.last_number >= loaded.last_number
    and every number: Int {
      if loaded.protects(number) {
        history.protects(number) or History.release(_, number) called
      }
    }
}

pub spec fn has_failed_check(number: Int) -> Bool {
  any Store.read_copy(_, backup) failed DamagedCopy(_) { backup.number == number }
}
