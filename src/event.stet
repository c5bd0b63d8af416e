// What the commands have to tell the user. report.stet puts it into words. No step of a command
// reads an event back: what it has to remember is in its Session.
import io
import ./change { Change }
import ./history { Number }
import ./store { DamagedCopy }

pub type Event =
  | saved(backup: Number?)
  | unchanged
  | kept(Number)
  | already_kept(Number)
  | nothing_to_keep
  | protected(Number, Change)
  | released(Number)
  | not_protected(Number)
  | dropped(Number)
  | removed(Number)
  | left(Number, Obstacle)
  | nothing_before(Number)
  | over_budget(used: Int, budget: Size)
  | damaged(DamagedCopy)

// Why `prune` left an older backup.
pub type Obstacle =
  | protected
  // It's due a protection, which a full disk has kept out of the index.
  | unrecorded_mishap
  | undoes_latest_save
  | damaged(DamagedCopy)
  // Its copy or a neighbor's can't be read.
  | unreadable(io.Error)
  | not_removed(io.Error)
