// When a watched file is due to be kept. This module uses no ports.
//
// A keep is pending from when the file changes or its newest copy goes, until one passes with the
// file at rest. It's due once the file is at rest or the deadline has come, unless one has just
// failed.
import ./stamp { Stamp }

// A file is at rest once it has been still for this long.
pub const rest_time = 1s

// One that goes on changing is kept this often.
const longest_wait = 30s

const retry_interval = 2s

pub type Schedule {
  // The file's stamp when it was last looked at. This is none if it was missing.
  pub readonly stamp: Stamp?,
  still_since: MonotonicTime,
  // When it has to be kept even if it hasn't come to rest. This is none if no keep is pending.
  deadline: MonotonicTime? = none,
  retry_at: MonotonicTime = MonotonicTime.distant_past(),
}

pub fn Schedule.new(stamp: Stamp?, now: MonotonicTime) -> Schedule {
  Schedule { stamp, still_since: now }
}

pub fn Schedule.has_rested(self, now: MonotonicTime) -> Bool { now - @still_since >= rest_time }

pub fn Schedule.is_due(self, is_at_rest: Bool, now: MonotonicTime) -> Bool {
  @deadline is some(deadline) and now >= @retry_at and (is_at_rest or now >= deadline)
}

pub fn Schedule.note_change(edit self, stamp: Stamp?, now: MonotonicTime) {
  @stamp = stamp
  @still_since = now
  if @deadline is none { @deadline = now + longest_wait }
}

// A missing file has come and gone again, which its stamp doesn't show.
pub fn Schedule.note_brief_return(edit self, now: MonotonicTime) { @still_since = now }

// Whatever is removing the backups gets the rest time to finish, and perhaps to remove the file
// too.
pub fn Schedule.note_copy_gone(edit self, now: MonotonicTime) {
  @still_since = now
  @deadline = now + rest_time
}

// A file that wasn't at rest is still owed a keep.
pub fn Schedule.note_kept(edit self, was_at_rest: Bool, began: MonotonicTime) {
  @deadline = if was_at_rest { none } else { began + longest_wait }
}

pub fn Schedule.note_failure(edit self, now: MonotonicTime) { @retry_at = now + retry_interval }
