// The words that the user reads.
import io
import printf
import system
import unicode
import zone { Zone }
import ./change { Change }
import ./commands/reading { Overview }
import ./document { NoSuchBackup, Reserved }
import ./event { Event, Obstacle }
import ./history { Backup, OutOfNumbers }
import ./store { DamagedCopy, DamagedIndex, NotOwner }

// A command that failed still says how far it got.
pub data Outcome { events: List<Event>, problem: Problem? }

// `kind` leaves out the file that a disk error met, since each try at a copy has a new number.
pub data Problem { message: Text, kind: Text }

pub fn outcome_of(
  command: fn(
    edit List<Event>,
  ) fails io.Error | zone.UnknownZone | NoSuchBackup | Reserved | NotOwner | OutOfNumbers | DamagedIndex | DamagedCopy,
) -> Outcome {
  var events = List<Event>(), problem: Problem? = none
  command(edit events) catch failure {
    message = match failure {
      io.Error(e) => "{e}"
      zone.UnknownZone(e) => "{e}"
      NoSuchBackup(e) => "there is no backup {e.number}"
      Reserved(e) => "{e.path} is part of another file's backups"
      NotOwner(e) => "{e.path} belongs to another user"
      OutOfNumbers(_) => "the backup numbers have run out"
      DamagedIndex(e) => "{e.path} is damaged ({e.problem}); remove it to have it rebuilt"
      DamagedCopy(e) => damage_text(e)
    }

    kind = if failure is io.Error(e) { "{e.reason}" } else { message }
    problem = Problem { message, kind }
  }

  Outcome { events, problem }
}

// Passes each line of output to `print_line`, and logs each complaint. Both have the prefix.
pub fn Outcome.print(self, prefix: Str, print_line: fn(Str)) {
  for event in @events {
    line = prefix + describe(event)
    if event is :damaged(_) | :left(..) { complain(line) } else { print_line(line) }
  }

  if @problem is some(problem) { complain(prefix + problem.message) }
}

fn complain(message: Str) { Log.line("keepsave: {system.unquoted_line(message)}") }

fn describe(event: Event) -> Text {
  match event {
    :saved(some(number)) => "saved, and kept the old contents as backup {number}"
    :saved(none) => "saved a new file, so there was nothing to back up"
    :unchanged => "the file already has these contents"
    :kept(number) => "kept the file as backup {number}"
    :already_kept(number) => "backup {number} already has these contents"
    :nothing_to_keep => "the file is missing, so there is nothing to keep"
    :protected(number, change) => "{mishap_text(change)}, so backup {number} is protected"
    :released(number) => "released backup {number}"
    :not_protected(number) => "backup {number} wasn't protected"
    :dropped(number) => "dropped backup {number} to meet the budget"
    :removed(number) => "removed backup {number}"
    :left(number, obstacle) => "left backup {number}: {obstacle_text(obstacle)}"
    :nothing_before(number) => "there are no backups before {number}"
    :over_budget(used, budget) =>
      "{usage_text(used, budget)}, since the newest backup and protected ones always stay"
    :damaged(damaged) => damage_text(damaged)
  }
}

fn obstacle_text(obstacle: Obstacle) -> Text {
  match obstacle {
    :protected => "it's protected until you release it"
    :unrecorded_mishap => "a large deletion or a scramble followed it"
    :undoes_latest_save => "it undoes the latest save, so it stays until the file changes again"
    :damaged(damaged) => damage_text(damaged)
    :unreadable(e) => "it and its neighbors have to be read first: {e}"
    :not_removed(e) => "{e}"
  }
}

fn damage_text(damaged: DamagedCopy) -> Text {
  "{damaged.path} has changed since it was kept; put it back or move it away"
}

// One that's both a large deletion and a scramble is only called a large deletion.
fn mishap_text(change: Change) -> Text {
  lines = change.lines_before.with_noun("line", "lines")
  if change.is_large_deletion() {
    "large deletion: {change.lost.with_commas()} of {lines} vanished"
  } else {
    "scrambled: {change.reordered.with_commas()} of {lines} changed order"
  }
}

fn usage_text(used: Int, budget: Size) -> Text {
  relation = if used > budget { "over" } else { "within" }
  "backups use {size_text(used)}, {relation} the budget of {size_text(budget)}"
}

fn remark(backup: Backup, is_unrecorded: Bool) -> Text {
  match (backup.mishap, backup.is_protected) {
    (some(mishap), true) if is_unrecorded => "{mishap_text(mishap)} (not protected yet)"
    (some(mishap), true) => "{mishap_text(mishap)} (protected)"
    (some(mishap), false) => "{mishap_text(mishap)} (released)"
    (none, true) => "missing from the index (protected)"
    (none, false) => ""
  }
}

fn size_text(bytes: Int) -> Text { printf.format_size(bytes, :binary) }

// A table of the backups, oldest first, and then the file. A good row's changes lead to the next
// good row.
pub fn listing(overview: Overview, time_zone: Zone) -> Text {
  history = overview.history
  changes = Map.of_pairs(List.filled_by(history.backups.size, at => {
    change = history.change_after(at) else panic("an overview has every good backup measured")
    (history.backups[at].number, change)
  }))

  var rows: List<List<Text>> = [["backup", "kept at", "size", "lines", "added", "lost"]]
  for backup in history.all() {
    kept_at = time_zone.format("%Y-%m-%d %H:%M:%S", backup.kept_at)
    status = remark(backup, is_unrecorded: overview.unrecorded.has(backup.number))
    details: List<Text> = match changes.get(backup.number) {
      some(change) => ["{change.lines_before}", "+{change.added}", "-{change.lost}", status]
      none => ["?", "?", "?", if status.is_empty() { "damaged" } else { "damaged; {status}" }]
    }

    rows.push(["{backup.number}", kept_at, size_text(backup.size)] + details)
  }

  rows.push(match overview.current {
    some(file) => ["file", "", size_text(file.size), "{file.lines}"]
    none => ["file", "(missing)"]
  })

  columns = unicode.format_table(rows, [:right, :left, :right, :right, :right, :right])
  "{columns}{usage_text(history.used_bytes(), history.budget)}\n"
}
