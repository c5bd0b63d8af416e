// What's known about one file's backups, and the rules for changing it. This module uses no ports.
import json { Json }
import ./change { Change }

pub type Number = Int where it >= 1

// How a backup differs from a later copy. It names that copy, so that it can't be taken for the
// change to another one once the neighbor is gone.
pub type Comparison = unmeasured | with_backup(Number, Change) | with_file(Change)

pub data Backup {
  number: Number,
  // When the copy was made, which is when these contents were replaced.
  kept_at: Moment,
  size: Size,
  comparison: Comparison = :unmeasured,
}

pub type History {
  // The highest number that was ever given out, even if its backup is gone or was never written.
  pub readonly last_number: Int = 0,
  pub readonly backups: List<Backup> = [],
}
  claim @last_number >= 0
  claim every backup in @backups { backup.number <= @last_number }
  claim every i in 1..@backups.size { @backups[i - 1].number < @backups[i].number }
  claim every method { @last_number >= old @last_number }

pub History is Json { is_saved = true }

pub data OutOfNumbers {}

pub fn History.new() -> History { History {} }

pub fn History.has(self, number: Int) -> Bool { @backups.any(backup => backup.number == number) }

// Returns the change from the backup at this position to the next one, or from the newest to the
// file itself. Returns none if that hasn't been measured.
pub fn History.change_after(self, at: Size) -> Change? {
  require at < @backups.size

  match @backups[at].comparison {
    :with_backup(number, change) if @backups.get(at + 1)?.number == number => change
    :with_file(change) if at == @backups.size - 1 => change
    else => none
  }
}

pub fn History.compare_with_next(edit self, at: Size, change: Change) {
  require at < @backups.size - 1
  claim @change_after(at) == change

  @backups[at].comparison = :with_backup(@backups[at + 1].number, change)
}

// Records how the file now differs from the newest backup.
pub fn History.compare_with_file(edit self, change: Change) {
  require @backups.size > 0

  edit newest = @backups[@backups.size - 1]
  newest.comparison = :with_file(change)
}

// Gives the next number to a backup of the file as it was last compared, and returns it.
pub fn History.add(edit self, size: Size, now: Moment) -> Number {
  claim if succeeds {
    result > old @last_number and result == @last_number and @has(result)
  }

  claim fails == (old @last_number == Int.max_value())

  if @last_number == Int.max_value() { fail OutOfNumbers {} }
  number: Number = @last_number + 1
  @last_number = number
  if edit @backups.last() is some(newest) and newest.comparison is :with_file(change) {
    newest.comparison = :with_backup(number, change)
  }

  @backups.push(Backup { number, kept_at: now, size })
  number
}

// Forgets the backups whose copies aren't on the disk. Their numbers stay used.
pub fn History.forget_missing(edit self, on_disk: Set<Int>) {
  @backups.retain(backup => on_disk.has(backup.number))
}
