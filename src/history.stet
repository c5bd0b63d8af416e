// What's known about one file's backups, and the rules for changing it. This module uses no ports.
import json { Json }

pub type Number = Int where it >= 1

pub data Backup {
  number: Number,
  // When the copy was made, which is when these contents were replaced.
  kept_at: Moment,
  size: Size,
}

pub type History {
  // The highest number that was ever given out, even if its backup is gone or was never written.
  pub readonly last_number: Int = 0,
  pub readonly backups: List<Backup> = [],
}
  claim @last_number >= 0
  claim every backup in @backups { backup.number <= @last_number }
  claim every i in 1..@backups.size { @backups[i - 1].number < @backups[i].number }
  claim every method { @last_number >= old @last_number }

pub History is Json { is_saved = true }

pub data OutOfNumbers {}

pub fn History.new() -> History { History {} }

pub fn History.has(self, number: Int) -> Bool { @backups.any(backup => backup.number == number) }

// Gives the next number to a new backup, and returns it.
pub fn History.add(edit self, size: Size, now: Moment) -> Number {
  claim if succeeds {
    result > old @last_number and result == @last_number and @has(result)
  }

  claim fails == (old @last_number == Int.max_value())

  if @last_number == Int.max_value() { fail OutOfNumbers {} }
  number: Number = @last_number + 1
  @last_number = number
  @backups.push(Backup { number, kept_at: now, size })
  number
}

// Forgets the backups whose copies aren't on the disk. Their numbers stay used.
pub fn History.forget_missing(edit self, on_disk: Set<Int>) {
  @backups.retain(backup => on_disk.has(backup.number))
}
