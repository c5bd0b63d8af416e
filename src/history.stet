// What's known about one file's backups, and the rules for changing it. This module uses no ports.
import crc
import json { Json }
import ./change { Change }

part history/gaps

const default_budget = 10 * 1024 * 1024

pub type Number = Int where it >= 1

// How a backup differs from a later copy. It names that copy, so that it can't be taken for the
// change to another one once the neighbor is gone.
pub type Comparison =
  | unmeasured
  // A gap follows it, so it's due to be judged against the next good copy (history/gaps.stet).
  | unjudged
  | with_backup(Number, Change)
  | with_file(Change)

pub data Backup {
  number: Number,
  // When the copy was made.
  kept_at: Moment,
  size: Size,
  // This is none if the copy was adopted, or was kept before checksums were.
  checksum: u32? = none,
  comparison: Comparison = :unmeasured,
  // The large deletion or the scramble that followed this copy. It's remembered after a release,
  // and whichever neighbors are dropped.
  mishap: Change? = none,
  is_protected: Bool = false,
  // Whether the file has matched this copy again since that mishap, so that any later one is new.
  is_mishap_undone: Bool = false,
  // Whether the copy before it went missing while this one was damaged (history/gaps.stet).
  is_after_gap: Bool = false,
}

pub Backup is Json { mishap as "deletion" }

// Whether these are the contents that were kept, as far as the index can tell.
pub fn Backup.matches(self, contents: [u8]) -> Bool {
  contents.size == @size and (@checksum is none or @checksum == checksum_of(contents))
}

fn checksum_of(contents: [u8]) -> u32 { crc.crc32c(0, contents) }

// Whether a mishap that hasn't been undone is already known to have followed it, and lost at least
// as many lines and bytes if this is a large deletion, and reordered as many if it's a scramble.
pub spec fn Backup.has_recorded(self, change: Change) -> Bool {
  @mishap is some(known)
    and not @is_mishap_undone
    and (not change.is_scramble() or known.reordered >= change.reordered)
    and if change.is_large_deletion() {
      known.lost >= change.lost
        and known.bytes_before - known.bytes_after >= change.bytes_before - change.bytes_after
        and known.bytes_gone >= change.bytes_gone
    }
}

// Whether this is its change to the file, and is recorded if it's a large deletion or a scramble.
pub spec fn Backup.accounts_for(self, change: Change) -> Bool {
  @comparison == :with_file(change)
    and if change.is_large_deletion() or change.is_scramble() { @has_recorded(change) }
}

fn Backup.standing_mishap(self) -> Change? {
  if @is_mishap_undone { none } else { @mishap }
}

// Protects it if this is a new mishap. One that was released counts again only if it has grown, or
// was undone in between.
fn Backup.judge(edit self, change: Change) {
  claim self == (old self).judged(change)

  if not change.is_mishap() { return }
  if @standing_mishap() is some(known) and not change.goes_beyond(known) { return }
  @mishap = change
  @is_mishap_undone = false
  @is_protected = true
}

spec fn Backup.judged(self, change: Change) -> Backup {
  is_new = (change.is_large_deletion() or change.is_scramble()) and not @has_recorded(change)
  if is_new {
    Backup { ..self, mishap: change, is_protected: true, is_mishap_undone: false }
  } else {
    self
  }
}

pub type History {
  // How many bytes the backups may hold together.
  pub readonly budget: Size = default_budget,
  // The highest number that was ever given out, even if its backup is gone or was never written.
  pub readonly last_number: Int = 0,
  // The backups that are good, as far as is known. Only these are compared, ranked and dropped.
  pub readonly backups: List<Backup> = [],
  // Those whose copies were found to have changed, until they're put back.
  pub readonly damaged: List<Backup> = [],
  // The backup that undoes the latest save, or 0 if that isn't known. It's the newest, unless a
  // keep, or a save that didn't finish, has left a copy of the file as it stands after it.
  pub readonly undo_number: Int = 0,
}
  claim @last_number >= 0
  claim every backup in @backups { backup.number <= @last_number }
  claim every i in 1..@backups.size { @backups[i - 1].number < @backups[i].number }
  // allow(slow-guard): few copies are ever damaged, and mostly none.
  claim every backup in @damaged {
    backup.number <= @last_number and every good in @backups { good.number != backup.number }
  }
  claim every i in 1..@damaged.size { @damaged[i - 1].number < @damaged[i].number }
  claim every method { @last_number >= old @last_number }
  claim every method except [set_budget] { @budget == old @budget }
  claim every method except [forget_missing, forget_removed, drop] {
    @backups.size + @damaged.size >= old @backups.size + old @damaged.size
  }
  claim every method except [release, forget_missing, forget_removed] {
    every number: Int {
      if (old self).protects(number) { @protects(number) }
    }
  }
  // Recording a mishap protects its backup, so only a release leaves one recorded and unprotected.
  claim every method except [release] {
    every backup in @backups { (old self).explains(backup) }
      and every backup in @damaged { (old self).explains(backup) }
  }

// Whether a backup is protected, or has no mishap but the one that it has here.
spec fn History.explains(self, backup: Backup) -> Bool {
  backup.is_protected
    or backup.mishap is none
    or @backups.any(earlier => earlier.number == backup.number and earlier.mishap == backup.mishap)
    or @damaged.any(earlier => earlier.number == backup.number and earlier.mishap == backup.mishap)
}

pub History is Json { is_saved = true }

pub data OutOfNumbers {}

pub fn History.new() -> History { History {} }

// The good backups and the damaged ones, oldest first.
pub fn History.all(self) -> List<Backup> {
  (@backups + @damaged).sorted_by(backup => backup.number)
}

pub fn History.has(self, number: Int) -> Bool {
  @backups.any(backup => backup.number == number) or @is_damaged(number)
}

pub fn History.is_damaged(self, number: Int) -> Bool {
  @damaged.any(backup => backup.number == number)
}

pub fn History.find(self, number: Int) -> Backup? {
  @backups.first_where(backup => backup.number == number)
    else @damaged.first_where(backup => backup.number == number)
}

// Whether a copy that's later than this number has been set aside.
pub fn History.has_damage_after(self, number: Int) -> Bool {
  @damaged.any(backup => backup.number > number)
}

// The first good backup with a higher number.
pub fn History.after(self, number: Int) -> Backup? {
  @backups.get(@backups.partition_point(backup => backup.number <= number))
}

// The backup at this position, and those on either side of it.
pub fn History.around(self, at: Size) -> [Backup] {
  require at < @backups.size
  claim result.has(@backups[at])
  claim if at > 0 { result.has(@backups[at - 1]) }
  claim if at < @backups.size - 1 { result.has(@backups[at + 1]) }

  @backups[max(at - 1, 0)..min(at + 2, @backups.size)]
}

pub fn History.protects(self, number: Int) -> Bool {
  @backups.any(backup => backup.number == number and backup.is_protected)
    or @damaged.any(backup => backup.number == number and backup.is_protected)
}

// The good backups that are protected.
pub fn History.protected_numbers(self) -> Set<Number> {
  Set.of(@backups.filter(backup => backup.is_protected).map(backup => backup.number))
}

// Each mishap that's recorded and hasn't been undone, with the backup from before it.
pub fn History.mishaps(self) -> List<(Number, Change)> {
  @all().filter_map(backup => (backup.number, try backup.standing_mishap()))
}

// Whether it has every number that an earlier history had used, and every protection but those
// that were released.
pub spec fn History.follows(self, earlier: History, released: [Number]) -> Bool {
  @last_number >= earlier.last_number and every number: Int {
    if earlier.protects(number) { @protects(number) or released.has(number) }
  }
}

pub fn History.used_bytes(self) -> Int {
  @backups.sum(backup => backup.size) + @damaged.sum(backup => backup.size)
}

pub fn History.is_over_budget(self) -> Bool { @used_bytes() > @budget }

pub fn History.set_budget(edit self, budget: Size) {
  claim @budget == budget

  @budget = budget
}

// Returns the change from the backup at this position to the next one, or from the newest to the
// file itself. Returns none if that hasn't been measured.
pub fn History.change_after(self, at: Size) -> Change? {
  require at < @backups.size

  match @backups[at].comparison {
    :with_backup(number, change) if @backups.get(at + 1)?.number == number => change
    :with_file(change) if at == @backups.size - 1 => change
    else => none
  }
}

pub spec fn History.has_measured_neighbors(self) -> Bool {
  opaque

  every at in 0..@backups.size - 1 {
    @backups[at].comparison is :with_backup(next, _) and next == @backups[at + 1].number
  }
}

pub spec fn History.is_fully_measured(self) -> Bool {
  @has_measured_neighbors()
    and if @backups.last() is some(newest) { newest.comparison is :with_file(_) }
}

// Records how a backup differs from the next. That's judged only if a damaged or missing copy came
// between them, since otherwise each save in between was judged by itself.
pub fn History.compare_with_next(edit self, at: Size, change: Change) {
  require at < @backups.size - 1
  spec before = old @backups[at]
  claim @change_after(at) == change
  claim @backups.last() == (old @backups).last()
  claim Backup { ..@backups[at], comparison: before.comparison }
    == if before.comparison is :unjudged { before.judged(change) } else { before }

  if @backups[at].comparison is :unjudged { @backups[at].judge(change) }
  @backups[at].comparison = :with_backup(@backups[at + 1].number, change)
}

// Records how the file now differs from the newest good backup, and judges that.
pub fn History.compare_with_file(edit self, change: Change) {
  require @backups.size > 0
  spec before = old @backups[@backups.size - 1]
  claim @backups.last() == Backup { ..before.judged(change), comparison: :with_file(change) }

  edit newest = @backups[@backups.size - 1]
  newest.judge(change)
  newest.comparison = :with_file(change)
}

// Chooses the newest good backup as the one that undoes the latest save. Call it when the file
// differs from that backup.
pub fn History.choose_newest_as_undo(edit self) {
  require @backups.size > 0

  @undo_number = @backups[@backups.size - 1].number
}

// Chooses a later backup that's damaged instead, if its checksum shows that the file differs from
// it, since it may be put back.
pub fn History.choose_damaged_as_undo(edit self, file: [u8]) {
  newest = @damaged.last_where(backup => not backup.matches(file)) else return
  @undo_number = max(@undo_number, newest.number)
}

// Records that the file and the newest good copy both have these contents.
pub fn History.match_newest(edit self, contents: [u8]) {
  require @backups.size > 0

  // No earlier release covers whatever happens to it next.
  claim @backups.last() is some(newest) and every change: Change { not newest.has_recorded(change) }

  edit newest = @backups[@backups.size - 1]
  newest.is_mishap_undone = newest.mishap is not none

  // An adopted copy has no checksum yet, and may now stand in for a new one.
  newest.checksum = checksum_of(contents)
}

// Ends a backup's protection. Returns false if it had none.
pub fn History.release(edit self, number: Int) -> Bool {
  claim result == (old self).protects(number) and not @protects(number)
  claim every other: Int {
    if (old self).protects(other) and other != number { @protects(other) }
  }

  was_protected = @protects(number)
  for edit backup in @backups {
    if backup.number == number { backup.is_protected = false }
  }

  for edit backup in @damaged {
    if backup.number == number { backup.is_protected = false }
  }

  was_protected
}

// Gives the next number to a backup of the file as it was last compared, and returns it.
pub fn History.add(edit self, contents: [u8], now: Moment) -> Number {
  claim if succeeds {
    result > old @last_number and result == @last_number and @has(result)
  }

  claim if succeeds { @backups.last()?.size == contents.size }
  claim fails == (old @last_number == Int.max_value())

  if @last_number == Int.max_value() { fail OutOfNumbers {} }
  number: Number = @last_number + 1
  @last_number = number
  if edit @backups.last() is some(newest) and newest.comparison is :with_file(change) {
    newest.comparison = :with_backup(number, change)
  }

  @backups.push(Backup {
    number,
    kept_at: now,
    size: contents.size,
    checksum: checksum_of(contents),
  })

  number
}

// How many lines were added or lost between the backup at this position and the next.
fn History.distance_after(self, at: Size) -> Int {
  change = @change_after(at) else panic("neighbors are measured before they're ranked")
  change.added + change.lost
}

// The distances to a backup's nearer neighbor and to its other one. The second decides which of two
// near duplicates goes. The oldest backup has nothing before it, so it wins that tie.
fn History.distinctiveness(self, at: Size) -> (Int, Int) {
  before = if at == 0 { Int.max_value() } else { @distance_after(at - 1) }
  after = @distance_after(at)
  (min(before, after), max(before, after))
}

// Whether every command has to leave the backup at this position alone.
pub spec fn History.must_stay(self, at: Int) -> Bool {
  require 0 <= at < @backups.size

  at == @backups.size - 1
    or @backups[at].is_protected
    or @backups[at].number <= @undo_number < @backups[at + 1].number
}

// Whether the backup at this position undoes the latest save. If the one that did is damaged or
// gone, the good one before it takes its place.
pub fn History.undoes_latest_save(self, at: Size) -> Bool {
  require at < @backups.size - 1

  @backups[at].number <= @undo_number and @backups[at + 1].number > @undo_number
}

// Whether the budget may drop the backup at this position. `spared` is one that's being restored.
pub spec fn History.may_drop(self, at: Int, spared: Number?) -> Bool {
  require 0 <= at < @backups.size

  not @must_stay(at) and @backups[at].number != spared
}

// Whether the backups fit the budget, or nothing more may go.
pub spec fn History.is_thinned(self, spared: Number?) -> Bool {
  @backups.sum(backup => backup.size) + @damaged.sum(backup => backup.size) <= @budget
    or every at in 0..@backups.size { not @may_drop(at, spared) }
}

// Returns the position of the least distinctive backup that may go. Of equals, it's the oldest.
fn History.least_distinctive(self, spared: Number?) -> Size? {
  proved require @has_measured_neighbors()
  claim (result is none) == every at in 0..@backups.size { not @may_drop(at, spared) }
  claim if result is some(chosen) {
    chosen < @backups.size and @may_drop(chosen, spared) and every at in 0..@backups.size {
      not @may_drop(at, spared) or @distinctiveness(chosen) <= @distinctiveness(at)
    }
  }

  var least: Size? = none
  for at in 0..@backups.size - 1 {
    invariant if least is some(best) { best < at and @may_drop(best, spared) }
    invariant every seen in 0..at {
      if @may_drop(seen, spared) {
        least is some(best) and @distinctiveness(best) <= @distinctiveness(seen)
      }
    }

    if @backups[at].is_protected or @undoes_latest_save(at) { continue }
    if @backups[at].number == spared { continue }
    if least is some(best) and @distinctiveness(best) <= @distinctiveness(at) { continue }
    least = at
  }

  least
}

// Returns the position of the backup that the budget calls for. Every pair of neighbors has to have
// been measured, so measure the pair that a drop brings together before calling it again.
pub fn History.next_to_drop(self, spared: Number?) -> Size? {
  proved require @has_measured_neighbors()

  // It chooses nothing within the budget, and gives up only when nothing more may go.
  claim (result is none) == @is_thinned(spared)
  claim if result is some(at) {
    @least_distinctive(spared) == at and at < @backups.size and @may_drop(at, spared)
  }

  if @is_over_budget() { @least_distinctive(spared) } else { none }
}

// Drops the backup that `next_to_drop` chose, and returns its number.
pub fn History.drop(edit self, at: Size, spared: Number?) -> Number {
  proved require @has_measured_neighbors() and @next_to_drop(spared) == at
  spec before = old @backups

  // Every other backup stays as it was.
  claim result == before[at].number and @backups == before[..at] + before[at + 1..]
  claim @damaged == old @damaged

  // The latest save can still be undone, and the copy that goes is neither
  // protected nor damaged.
  claim @backups.last() == before.last()
  claim result != @undo_number and not (old self).protects(result) and not @is_damaged(result)

  proof rises_throughout(@backups)
  @backups.remove(at).number
}

// Takes in a copy that's on the disk but not in the index, as after the index was removed. Nothing
// says whether a mishap followed it, so it's protected.
pub fn History.adopt(edit self, number: Number, size: Size, kept_at: Moment) {
  claim if not (old self).has(number) { @protects(number) }
  claim @last_number >= number

  at = @backups.partition_point(backup => backup.number < number)
  if @backups.get(at)?.number == number or @is_damaged(number) { return }
  @last_number = max(@last_number, number)
  @backups.insert(at, Backup { number, kept_at, size, is_protected: true })
}

// History's claim only compares neighbors, since it's tested each time that an index is read.
pub proof fn rises_throughout(backups: [Backup]) {
  require every i in 1..backups.size { backups[i - 1].number < backups[i].number }
  claim backups.strictly_sorted((a, b) => a.number < b.number)

  if backups.size > 1 { rises_throughout(backups[..backups.size - 1]) }
}
