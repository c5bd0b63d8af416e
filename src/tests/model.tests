// A plain model of the rules, written from README.md and NOTES.md, and the test that compares the
// program with it. It shares no code with the program, so that one slip can't change both.
import server/scenarios { CommandResult, read_file, remove_file, run_command, write_file }
import ../main { with_doc }
import ./helpers/commands {
  fail_to_save, kill_when, output_of, partly_pruned, refusal, removals, rows_of, save, warning,
  why_damaged, why_protected, why_undo,
}
import ./helpers/disk { damage_copy, put_back }
import ./helpers/texts { LineCount, Reordering }

// A draft is a run of numbered lines of several lengths, and then perhaps one long line, so that
// bytes can matter where lines don't.
type FirstLine = Int where 0 <= it <= 6

table Paragraph | size: Size | letter: Str {
  absent        | 0          | "p"
  short         | 150        | "p"
  long          | 2000       | "p"
  longer        | 2150       | "p"
  longest       | 4200       | "p"
  other_short   | 250        | "q"
  other_long    | 2150       | "q"
}

data Draft { first: FirstLine, count: LineCount, paragraph: Paragraph }
pub data Loss { lines: Int, bytes: Int, text: Int, order: Int }

pub data ModelBackup {
  number: Int,
  text: Text,
  is_protected: Bool = false,
  mishap: Loss? = none,
  // Whether its copy has changed, and whether a command has met it since.
  is_damaged: Bool = false,
  is_set_aside: Bool = false,
  // The backup that it was last compared with, or none for the file.
  compared_with: Int? = none,
  must_be_judged: Bool = false,
  // Whether the copy before it was removed by hand while this one was set aside.
  is_after_gap: Bool = false,
}

pub data Model {
  file: Text?,
  budget: Int,
  backups: List<ModelBackup> = [],
  last_number: Int = 0,
  undo_number: Int = 0,
}

// A u8 chooses among the backups that exist, or is the budget in units of 40 bytes.
type Step =
  | save(Draft)
  | save_reordered(Reordering)
  | keep
  | edit_and_keep(Draft)
  | restore(u8)
  | release(u8)
  | budget(u8)
  | prune(u8)
  | killed_save
  | edit_by_hand(Draft)
  | reorder_by_hand(Reordering)
  | revert_by_hand
  | remove_by_hand
  | remove_copy_by_hand(u8)
  | damage_or_put_back(u8)

fn Draft.text(self) -> Text {
  var text = ""
  for number in @first..@first + @count { text.add("{number}{".".repeat(number % 7)}\n") }
  text + @paragraph.letter.repeat(@paragraph.size)
}

// Of the lines that each text has exactly once, how many are followed by a different one.
pub fn lines_out_of_order(text: Str, other: Str) -> Int {
  (ours, theirs) = (text.lines(), other.lines())
  followed = ours.filter(line => {
    ours.count(row => row == line) == 1 and theirs.count(row => row == line) == 1
  })

  their_order = theirs.filter(line => followed.has(line))
  followed.count(line => line_after(line, followed) != line_after(line, their_order))
}

fn line_after(line: Str, rows: [Str]) -> Text? { try rows.get((try rows.find(line)) + 1) }

// No line appears twice in a draft.
pub fn lines_not_in(text: Str, other: Str) -> Int {
  kept = other.lines()
  text.lines().count(line => not kept.has(line))
}

// Only a paragraph is long enough to cut into pieces, and all of its pieces are alike.
fn text_not_in(text: Str, other: Str) -> Int {
  lost = text.lines().filter(line => not other.lines().has(line))
  if lost.size >= 20 { return lost.sum(line => line.size) }
  lost.sum(line => if other.contains(line.first_bytes(16)) { 0 } else { line.size / 16 * 16 })
}

fn ModelBackup.on_disk(self) -> Text {
  if @is_damaged { "{@text}x\n" } else { @text }
}

fn ModelBackup.judge(edit self, later: Str) {
  loss = Loss {
    lines: lines_not_in(@text, later),
    bytes: @text.size - later.size,
    text: text_not_in(@text, later),
    order: lines_out_of_order(@text, later),
  }

  is_large = loss.lines >= 20
    or (loss.lines >= 5 and loss.lines * 4 >= @text.lines().size)
    or (loss.lines > 0 and (loss.bytes >= 2000 or later.size * 2 <= @text.size))
    or loss.text >= 2000
    or (loss.text >= 200 and loss.text * 2 >= @text.size)

  known = @mishap else Loss { lines: 0, bytes: 0, text: 0, order: 0 }
  loses_more = loss.lines > known.lines or loss.bytes > known.bytes or loss.text > known.text
  if (is_large and loses_more) or (loss.order >= 20 and loss.order > known.order) {
    @mishap = loss
    @is_protected = true
  }
}

// The positions of the backups that aren't known to be damaged.
fn Model.good(self) -> List<Int> {
  List.filled_by(@backups.size, at => at).filter(at => not @backups[at].is_set_aside)
}

// Reads these copies until one is damaged, and returns whether one was.
fn Model.meets_damage(edit self, positions: [Int]) -> Bool {
  at = positions.first_where(position => @backups[position].is_damaged) else return false
  if @good().last() == at { @backups[at].must_be_judged = true }
  @backups[at].is_set_aside = true
  if @good().last_where(good => good < at) is some(earlier) {
    @backups[earlier].must_be_judged = true
  }

  true
}

// A copy that goes counts as damage, unless it already has. A damaged copy beside it is judged
// across the gap if it's put back.
fn Model.lose_copy(edit self, at: Int) {
  @backups[at].is_damaged = true
  if not @backups[at].is_set_aside { _ = @meets_damage([at]) }
  _ = @backups.remove(at)
  if @backups.get(at - 1)?.is_set_aside == true { @backups[at - 1].must_be_judged = true }
  if @backups.get(at)?.is_set_aside == true { @backups[at].is_after_gap = true }
}

// Takes back the copies that have been put back, as each command does first.
fn Model.recheck(edit self) {
  for at in 0..@backups.size {
    if not @backups[at].is_set_aside or @backups[at].is_damaged { continue }
    @backups[at].is_set_aside = false
    if @backups.get(at + 1)?.is_set_aside == true { @backups[at].must_be_judged = true }
    is_after_gap = replace(edit @backups[at].is_after_gap, false)
    if @good().last_where(good => good < at) is some(earlier)
        and (earlier < at - 1 or is_after_gap) {
      @backups[earlier].must_be_judged = true
    }
  }
}

// Compares each good backup with the next, and the last with the file, as each command does.
pub fn Model.notice(edit self) {
  (file, good) = (Text(@file else ""), @good())
  for rank, at in good {
    next = good.get(rank + 1) else break
    if @backups[at].compared_with == @backups[next].number and not @backups[at].must_be_judged {
      continue
    }

    if @meets_damage([at, next]) { return @notice() }
    if @backups[at].must_be_judged { @backups[at].judge(copy @backups[next].text) }
    @backups[at].compared_with = @backups[next].number
    @backups[at].must_be_judged = false
  }

  if good.last() is some(at) {
    if @meets_damage([at]) { return @notice() }
    edit newest = @backups[at]
    if newest.text != file { @undo_number = newest.number }
    newest.judge(file)
    newest.compared_with = none
    newest.must_be_judged = false
  }

  for backup in @backups {
    if backup.is_set_aside and backup.text != file {
      @undo_number = max(@undo_number, backup.number)
    }
  }
}

fn Model.is_kept(self) -> Bool {
  @backups.last() is some(newest) and not newest.is_damaged and newest.text == @file
}

// Any mishap after the file has matched the newest good backup again is a new one.
fn Model.notice_match(edit self) {
  if @good().last() is some(at) and @backups[at].text == @file { @backups[at].mishap = none }
}

pub fn Model.keep_file(edit self) {
  text = @file else return
  @notice_match()
  if @is_kept() { return }
  @last_number += 1
  if @good().last() is some(at) { @backups[at].compared_with = @last_number }
  @backups.push(ModelBackup { number: @last_number, text })
}

fn Model.save(edit self, text: Str, restored: Int? = none) {
  @recheck()
  @notice()
  is_replaced = @file != text
  if is_replaced {
    @thin(spared: restored)
    @keep_file()
    @file = text
    @notice()
  }

  @notice_match()
  @thin(spared: if is_replaced { none } else { restored })
}

// The distances from a good backup to its two good neighbors, the smaller first.
fn Model.distances(self, good: [Int], rank: Int) -> List<Int> {
  text = @backups[good[rank]].text
  distances = [rank - 1, rank + 1].map(neighbor => {
    other = @backups[good.get(neighbor) else return 1_000_000].text
    lines_not_in(text, other) + lines_not_in(other, text)
  })

  distances.sorted()
}

fn Model.thin(edit self, spared: Int? = none) {
  while @backups.sum(backup => backup.text.size) > @budget {
    good = @good()
    undo = good.last_where(at => @backups[at].number <= @undo_number)
    var candidates = List<(List<Int>, Int)>()
    for rank in 0..good.size - 1 {
      if @backups[good[rank]].is_protected or undo == good[rank] { continue }
      if @backups[good[rank]].number == spared { continue }
      candidates.push((@distances(good, rank), rank))
    }

    (_, least) = candidates.min() else return
    if not @meets_damage(good[max(least - 1, 0)..least + 2]) { _ = @backups.remove(good[least]) }
    @notice()
  }
}

// Runs a command that has to succeed, and returns the copies that it named.
fn copies_named_by(arguments: Str, input: Str = "") -> List<Text> {
  outcome = run_command(arguments, input: input)
  expect outcome.exit_code == 0
  outcome.stderr.lines().map(line => "{line}\n").sorted()
}

fn Model.warnings(self) -> List<Text> {
  @backups.filter(backup => backup.is_set_aside).map(backup => warning(backup.number)).sorted()
}

fn Model.save_in_both(edit self, text: Str) {
  @save(text)
  expect copies_named_by("save doc", text) == @warnings()
}

fn Model.keep_in_both(edit self) {
  if @file is none and @backups.is_empty() {
    expect run_command("keep doc") == refusal(`"doc": no such file or folder`)
    return
  }

  @recheck()
  @notice()
  @thin()
  @keep_file()
  @notice()
  @thin()
  expect copies_named_by("keep doc") == @warnings()
}

fn Model.prune_in_both(edit self, first_kept: Int) {
  number = @backups[first_kept].number
  outcome = run_command("prune doc {number}")
  if @backups[first_kept].is_damaged {
    expect outcome == CommandResult { exit_code: 1, stderr: warning(number) }
    return
  }

  @recheck()
  while @meets_damage(@good().filter(at => at < first_kept)) {}
  @notice()

  undo = @good().last_where(at => @backups[at].number <= @undo_number)
  var removed = List<Int>(), left = List<(Int, Text)>(), warnings = ""
  for at, backup in @backups {
    if at >= first_kept {
      if backup.is_set_aside { warnings += warning(backup.number) }
    } else if backup.is_damaged {
      left.push((backup.number, why_damaged(backup.number)))
    } else if backup.is_protected {
      left.push((backup.number, why_protected))
    } else if undo == at {
      left.push((backup.number, why_undo))
    } else {
      removed.push(backup.number)
    }
  }

  @backups.retain(backup => not removed.has(backup.number))
  output = if first_kept == 0 { "there are no backups before {number}" } else { removals(removed) }
  complaints = partly_pruned(removed, left).stderr + warnings
  expect outcome.stdout.lines().filter(line => not line.ends_with("is protected")) == output.lines()
  expect outcome.stderr.lines().sorted() == complaints.lines().sorted()
  expect outcome.exit_code == if left.is_empty() { 0 } else { 1 }
}

fn Model.position(self, choice: u8) -> Int? {
  if @backups.is_empty() { none } else { Int(choice) % @backups.size }
}

// Takes the step in both the model and the program.
fn Model.take_step(edit self, step: Step) {
  match step {
    :save(draft) => @save_in_both(draft.text())
    :save_reordered(reordering) => if @file is some(text) { @save_in_both(reordering.apply(text)) }
    :keep => @keep_in_both()
    :edit_and_keep(draft) => {
      @take_step(:edit_by_hand(draft))
      @keep_in_both()
    }
    :restore(choice) => if @position(choice) is some(at) {
      backup = @backups[at]
      if backup.is_damaged {
        expect run_command("restore doc {backup.number}")
          == CommandResult { exit_code: 1, stderr: warning(backup.number) }
      } else {
        @save(backup.text, restored: backup.number)
        expect copies_named_by("restore doc {backup.number}") == @warnings()
      }
    }
    :release(choice) => if @position(choice) is some(at) {
      named = copies_named_by("release doc {@backups[at].number}")
      @recheck()
      _ = @meets_damage(@good().filter(good => good > at).first_items(1))
      @notice()
      @backups[at].is_protected = false
      @thin()
      expect named == @warnings()
    }
    :budget(units) => {
      @budget = Int(units) * 40
      @recheck()
      @notice()
      @thin()
      expect copies_named_by("budget doc {@budget}") == @warnings()
    }
    :prune(choice) => if @position(choice) is some(at) { @prune_in_both(at) }
    :killed_save => if @file is not none {
      if @is_kept() {
        // There will be no new copy to wait for, so this stops it at the same point.
        fail_to_save()
      } else {
        spare = "doc.backups/{@last_number + 1}"
        kill_when("save doc", "never saved\n", () => read_file(spare) is not none)
      }

      @recheck()
      @notice()
      @thin()
      @keep_file()
    }
    :edit_by_hand(draft) => {
      write_file("doc", draft.text())
      @file = draft.text()
    }
    :reorder_by_hand(reordering) => if @file is some(text) {
      reordered = reordering.apply(text)
      write_file("doc", reordered)
      @file = reordered
    }
    :revert_by_hand => if @backups.last() is some(newest) {
      write_file("doc", newest.text)
      @file = newest.text
    }
    :remove_by_hand => if @file.take() is not none { remove_file("doc") }
    :remove_copy_by_hand(choice) => if @position(choice) is some(at) {
      remove_file("doc.backups/{@backups[at].number}")
      @lose_copy(at)
    }
    :damage_or_put_back(choice) => if @position(choice) is some(at) {
      edit backup = @backups[at]
      backup.is_damaged = not backup.is_damaged
      if backup.is_damaged {
        damage_copy(backup.number, :appended)
      } else {
        put_back(backup.number, backup.text)
      }
    }
  }
}

// Compares the file, the copies and the listing with the model. What `list` notices isn't recorded,
// so this takes a copy of the model.
pub fn Model.check(take self) {
  expect read_file("doc") == @file
  if @file is none and @backups.is_empty() { return }

  recorded = @backups.map(backup => backup.is_protected)
  @recheck()
  while @meets_damage(@good()) {}
  @notice()

  listing = run_command("list doc")
  expect listing.stderr.lines().map(line => "{line}\n").sorted() == @warnings()
  expect listing.exit_code == if @warnings().is_empty() { 0 } else { 1 }

  rows = rows_of(listing.stdout)
  expect rows.filter_map(row => row.cut(' ').0.to_int()) == @backups.map(backup => backup.number)
  for at, backup in @backups {
    next = @backups[at + 1..].first_where(later => not later.is_damaged)?.text else @file else ""
    counts = " +{lines_not_in(next, backup.text)} -{lines_not_in(backup.text, next)} "
    expect "{rows[at]} ".contains(if backup.is_damaged { " ? ? ? damaged" } else { counts })
    expect rows[at].ends_with("(protected)") == recorded[at]
    expect rows[at].ends_with("(not protected yet)") == (backup.is_protected and not recorded[at])
    expect read_file("doc.backups/{backup.number}") == backup.on_disk()
  }
}

test "any run of commands and outside changes keeps the backups that a model keeps" (
  drafts: [Draft; 6],
  steps: List<Step>,
) with scenarios {
  set_time_limit(120s)
  original = Draft { first: 0, count: 20, paragraph: :absent }.text()
  var model = Model { file: original, budget: 4800 }
  with_doc(original, () => {
    _ = output_of("budget doc {model.budget}")
    for step in drafts.map(draft => Step.save(draft)) + steps {
      model.take_step(step)
      model.check()
    }

    for backup in model.backups {
      expect run_command("show doc {backup.number}")
        == if backup.is_damaged {
          CommandResult { exit_code: 1, stderr: warning(backup.number) }
        } else {
          CommandResult { stdout: backup.text }
        }
    }
  })
}
