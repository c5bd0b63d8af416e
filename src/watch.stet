// Keeps files as they change. It polls their metadata by name, which works the same however an
// editor saves, and whatever becomes of a file's folder or of a link to it. Only while a file has
// just gone missing does it also listen to that folder. schedule.stet says when a keep is due.
import cli
import exec { Exec }
import file_details
import file_watch
import semaphore
import sockets
import tasks
import unix
import ./commands/keeping { Condition }
import ./document
import ./event { Event }
import ./history { Number }
import ./outbox { Outbox }
import ./report { Outcome }
import ./schedule { Schedule, rest_time }
import ./stamp { Stamp, stamp_of }
import ./store

const poll_interval = 200ms

// This is for a file that may be in the middle of a save, and be whole only briefly before the
// next.
const close_poll_interval = 10ms

// Two writes within this time of each other may leave the same stamp.
const clock_tick = 20ms

// A keep has several files open, and a process may be allowed only 1,024.
const max_keeps_at_once = 64

shared port Keeps = semaphore.Semaphore

type Watched {
  file: cli.File,
  schedule: Schedule,
  // The copy that the last keep made or found.
  newest: NewestCopy? = none,
  // The kinds of failure that have been reported since a keep last passed.
  reported: List<Text> = [],
}
  claim every method { identical(@file, old @file) }

fn Watched.new(file: cli.File) -> Watched {
  Watched { file, schedule: Schedule.new(stamp_of(file.path()), Clock.monotonic()) }
}

// A copy, and what shows without reading it that it's still there.
type NewestCopy { folder: Path, number: Int, inode: Int? }

fn NewestCopy.new(name: Path, number: Int) -> NewestCopy {
  // If a link has just broken, the copy will seem to be gone, and the next keep will say why.
  folder = store.folder_path(file_details.resolve_link(name) catch _ { name })
  NewestCopy { folder, number, inode: inode_of(folder, number) }
}

fn NewestCopy.is_there(self) -> Bool { @inode is not none and inode_of(@folder, @number) == @inode }

// Moves on to any later copies that other commands have added.
fn NewestCopy.catch_up(edit self) {
  while @number.checked_add(1) is some(next) and inode_of(@folder, next) is some(inode) {
    @number = next
    @inode = inode
  }
}

fn inode_of(folder: Path, number: Int) -> Int? { stamp_of(store.copy_path(folder, number))?.inode }

// Watches until a signal arrives. Returns false if a file's first or last keep failed.
// Its list leaves out Log, Console and the rest of Stdout, which would stop every task
// until their reader was ready.
pub fn run(files: [cli.File]) -> Bool
    uses files, network.io, tasks, Clock, Exec.standard_stream, Log.implement, Path.parent, Process,
      Random, Signals.open_queue, Signals.received, Signals.release, Stderr,
      Stdout.write_unbuffered, Terminal, Timer, file_details.resolve_link {
  claim never uses files except [files.read, keeping.keep_if]
  claim never uses Stderr except [outbox.deliver]

  with Keeps = semaphore.Semaphore.new(max_keeps_at_once),
      Outbox = outbox.Backlog.new(),
      Log = outbox.QueuedLog {} {
    sockets.receive_signals(
      [:int, :term, :hup],
      signals => tasks.cancel_when(() => {
        is_kept = watch_until_signal(files, signals)
        outbox.wait_for_last_lines()
        is_kept
      }, outbox.deliver),
    )
  }
}

fn watch_until_signal(files: [cli.File], signals: sockets.SignalQueue) -> Bool {
  // The tasks that keep files write to neither output, so they never wait for a reader.
  claim never uses Stdout
  claim never uses network.io

  var watched = files.map(file => Watched.new(file))

  // Any write that the first keeps miss will then have a new stamp.
  _ = tasks.sleep(clock_tick)
  var is_ready = true
  for edit one in watched {
    invariant every at in 0..files.size { identical(watched[at].file, files[at]) }

    outcome = one.force_keep()
    one.print(outcome)
    if outcome.problem is not none { is_ready = false }
  }

  if not is_ready { return false }
  outbox.print("watching")

  // Each file has its own task, so that one whose backups are locked holds up no other.
  tasks.cancel_when(
    () => tasks.map(watched, one => (copy one).follow()).all(is_kept => is_kept),
    () => { _ = signals.next() },
  )
}

// Keeps the file as it changes, and a last time when the task is canceled. Returns whether that
// last keep passed.
fn Watched.follow(take self) -> Bool {
  while tasks.sleep(poll_interval) is not :canceled {
    // If the folder can't be watched, polling will have to do.
    @wait_while_just_gone() catch _ {}
    tasks.uncanceled(forever, () => @keep_if_due())
  }

  tasks.uncanceled(forever, () => {
    outcome = @force_keep()
    @print_news(outcome)
    outcome.problem is none
  })
}

// Waits until a missing file is back, or has been gone for the rest time. This listens to its
// folder, since a file that came and went between two looks would seem to have stayed away.
fn Watched.wait_while_just_gone(edit self) {
  if @check_for_rest() or @schedule.stamp is not none { return }
  target = file_details.resolve_link(@file.path())
  name = "{target.name() else return}"
  skips = is_other_entry(name, _, _)
  var folder = file_watch.watch_tree_filtered(target.parent() else ".", [], skips)

  while not @check_for_rest() and @schedule.stamp is none and not tasks.is_canceled() {
    changes = tasks.limit_waits(poll_interval, () => folder.next_skipping(skips))

    // Changes to the folder itself are never skipped.
    if changes is some(seen) and seen.any(change => change.name == name.bytes) {
      @schedule.note_brief_return(Clock.monotonic())
    }
  }
}

fn is_other_entry(name: Str, entry: [u8], _is_folder: Bool) -> Bool { entry != name.bytes }

// Notes any change to the file, and returns whether it's at rest.
fn Watched.check_for_rest(edit self) -> Bool {
  // An unchanged stamp only shows that the file was still until just before it was read.
  began = Clock.monotonic()
  stamp = stamp_of(@file.path())
  if stamp == @schedule.stamp { return @schedule.has_rested(began) }
  @schedule.note_change(stamp, Clock.monotonic())
  false
}

fn Watched.check_newest_copy(edit self) {
  edit newest = @newest else return
  if newest.is_there() { return newest.catch_up() }
  @newest = none
  @schedule.note_copy_gone(Clock.monotonic())
}

fn Watched.keep_if_due(edit self) {
  @check_newest_copy()
  is_at_rest = @check_for_rest()
  began = Clock.monotonic()
  if not @schedule.is_due(is_at_rest, began) { return }

  // If a file at rest changes before it has been read, a later poll tries again.
  outcome = if is_at_rest {
    @try_keep(:if_still(@schedule.stamp)) else return
  } else {
    @force_keep()
  }

  if outcome.problem is none {
    @schedule.note_kept(is_at_rest, began)
  } else {
    @schedule.note_failure(Clock.monotonic())
  }

  @print_news(outcome)
}

// Keeps a file that may not be at rest. If it looks as it would in the middle of an editor's save,
// it first gets the rest time to come right.
fn Watched.force_keep(edit self) -> Outcome {
  claim before document.locate(name) { name == (old @file).path() }

  var deadline = MonotonicTime.distant_future(), refused = List<Stamp?>()
  loop {
    condition: Condition = if @check_for_rest() {
      :if_still(@schedule.stamp)
    } else if Clock.monotonic() < deadline or @schedule.stamp is none {
      :if_intact
    } else {
      :always
    }

    is_worth_trying = condition is not :if_intact or not refused.has(@schedule.stamp)
    if is_worth_trying and @try_keep(condition) is some(outcome) { return outcome }
    refused.push_unique(@schedule.stamp)
    deadline = min(deadline, Clock.monotonic() + rest_time)
    _ = tasks.sleep(close_poll_interval)
  }
}

// Runs one keep. Returns none if the condition wasn't met.
fn Watched.try_keep(edit self, condition: Condition) -> Outcome? {
  var is_met = true, backup: Number? = none
  outcome = semaphore.with_permit(Keeps, () => report.outcome_of((edit events) => {
    is_met = keeping.keep_if(@file.path(), condition, edit backup, edit events)
  })) catch _ {
    panic("a keep is never canceled")
  }

  if not is_met { return none }
  @newest = backup.map(number => NewestCopy.new(@file.path(), number))
  outcome
}

// Leaves out what isn't worth saying again.
fn Watched.print_news(edit self, take outcome: Outcome) {
  if outcome.events.any(event => event is :already_kept(_)) {
    outcome.events.retain(changes_backups)
  }

  match outcome.problem {
    none => @reported.clear()
    some(problem) if not @reported.has(problem.kind) => @reported.push(problem.kind)
    some(_) => {
      outcome.problem = none
      outcome.events.retain(changes_backups)
    }
  }

  @print(outcome)
}

fn changes_backups(event: Event) -> Bool { event is :kept(_) | :protected(..) | :dropped(_) }

fn Watched.print(self, outcome: Outcome) { outcome.print("{@file.text()}: ", outbox.print) }
