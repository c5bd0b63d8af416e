// The lines that `watch` prints wait here, so that only the tasks that deliver them wait for a
// reader.
import exec { Exec }
import io
import net { Net }
import sockets { Sockets }
import system { LogLevel, LogRecord, Stdout }
import tasks
import unix { Stderr, Terminal }

// A reader has stalled if this many lines are waiting, and it has taken none for this long.
const stalled_lines = 1000
const stalled_time = 10s

// How long the last lines may wait for their readers.
const closing_time = 2s

// A pipe takes a write of up to this many bytes whole or not at all.
const atomic_bytes = 4096

const changed = tasks.Notify.new()

pub type Stream = output | error

// `serial` orders the lines of both streams. `waiting_since` starts again when it comes to the
// front.
pub data Line { text: Text, serial: Int, waiting_since: MonotonicTime }

pub shared port Outbox = Backlog { add, next, remove_next, is_empty }

pub type Backlog {
  output: Deque<Line> = Deque(),
  error: Deque<Line> = Deque(),
  last_serial: Int = 0,
}

pub fn Backlog.new() -> Backlog { Backlog {} }

// Lines mustn't pile up for a reader that has stalled. But a failure is only reported once, so a
// complaint is left out only if the same one is already waiting.
pub fn Backlog.add(edit self, stream: Stream, text: Str, now: MonotonicTime) {
  edit lines = if stream is :output { @output } else { @error }
  is_stalled = lines.size >= stalled_lines and now - lines[0].waiting_since >= stalled_time
  if is_stalled and (stream is :output or lines.any(line => line.text == text)) { return }
  @last_serial += 1
  lines.push_back(Line { text, serial: @last_serial, waiting_since: now })
  changed.wake_all()
}

// Returns the line to write now, if any. Streams that have the same reader take turns in order.
pub fn Backlog.next(self, stream: Stream, has_one_reader: Bool) -> Line? {
  line = try (if stream is :output { @output.first() } else { @error.first() })
  other = if stream is :output { @error.first() } else { @output.first() }
  if has_one_reader and other is some(earlier) and earlier.serial < line.serial { return none }
  line
}

pub fn Backlog.remove_next(edit self, stream: Stream, now: MonotonicTime) {
  edit lines = if stream is :output { @output } else { @error }
  _ = lines.pop_front()
  if not lines.is_empty() { lines[0].waiting_since = now }
  changed.wake_all()
}

pub fn Backlog.is_empty(self) -> Bool { @output.is_empty() and @error.is_empty() }

pub fn print(line: Str) { Outbox.add(:output, line, Clock.monotonic()) }

// This takes the library's own messages too, such as the one about a long wait for a lock.
pub data QueuedLog {}

pub QueuedLog is Log {
  fn line(self, line: LogLine) { Outbox.add(:error, "{line}", Clock.monotonic()) }

  fn record(self, record: LogRecord) { Outbox.add(:error, "{record}", Clock.monotonic()) }

  fn is_enabled(self, _level: LogLevel) -> Bool { true }
}

// Writes the lines as their readers take them, until it's canceled.
pub fn deliver() {
  has_one_reader = io.is_same_file("/dev/stdout", "/dev/stderr") catch _ { false }
  _ = tasks.map(Stream.all, stream => {
    writer = Writer.open(stream)
    while changed.wait_for_item(() => Outbox.next(stream, has_one_reader)) is :ok(line) {
      writer.write("{line.text}\n")
      Outbox.remove_next(stream, Clock.monotonic())
      if not tasks.yield_now() { break }
    }
  })
}

pub fn wait_for_last_lines() {
  _ = changed.wait_until(closing_time, () => Outbox.is_empty())
}

// `stderr` can block, so it's a last resort, for a process that has no descriptor to spare.
type Route = connection(net.ConnId) | stdout | stderr

type Writer { route: Route, piece_bytes: Int } where piece_bytes > 0

// The runtime changes the exit code if a write to standard output is left half done, as one to a
// terminal or a TCP socket can be. As a connection it does so only for a full disk or a closed
// terminal. So a socket is written as a connection, and a terminal a byte at a time.
fn Writer.open(stream: Stream) -> Writer {
  is_output = stream is :output
  route: Route = match Exec.standard_stream(if is_output { :output } else { :error }) {
    :ok(conn) if not is_output or Sockets.local_address(conn) is not none => :connection(conn)
    else => if is_output { :stdout } else { :stderr }
  }

  is_terminal = Terminal.is_terminal(if is_output { :output } else { :error })
  Writer { route, piece_bytes: if is_terminal { 1 } else { atomic_bytes } }
}

// Gives up on the line if the reader has gone, or the task is canceled.
fn Writer.write(self, line: [u8]) {
  for piece in line.chunks(@piece_bytes) {
    is_written = match @route {
      :connection(conn) => Net.write(conn, piece) is :sent
      :stdout => Stdout.write_unbuffered(piece, more_ms: 0) is :done
      :stderr => Stderr.write(piece) is :done
    }

    if not is_written { return }
  }
}
