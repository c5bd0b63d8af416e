// Helpers that run `watch` in the background.
import unix
import server/scenarios { HostProcess, becomes_true }

// A running watch, and how much of its output the test has seen.
pub data Watcher { process: HostProcess, seen: Size = 0 }

pub fn start_watching(files: Str) -> Watcher {
  process = scenarios.start_command("watch {files}")
  expect becomes_true(3s, () => process.stdout().ends_with("watching\n"))
  Watcher { process, seen: process.stdout().size }
}

// Waits, and returns what it has printed since the last look.
pub fn Watcher.output_after(edit self, time: Duration) -> Text {
  scenarios.wait(time)
  output = @process.stdout()
  copy output[replace(edit @seen, output.size)..]
}

// Stops it, and returns what it has printed since the last look.
pub fn Watcher.stop(edit self, signal: unix.SignalKind = :term, exit_code: Int = 0) -> Text {
  @process.signal(signal)
  expect @process.wait_for_exit(3s) == exit_code
  @output_after(0s)
}

pub type BriefMs = Int where 0 <= it <= 950
