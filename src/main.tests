// Sets up the real main on a simulated machine. The tests that run it are in tests/, with a file
// for each subject.
import system { Stdout }
import tasks
import server/scenarios { read_file }
import ./tests/helpers/commands { save }
import ./tests/helpers/disk { set_unmet_budget }
import ./tests/helpers/texts { lines }

// Runs a test's commands on a machine where the file doc holds `contents`.
pub fn with_doc(contents: Str, scene: fn()) {
  scenarios.run(main, autostart: false, files: [("doc", contents.bytes)], scene)
}

// A budget that holds two of the backups that `with_backups` makes, and not three.
pub const room_for_two = 420

// Runs a test's commands with 40 lines in backup 1, one more in each later backup, and one more
// again in doc. No command has met `budget` yet.
pub fn with_backups(count: Size, budget: Int? = none, scene: fn()) {
  with_doc(lines(0, 40), () => {
    for number in 1..=count { _ = save(lines(0, 40 + number)) }
    if budget is some(bytes) { set_unmet_budget(bytes) }
    scene()
  })
}

// Standard output, which nobody reads while the file named stalled exists.
data StallingOutput {}

StallingOutput is Stdout {
  forward write, flush

  fn write_unbuffered(self, data: [u8], more_ms: Int) -> Stdout.write_unbuffered {
    while read_file("stalled") is not none {
      if tasks.sleep(50ms) is not :woke { return :canceled }
    }

    Stdout.write_unbuffered(data, more_ms)
  }
}

pub fn main_with_stalls() -> u8 {
  with Stdout = StallingOutput {} { main() }
}
