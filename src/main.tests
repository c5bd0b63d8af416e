// These tests run the real main on a simulated machine.
import system { Stdout }
import tasks
import server/scenarios { read_file, remove_file, run_command, write_file }
import ./tests/helpers/commands { listed, listed_numbers, output_of, refusal, save }
import ./tests/helpers/disk {
  chmod, disk_snapshot, give_to_another_user, is_folder, make_link, names_in, set_unmet_budget,
}
import ./tests/helpers/texts { lines }

// Runs a test's commands on a machine where the file doc holds `contents`.
pub fn with_doc(contents: Str, scene: fn()) {
  scenarios.run(main, autostart: false, files: [("doc", contents.bytes)], scene)
}

// A budget that holds two of the backups that `with_backups` makes, and not three.
pub const room_for_two = 420

// Runs a test's commands with 40 lines in backup 1, one more in each later backup, and one more
// again in doc. No command has met `budget` yet.
pub fn with_backups(count: Size, budget: Int? = none, scene: fn()) {
  with_doc(lines(0, 40), () => {
    for number in 1..=count { _ = save(lines(0, 40 + number)) }
    if budget is some(bytes) { set_unmet_budget(bytes) }
    scene()
  })
}

test "a save can't overwrite or add to another file's backups" with scenarios {
  with_doc("one\n", () => {
    _ = save("two\n")
    make_link("doc.backups", "folder")
    make_link("doc.backups/1", "copy")

    path = each("doc.backups/1", "doc.backups/2", "doc.backups/index.json", "folder/1", "copy")
    outcome = run_command("save {path}", input: "x")
    expect outcome.exit_code == 1 and outcome.stderr.ends_with("part of another file's backups\n")
    expect output_of("show doc 1") == "one\n" and listed_numbers() == [1]

    // Elsewhere, those are names like any other.
    _ = output_of("save {each("1", "index.json")}", "x")
  })
}

test "every command refuses a folder of backups that another user planted" with scenarios {
  with_doc("one\n", () => {
    write_file("/tmp/doc", "mine\n")
    write_file("/tmp/doc.backups/1", "theirs\n")
    chmod("/tmp", 0o1777)
    give_to_another_user("/tmp/doc.backups")

    (denied, not_owner) =
      (`"/tmp/doc.backups": access is denied`, "/tmp/doc.backups belongs to another user")
    (command, message) = each(
      ("save /tmp/doc", not_owner),
      ("keep /tmp/doc", not_owner),
      ("list /tmp/doc", denied),
      ("show /tmp/doc 1", denied),
      ("restore /tmp/doc 1", not_owner),
      ("release /tmp/doc 1", not_owner),
      ("budget /tmp/doc 0", not_owner),
      ("prune /tmp/doc 1", not_owner),
    )

    outcome = run_command(command)
    expect outcome.exit_code == 1 and outcome.stdout == ""
    expect outcome.stderr.ends_with("keepsave: {message}\n")
    expect read_file("/tmp/doc") == "mine\n"
    expect names_in("/tmp/doc.backups") == ["1"]
  })
}

test "another user's backups can be read by root, but not changed" with scenarios {
  with_backups(2, budget: room_for_two, () => {
    give_to_another_user("doc.backups")
    write_file("doc", "")
    before = disk_snapshot()

    command =
      each("save doc", "keep doc", "restore doc 1", "release doc 1", "budget doc 0", "prune doc 2")
    expect run_command(command, input: "x") == refusal("doc.backups belongs to another user")
    expect disk_snapshot() == before
    expect listed_numbers() == [1, 2] and output_of("show doc 1") == lines(0, 40)
  })
}

test "the listing shows the lines added and lost after each backup" with scenarios {
  with_doc("a\nb\nc\n", () => {
    expect listed() == ["file 6 B 3"]
    _ = save("a\nb\nc\nd\ne\n")
    _ = save("a\nB\nc\nd\n")
    expect output_of("list doc") == """
      backup  kept at              size  lines  added  lost
           1  2027-03-01 09:00:00   6 B      3     +2    -0
           2  2027-03-01 09:00:00  10 B      5     +1    -2
        file                        8 B      4
      backups use 16 B, within the budget of 10.0 MiB

      """
  })
}

test "the listing follows changes that other programs made" with scenarios {
  with_doc("a\n", () => {
    for contents in ["a\nb\n", "a\nb\nc\n", "a\nb\nc\nd\n"] { _ = save(contents) }
    remove_file("doc.backups/2")
    write_file("doc", "a\nb\nx\ny\n")
    expect listed() == ["1 2 B 1 +2 -0", "3 6 B 3 +2 -1", "file 8 B 4"]
    expect run_command("list x") == refusal(`"x": no such file or folder`)
  })
}

test "list and show change nothing, even when there's something to notice" with scenarios {
  with_backups(2, () => {
    write_file("doc", "")
    remove_file("doc.backups/1")
    write_file("new", "")
    before = disk_snapshot()

    for command in ["list doc", "show doc 2", "list new"] { _ = output_of(command) }
    expect disk_snapshot() == before
    expect not is_folder("new.backups")
  })
}

test "the listing doesn't call a backup protected until that's recorded" with scenarios {
  with_doc(lines(0, 100), () => {
    _ = save(lines(0, 101))
    write_file("doc", "")
    expect listed()[0].ends_with("100 of 100 lines vanished (not protected yet)")
    _ = output_of("budget doc 1M")
    expect listed()[0].ends_with("100 of 100 lines vanished (protected)")
  })
}

// Standard output, which nobody reads while the file named stalled exists.
data StallingOutput {}

StallingOutput is Stdout {
  forward write, flush

  fn write_unbuffered(self, data: [u8], more_ms: Int) -> Stdout.write_unbuffered {
    while read_file("stalled") is not none {
      if tasks.sleep(50ms) is not :woke { return :canceled }
    }

    Stdout.write_unbuffered(data, more_ms)
  }
}

pub fn main_with_stalls() -> u8 {
  with Stdout = StallingOutput {} { main() }
}
