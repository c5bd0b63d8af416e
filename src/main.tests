// These tests run the real main on a simulated machine.
import crc
import system { Stdout }
import tasks
import server/scenarios {
  power_loss, read_file, read_file_bytes, remove_file, run_command, write_file,
}
import ./tests/helpers/commands {
  fail_to_save, listed, listed_numbers, output_of, over_budget, refusal, save,
}
import ./tests/helpers/disk {
  chmod, disk_snapshot, give_to_another_user, is_folder, make_link, names_in, set_free_bytes,
  set_unmet_budget, use_up_numbers,
}
import ./tests/helpers/texts { lines }

// Runs a test's commands on a machine where the file doc holds `contents`.
pub fn with_doc(contents: Str, scene: fn()) {
  scenarios.run(main, autostart: false, files: [("doc", contents.bytes)], scene)
}

// A budget that holds two of the backups that `with_backups` makes, and not three.
pub const room_for_two = 420

// Runs a test's commands with 40 lines in backup 1, one more in each later backup, and one more
// again in doc. No command has met `budget` yet.
pub fn with_backups(count: Size, budget: Int? = none, scene: fn()) {
  with_doc(lines(0, 40), () => {
    for number in 1..=count { _ = save(lines(0, 40 + number)) }
    if budget is some(bytes) { set_unmet_budget(bytes) }
    scene()
  })
}

test "each save keeps the old contents under the next number" with scenarios {
  with_doc("one\n", () => {
    expect save("two\n") == "saved, and kept the old contents as backup 1\n"
    write_file("draft", "three")
    expect output_of("save doc --from draft") == "saved, and kept the old contents as backup 2\n"
    expect read_file("doc") == "three"
    expect output_of("show doc 1") == "one\n"
    expect read_file("doc.backups/2") == "two\n"
    expect run_command("show doc 3") == refusal("there is no backup 3")
  })
}

test "a new file or an unchanged one needs no backup" with scenarios {
  with_doc("one\n", () => {
    expect output_of("save new", "a") == "saved a new file, so there was nothing to back up\n"
    expect read_file("new") == "a"
    expect save("one\n") == "the file already has these contents\n"
    expect run_command("show doc 1") == refusal("there is no backup 1")
  })
}

test "a new file that's saved from a draft ignores standard input, and lists alone" with scenarios {
  with_doc("", () => {
    write_file("draft", "a\nb\n")
    expect output_of("save new --from draft", "not read\n")
      == "saved a new file, so there was nothing to back up\n"
    expect output_of("list new") == """
      backup  kept at  size  lines  added  lost
        file            4 B      2
      backups use 0 B, within the budget of 10.0 MiB

      """
  })
}

test "a mistaken command line changes nothing" with scenarios {
  with_doc("one\n", () => {
    expect run_command("save doc --from x") == refusal(`"x": no such file or folder`)
    expect run_command("save x/doc") == refusal(`"x/doc.backups": no such file or folder`)
    expect run_command("save .") == refusal(`".": it's a folder`)
    expect run_command("show doc 0").exit_code == 2
    expect read_file("doc") == "one\n"
  })
}

test "a save can't overwrite or add to another file's backups" with scenarios {
  with_doc("one\n", () => {
    _ = save("two\n")
    make_link("doc.backups", "folder")
    make_link("doc.backups/1", "copy")

    path = each("doc.backups/1", "doc.backups/2", "doc.backups/index.json", "folder/1", "copy")
    outcome = run_command("save {path}", input: "x")
    expect outcome.exit_code == 1 and outcome.stderr.ends_with("part of another file's backups\n")
    expect output_of("show doc 1") == "one\n" and listed_numbers() == [1]

    // Elsewhere, those are names like any other.
    _ = output_of("save {each("1", "index.json")}", "x")
  })
}

test "every command refuses a folder of backups that another user planted" with scenarios {
  with_doc("one\n", () => {
    write_file("/tmp/doc", "mine\n")
    write_file("/tmp/doc.backups/1", "theirs\n")
    chmod("/tmp", 0o1777)
    give_to_another_user("/tmp/doc.backups")

    (denied, not_owner) =
      (`"/tmp/doc.backups": access is denied`, "/tmp/doc.backups belongs to another user")
    (command, message) = each(
      ("save /tmp/doc", not_owner),
      ("keep /tmp/doc", not_owner),
      ("list /tmp/doc", denied),
      ("show /tmp/doc 1", denied),
      ("restore /tmp/doc 1", not_owner),
      ("release /tmp/doc 1", not_owner),
      ("budget /tmp/doc 0", not_owner),
      ("prune /tmp/doc 1", not_owner),
    )

    outcome = run_command(command)
    expect outcome.exit_code == 1 and outcome.stdout == ""
    expect outcome.stderr.ends_with("keepsave: {message}\n")
    expect read_file("/tmp/doc") == "mine\n"
    expect names_in("/tmp/doc.backups") == ["1"]
  })
}

test "another user's backups can be read by root, but not changed" with scenarios {
  with_backups(2, budget: room_for_two, () => {
    give_to_another_user("doc.backups")
    write_file("doc", "")
    before = disk_snapshot()

    command =
      each("save doc", "keep doc", "restore doc 1", "release doc 1", "budget doc 0", "prune doc 2")
    expect run_command(command, input: "x") == refusal("doc.backups belongs to another user")
    expect disk_snapshot() == before
    expect listed_numbers() == [1, 2] and output_of("show doc 1") == lines(0, 40)
  })
}

test "the listing shows the lines added and lost after each backup" with scenarios {
  with_doc("a\nb\nc\n", () => {
    expect listed() == ["file 6 B 3"]
    _ = save("a\nb\nc\nd\ne\n")
    _ = save("a\nB\nc\nd\n")
    expect output_of("list doc") == """
      backup  kept at              size  lines  added  lost
           1  2027-03-01 09:00:00   6 B      3     +2    -0
           2  2027-03-01 09:00:00  10 B      5     +1    -2
        file                        8 B      4
      backups use 16 B, within the budget of 10.0 MiB

      """
  })
}

test "the listing follows changes that other programs made" with scenarios {
  with_doc("a\n", () => {
    for contents in ["a\nb\n", "a\nb\nc\n", "a\nb\nc\nd\n"] { _ = save(contents) }
    remove_file("doc.backups/2")
    write_file("doc", "a\nb\nx\ny\n")
    expect listed() == ["1 2 B 1 +2 -0", "3 6 B 3 +2 -1", "file 8 B 4"]
    expect run_command("list x") == refusal(`"x": no such file or folder`)
  })
}

test "near duplicates go first, and new neighbors are measured again" with scenarios {
  with_doc(lines(0, 40), () => {
    for end in [60, 61, 63, 90, 91] { _ = save(lines(0, end)) }
    expect output_of("budget doc 1570") == ""

    // 2 and 3 are the closest pair, and 3 is also close to its other neighbor.
    expect output_of("budget doc 1569") == "dropped backup 3 to meet the budget\n"
    expect listed()[1] == "2 300 B 60 +3 -0"
    expect output_of("budget doc 1K") == "dropped backup 2 to meet the budget\n"
    expect listed_numbers() == [1, 4, 5] and read_file("doc.backups/2") is none
    expect run_command("budget doc lots").exit_code == 2
  })
}

test "frequent saves don't push out the copy from before a large deletion" with scenarios {
  with_doc(lines(0, 100), () => {
    _ = output_of("budget doc 200")
    for end in 10..20 { _ = save(lines(0, end)) }
    expect save(lines(0, 20)) == """
      saved, and kept the old contents as backup 11
      dropped backup 10 to meet the budget
      {over_budget(595, budget: 200)}

      """
    expect output_of("show doc 1") == lines(0, 100)

    expect output_of("release doc 1") == "released backup 1\ndropped backup 1 to meet the budget\n"
    expect listed_numbers() == [11]
  })
}

test "list and show change nothing, even when there's something to notice" with scenarios {
  with_backups(2, () => {
    write_file("doc", "")
    remove_file("doc.backups/1")
    write_file("new", "")
    before = disk_snapshot()

    for command in ["list doc", "show doc 2", "list new"] { _ = output_of(command) }
    expect disk_snapshot() == before
    expect not is_folder("new.backups")
  })
}

test "a restore keeps what it replaces" with scenarios {
  with_doc("one\n", () => {
    _ = save("two\n")
    expect output_of("restore doc 1") == "saved, and kept the old contents as backup 2\n"
    expect read_file("doc") == "one\n" and output_of("show doc 2") == "two\n"
    expect run_command("restore doc 3") == refusal("there is no backup 3")
    expect listed_numbers() == [1, 2]
  })
}

test "a restore that fails leaves the backup that it was asked for" with scenarios {
  with_backups(2, budget: 0, () => {
    use_up_numbers()
    for _ in 0..2 {
      expect run_command("restore doc 1") == refusal("the backup numbers have run out")
      expect output_of("show doc 1") == lines(0, 40)
    }

    expect output_of("budget doc 0").starts_with("dropped backup 1 to meet the budget\n")
  })
}

test "once a restore has replaced the file, its backup may go" with scenarios {
  with_backups(2, budget: 0, () => {
    expect output_of("restore doc 1") == """
      saved, and kept the old contents as backup 3
      dropped backup 2 to meet the budget
      dropped backup 1 to meet the budget
      {over_budget(210, budget: 0)}

      """
    expect read_file("doc") == lines(0, 40)
  })
}

test "a restore that has nothing to replace leaves its backup" with scenarios {
  with_backups(2, budget: 0, () => {
    write_file("doc", lines(0, 40))
    expect output_of("restore doc 1") == """
      the file already has these contents
      {over_budget(405, budget: 0)}

      """
    expect listed_numbers() == [1, 2]
  })
}

test "whatever fails, and however often, a restore's text is in the file or still in its backup"
    with scenarios {
  set_time_limit(120s)
  with_backups(2, budget: 0, () => {
    simulate(() => for _ in 0..2 { _ = run_command("restore doc 1") })
    power_loss()
    expect read_file("doc") == lines(0, 40) or run_command("show doc 1").stdout == lines(0, 40)
  })
}

test "the listing doesn't call a backup protected until that's recorded" with scenarios {
  with_doc(lines(0, 100), () => {
    _ = save(lines(0, 101))
    write_file("doc", "")
    expect listed()[0].ends_with("100 of 100 lines vanished (not protected yet)")
    _ = output_of("budget doc 1M")
    expect listed()[0].ends_with("100 of 100 lines vanished (protected)")
  })
}

test "a lower budget frees a full disk, even with a deletion to record" with scenarios {
  with_doc(lines(0, 1000), () => {
    for end in [1001, 1002] { _ = save(lines(0, end)) }
    write_file("doc", "")
    set_free_bytes(0)
    expect output_of("budget doc 0").starts_with("dropped backup 1 to meet the budget\n")
    expect listed() is [row, _] and row.ends_with("1,001 of 1,001 lines vanished (protected)")
  })
}

test "saves that keep failing don't pile up copies" with scenarios {
  with_backups(2, budget: room_for_two, () => {
    chmod("doc", 0o444)
    for _ in 0..10 {
      expect run_command("save doc", input: "x").stderr.contains("denied")
    }

    // That's the undo of the last save that finished, and one spare that the others used again.
    expect listed_numbers() == [2, 3]
  })
}

test "failing saves don't pile up copies of a file that's edited in between" with scenarios {
  with_backups(2, budget: room_for_two, () => {
    for end in 43..53 {
      write_file("doc", lines(0, end))
      fail_to_save()
    }

    expect listed_numbers() == [11, 12]
  })
}

test "a save or a restore uses the newest backup if it has the old contents" with scenarios {
  with_doc("one\n", () => {
    for contents in ["two\n", "six\n"] { _ = save(contents) }
    write_file("doc", "two\n")
    expect output_of(each("save doc", "restore doc 1"), "one\n")
      == "saved, and kept the old contents as backup 2\n"
    expect listed_numbers() == [1, 2] and read_file("doc") == "one\n"

    // An older one that has them won't do.
    expect save("ten\n") == "saved, and kept the old contents as backup 3\n"
  })
}

test "a copy with the file's size and checksum isn't taken for its contents" with scenarios {
  // These differ by the CRC's own polynomial.
  (first, second): (List<u8>, List<u8>) = ([0, 0, 0, 0, 0], [0xf1, 0x76, 0xec, 0x05, 0x01])
  expect crc.crc32c(0, first) == crc.crc32c(0, second)
  with_doc("", () => {
    write_file("doc", first)
    _ = save("next\n")
    write_file("doc", second)
    expect save("next\n") == "saved, and kept the old contents as backup 2\n"
    expect read_file_bytes("doc.backups/2") == second
  })
}

// Standard output, which nobody reads while the file named stalled exists.
data StallingOutput {}

StallingOutput is Stdout {
  forward write, flush

  fn write_unbuffered(self, data: [u8], more_ms: Int) -> Stdout.write_unbuffered {
    while read_file("stalled") is not none {
      if tasks.sleep(50ms) is not :woke { return :canceled }
    }

    Stdout.write_unbuffered(data, more_ms)
  }
}

pub fn main_with_stalls() -> u8 {
  with Stdout = StallingOutput {} { main() }
}
