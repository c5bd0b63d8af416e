// `keep`.
import io
import server/scenarios { main_host, power_loss, read_file, remove_file, run_command, write_file }
import ../main { room_for_two, with_backups, with_doc }
import ./helpers/commands { keep, listed_numbers, output_of, over_budget, refusal, save }
import ./helpers/disk { chmod, disk_snapshot, is_folder, make_link, replace_file }
import ./helpers/texts { counted, lines }

test "keep stores the file as it stands, and notices an editor's deletion" with scenarios {
  with_doc(counted(30), () => {
    expect output_of("keep doc") == "kept the file as backup 1\n"
    expect output_of("keep doc") == "backup 1 already has these contents\n"
    expect save(counted(31)) == "saved, and kept the old contents as backup 1\n"
    expect output_of("keep doc") == "kept the file as backup 2\n"

    expect output_of("budget doc 0") == "{over_budget(165, budget: 0)}\n"
    expect keep(counted(3)) == """
      large deletion: 28 of 31 lines vanished, so backup 2 is protected
      dropped backup 1 to meet the budget
      kept the file as backup 3
      {over_budget(90, budget: 0)}

      """
    expect output_of("show doc 2") == counted(31)
  })
}

test "the backup before a kept one stays until the file changes again" with scenarios {
  with_doc(lines(0, 40), () => {
    _ = output_of("budget doc 0")
    for end in 40..=42 { _ = keep(lines(0, end)) }
    for command in ["keep doc", "restore doc 3", "release doc 2", "budget doc 0"] {
      _ = output_of(command)
      expect listed_numbers() == [2, 3]
    }

    write_file("doc", lines(0, 43))
    _ = output_of("budget doc 0")
    expect listed_numbers() == [3]
  })
}

test "keep notices that the file is missing, and that it's back" with scenarios {
  with_doc(counted(30), () => {
    _ = output_of("keep doc")
    missing = "the file is missing, so there is nothing to keep\n"
    for _ in 0..2 {
      remove_file("doc")
      expect output_of("keep doc")
        == "large deletion: 30 of 30 lines vanished, so backup 1 is protected\n{missing}"
      expect output_of("release doc 1") == "released backup 1\n"
      expect output_of("keep doc") == missing and read_file("doc") is none
      expect keep(counted(30)) == "backup 1 already has these contents\n"
    }
  })
}

test "keep creates nothing for a file that's missing and has no backups" with scenarios {
  with_doc("", () => {
    has_folder = each(false, true)
    if has_folder { _ = output_of("budget typo 1M") }
    before = disk_snapshot()
    expect run_command("keep typo") == refusal(`"typo": no such file or folder`)
    expect disk_snapshot() == before
    expect is_folder("typo.backups") == has_folder
  })
}

test "keep follows a link, and leaves even a read-only file untouched" with scenarios {
  with_doc("one\n", () => {
    make_link("doc", "link")
    chmod("doc", 0o444)
    before = main_host().run_function(() => io.stat("doc"))

    expect output_of("keep link") == "kept the file as backup 1\n"
    expect output_of("show doc 1") == "one\n"
    expect main_host().run_function(() => io.stat("doc")) == before
  })
}

test "whatever fails, what keep says is kept lasts, and so does the copy from before a deletion"
    with scenarios {
  set_time_limit(120s)
  with_backups(2, budget: room_for_two, () => {
    replace_file("doc", lines(0, 5))
    var output = simulate(() => run_command("keep doc")).stdout
    if each(false, true) { output = output_of("keep doc") }
    power_loss()

    for number in [3, 4] {
      if output.contains("as backup {number}") or output.contains("backup {number} already") {
        expect output_of("show doc {number}") == lines(0, 5)
      }
    }

    _ = output_of("budget doc 0")
    for end in 6..=8 { _ = keep(lines(0, end)) }
    expect output_of("show doc 2") == lines(0, 41)
  })
}
