// `list` and `show`.
import server/scenarios { remove_file, run_command, write_file }
import ../main { with_backups, with_doc }
import ./helpers/commands { listed, output_of, refusal, save }
import ./helpers/disk { disk_snapshot, is_folder }
import ./helpers/texts { lines }

test "the listing shows the lines added and lost after each backup" with scenarios {
  with_doc("a\nb\nc\n", () => {
    expect listed() == ["file 6 B 3"]
    _ = save("a\nb\nc\nd\ne\n")
    _ = save("a\nB\nc\nd\n")
    expect output_of("list doc") == """
      backup  kept at              size  lines  added  lost
           1  2027-03-01 09:00:00   6 B      3     +2    -0
           2  2027-03-01 09:00:00  10 B      5     +1    -2
        file                        8 B      4
      backups use 16 B, within the budget of 10.0 MiB

      """
  })
}

test "the listing follows changes that other programs made" with scenarios {
  with_doc("a\n", () => {
    for contents in ["a\nb\n", "a\nb\nc\n", "a\nb\nc\nd\n"] { _ = save(contents) }
    remove_file("doc.backups/2")
    write_file("doc", "a\nb\nx\ny\n")
    expect listed() == ["1 2 B 1 +2 -0", "3 6 B 3 +2 -1", "file 8 B 4"]
    expect run_command("list x") == refusal(`"x": no such file or folder`)
  })
}

test "the listing doesn't call a backup protected until that's recorded" with scenarios {
  with_doc(lines(0, 100), () => {
    _ = save(lines(0, 101))
    write_file("doc", "")
    expect listed()[0].ends_with("100 of 100 lines vanished (not protected yet)")
    _ = output_of("budget doc 1M")
    expect listed()[0].ends_with("100 of 100 lines vanished (protected)")
  })
}

test "list and show change nothing, even when there's something to notice" with scenarios {
  with_backups(2, () => {
    write_file("doc", "")
    remove_file("doc.backups/1")
    write_file("new", "")
    before = disk_snapshot()

    for command in ["list doc", "show doc 2", "list new"] { _ = output_of(command) }
    expect disk_snapshot() == before
    expect not is_folder("new.backups")
  })
}
