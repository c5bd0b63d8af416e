// The budget, and which backups it drops.
import server/scenarios { read_file, run_command, write_file }
import ../main { room_for_two, with_backups, with_doc }
import ./helpers/commands { fail_to_save, listed, listed_numbers, output_of, over_budget, save }
import ./helpers/disk { chmod, set_free_bytes }
import ./helpers/texts { lines }

test "near duplicates go first, and new neighbors are measured again" with scenarios {
  with_doc(lines(0, 40), () => {
    for end in [60, 61, 63, 90, 91] { _ = save(lines(0, end)) }
    expect output_of("budget doc 1570") == ""

    // 2 and 3 are the closest pair, and 3 is also close to its other neighbor.
    expect output_of("budget doc 1569") == "dropped backup 3 to meet the budget\n"
    expect listed()[1] == "2 300 B 60 +3 -0"
    expect output_of("budget doc 1K") == "dropped backup 2 to meet the budget\n"
    expect listed_numbers() == [1, 4, 5] and read_file("doc.backups/2") is none
    expect run_command("budget doc lots").exit_code == 2
  })
}

test "frequent saves don't push out the copy from before a large deletion" with scenarios {
  with_doc(lines(0, 100), () => {
    _ = output_of("budget doc 200")
    for end in 10..20 { _ = save(lines(0, end)) }
    expect save(lines(0, 20)) == """
      saved, and kept the old contents as backup 11
      dropped backup 10 to meet the budget
      {over_budget(595, budget: 200)}

      """
    expect output_of("show doc 1") == lines(0, 100)

    expect output_of("release doc 1") == "released backup 1\ndropped backup 1 to meet the budget\n"
    expect listed_numbers() == [11]
  })
}

test "a lower budget frees a full disk, even with a deletion to record" with scenarios {
  with_doc(lines(0, 1000), () => {
    for end in [1001, 1002] { _ = save(lines(0, end)) }
    write_file("doc", "")
    set_free_bytes(0)
    expect output_of("budget doc 0").starts_with("dropped backup 1 to meet the budget\n")
    expect listed() is [row, _] and row.ends_with("1,001 of 1,001 lines vanished (protected)")
  })
}

test "saves that keep failing don't pile up copies" with scenarios {
  with_backups(2, budget: room_for_two, () => {
    chmod("doc", 0o444)
    for _ in 0..10 {
      expect run_command("save doc", input: "x").stderr.contains("denied")
    }

    // That's the undo of the last save that finished, and one spare that the others used again.
    expect listed_numbers() == [2, 3]
  })
}

test "failing saves don't pile up copies of a file that's edited in between" with scenarios {
  with_backups(2, budget: room_for_two, () => {
    for end in 43..53 {
      write_file("doc", lines(0, end))
      fail_to_save()
    }

    expect listed_numbers() == [11, 12]
  })
}
