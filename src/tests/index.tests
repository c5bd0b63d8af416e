// An index that's damaged, missing or from an earlier build.
import server/scenarios { read_file, remove_file, run_command, write_file }
import ../main { with_doc }
import ./helpers/commands {
  listed, listed_numbers, output_of, over_budget, partly_pruned, refusal, save, why_undo,
}
import ./helpers/disk { damage_copy }
import ./helpers/texts { lines }

test "a save that can't keep a backup leaves the file alone" with scenarios {
  with_doc("one\n", () => {
    _ = save("two\n")
    write_file("doc.backups/index.json", each("", `{"last_number":-1}`))
    damaged = run_command("save doc", input: "six\n")
    expect damaged.exit_code == 1 and damaged.stderr.contains("index.json is damaged")

    write_file("doc.backups/index.json", "\{\"last_number\":{Int.max_value()}}")
    expect run_command("save doc", input: "six\n") == refusal("the backup numbers have run out")
    expect read_file("doc") == "two\n"
  })
}

test "without the index, every copy is protected and the numbers carry on" with scenarios {
  with_doc(lines(0, 10), () => {
    for end in 11..=21 { _ = save(lines(0, end)) }
    remove_file("doc.backups/index.json")
    write_file("doc.backups/012", "not a backup")

    expect not output_of("budget doc 0").contains("dropped")
    expect listed()[9] == "10 95 B 19 +1 -0 missing from the index (protected)"
    expect save(lines(0, 22)).starts_with("saved, and kept the old contents as backup 12\n")
    _ = output_of("release doc 2 3 4 5 6 7 8 9 10")
    expect listed_numbers() == [1, 11, 12] and read_file("doc.backups/012") == "not a backup"
  })
}

test "copies that were taken in are thinned like any others once they're released" with scenarios {
  with_doc("a\nb\nc\nd\ne\nf\ng\nh\n", () => {
    for at, contents in ["a\n", "a\nb\nc\nd\n", "a\nb\nc\nd\ne\n", "a\nb\nc\nd\ne\nf\ng\n"] {
      write_file("doc.backups/{at + 1}", contents)
    }

    expect output_of("release doc 1 2 3 4")
      == "released backup 1\nreleased backup 2\nreleased backup 3\nreleased backup 4\n"
    expect output_of("budget doc 16")
      == "dropped backup 3 to meet the budget\ndropped backup 2 to meet the budget\n"
    expect output_of("keep doc") == """
      kept the file as backup 5
      dropped backup 1 to meet the budget
      {over_budget(30, budget: 16)}

      """
    expect run_command("prune doc 5") == partly_pruned([], [(4, why_undo)])
    expect run_command("save doc.backups/4", input: "x\n")
      == refusal("doc.backups/4 is part of another file's backups")
  })
}

test "an index from before checksums still has its copies' sizes checked" with scenarios {
  with_doc("two\n", () => {
    write_file("doc.backups/1", "one\n")
    backup = `{"number":1,"kept_at":"2027-01-06T09:00:00Z","size":4}`
    write_file("doc.backups/index.json", "\{\"last_number\":1,\"backups\":[{backup}]}")
    expect run_command("show doc 1").stdout == "one\n"
    damage_copy(1, :cut_short)
    expect run_command("show doc 1").stderr.contains("has changed since it was kept")
  })
}
