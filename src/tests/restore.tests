// `restore`.
import server/scenarios { power_loss, read_file, run_command, write_file }
import ../main { with_backups, with_doc }
import ./helpers/commands { listed_numbers, output_of, over_budget, refusal, save }
import ./helpers/disk { use_up_numbers }
import ./helpers/texts { lines }

test "a restore keeps what it replaces" with scenarios {
  with_doc("one\n", () => {
    _ = save("two\n")
    expect output_of("restore doc 1") == "saved, and kept the old contents as backup 2\n"
    expect read_file("doc") == "one\n" and output_of("show doc 2") == "two\n"
    expect run_command("restore doc 3") == refusal("there is no backup 3")
    expect listed_numbers() == [1, 2]
  })
}

test "a restore that fails leaves the backup that it was asked for" with scenarios {
  with_backups(2, budget: 0, () => {
    use_up_numbers()
    for _ in 0..2 {
      expect run_command("restore doc 1") == refusal("the backup numbers have run out")
      expect output_of("show doc 1") == lines(0, 40)
    }

    expect output_of("budget doc 0").starts_with("dropped backup 1 to meet the budget\n")
  })
}

test "once a restore has replaced the file, its backup may go" with scenarios {
  with_backups(2, budget: 0, () => {
    expect output_of("restore doc 1") == """
      saved, and kept the old contents as backup 3
      dropped backup 2 to meet the budget
      dropped backup 1 to meet the budget
      {over_budget(210, budget: 0)}

      """
    expect read_file("doc") == lines(0, 40)
  })
}

test "a restore that has nothing to replace leaves its backup" with scenarios {
  with_backups(2, budget: 0, () => {
    write_file("doc", lines(0, 40))
    expect output_of("restore doc 1") == """
      the file already has these contents
      {over_budget(405, budget: 0)}

      """
    expect listed_numbers() == [1, 2]
  })
}

test "whatever fails, and however often, a restore's text is in the file or still in its backup"
    with scenarios {
  set_time_limit(120s)
  with_backups(2, budget: 0, () => {
    simulate(() => for _ in 0..2 { _ = run_command("restore doc 1") })
    power_loss()
    expect read_file("doc") == lines(0, 40) or run_command("show doc 1").stdout == lines(0, 40)
  })
}
