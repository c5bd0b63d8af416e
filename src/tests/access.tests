// Whose backups a command may read or change.
import server/scenarios { read_file, run_command, write_file }
import ../main { room_for_two, with_backups, with_doc }
import ./helpers/commands { listed_numbers, output_of, refusal, save }
import ./helpers/disk { chmod, disk_snapshot, give_to_another_user, make_link, names_in }
import ./helpers/texts { lines }

test "a save can't overwrite or add to another file's backups" with scenarios {
  with_doc("one\n", () => {
    _ = save("two\n")
    make_link("doc.backups", "folder")
    make_link("doc.backups/1", "copy")

    path = each("doc.backups/1", "doc.backups/2", "doc.backups/index.json", "folder/1", "copy")
    outcome = run_command("save {path}", input: "x")
    expect outcome.exit_code == 1 and outcome.stderr.ends_with("part of another file's backups\n")
    expect output_of("show doc 1") == "one\n" and listed_numbers() == [1]

    // Elsewhere, those are names like any other.
    _ = output_of("save {each("1", "index.json")}", "x")
  })
}

test "every command refuses a folder of backups that another user planted" with scenarios {
  with_doc("one\n", () => {
    write_file("/tmp/doc", "mine\n")
    write_file("/tmp/doc.backups/1", "theirs\n")
    chmod("/tmp", 0o1777)
    give_to_another_user("/tmp/doc.backups")

    (denied, not_owner) =
      (`"/tmp/doc.backups": access is denied`, "/tmp/doc.backups belongs to another user")
    (command, message) = each(
      ("save /tmp/doc", not_owner),
      ("keep /tmp/doc", not_owner),
      ("list /tmp/doc", denied),
      ("show /tmp/doc 1", denied),
      ("restore /tmp/doc 1", not_owner),
      ("release /tmp/doc 1", not_owner),
      ("budget /tmp/doc 0", not_owner),
      ("prune /tmp/doc 1", not_owner),
    )

    outcome = run_command(command)
    expect outcome.exit_code == 1 and outcome.stdout == ""
    expect outcome.stderr.ends_with("keepsave: {message}\n")
    expect read_file("/tmp/doc") == "mine\n"
    expect names_in("/tmp/doc.backups") == ["1"]
  })
}

test "another user's backups can be read by root, but not changed" with scenarios {
  with_backups(2, budget: room_for_two, () => {
    give_to_another_user("doc.backups")
    write_file("doc", "")
    before = disk_snapshot()

    command =
      each("save doc", "keep doc", "restore doc 1", "release doc 1", "budget doc 0", "prune doc 2")
    expect run_command(command, input: "x") == refusal("doc.backups belongs to another user")
    expect disk_snapshot() == before
    expect listed_numbers() == [1, 2] and output_of("show doc 1") == lines(0, 40)
  })
}
