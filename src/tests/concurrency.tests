// Commands that run at the same time as each other, or as another program's write.
import sim
import server/scenarios { check_concurrent, read_file, run_command, write_file }
import ../main { room_for_two, with_backups, with_doc }
import ./helpers/commands { listed_numbers, output_of, save }
import ./helpers/texts { lines }

table Concurrent | arguments: Str {
  save_short     | "save doc --from short"
  save_long      | "save doc --from long"
  keep           | "keep doc"
  restore        | "restore doc 1"
  release        | "release doc 2"
  budget         | "budget doc 0"
  prune          | "prune doc 2"
  show           | "show doc 1"
}

test "two commands at once act as if one ran after the other" (
  first: Concurrent,
  second: Concurrent,
) with scenarios {
  set_time_limit(120s)
  with_backups(2, budget: room_for_two, () => {
    write_file("short", lines(0, 5))
    write_file("long", lines(0, 43))

    // The index has times in it, so the state is read through a command that prints none.
    reads = ["show doc 1", "show doc 2", "show doc 3", "show doc 4", "save doc --from short"]
    check_concurrent(first.arguments, second.arguments, reads: reads.map(read => Text(read)))
  })
}

test "a write by another program during a save is backed up or left alone" with scenarios {
  with_doc("one\n", () => {
    var refusals = 0, overwritten = 0, operation = 0
    loop {
      operation += 1
      edited = "edit {operation}\n"
      _ = save("one\n")
      (outcome, write) = sim.pause_at_file_operation(
        operation,
        1m,
        () => run_command("save doc", input: "two\n"),
        _ => write_file("doc", edited),
      )

      if write is none { break }
      if outcome.exit_code != 0 {
        expect outcome.stderr.contains("changed") and read_file("doc") == edited
        expect not outcome.stdout.contains("saved")
        refusals += 1
      } else if read_file("doc") != edited {
        newest = listed_numbers().last() else panic("a save leaves a backup")
        if output_of("show doc {newest}") != edited { overwritten += 1 }
      }
    }

    // A program that takes no lock can't be seen in the five system calls from the last look at the
    // file to the rename. None of them writes data or waits for the disk.
    expect refusals > 0 and overwritten <= 5
  })
}
