// What a save, a release or a budget leaves after a kill, a power cut or a failing disk. The tests
// of that for `keep`, `restore`, `prune` and `watch` are with those commands.
import server/scenarios { power_loss, read_file, remove_file, run_command, write_file }
import ../main { room_for_two, with_backups, with_doc }
import ./helpers/commands {
  called_protected, kill_when, listed, listed_numbers, output_of, save, warning,
}
import ./helpers/disk { cut_power, damage_copy, replace_file }
import ./helpers/texts { counted, lines }

// Checks that no number has ever stood for other contents, and adds the backups to `seen`.
fn check_backups(edit seen: Map<Int, Text>) {
  highest = seen.keys().max() else 0
  for number in listed_numbers() {
    contents = output_of("show doc {number}")
    expect seen.has(number) or number > highest
    expect seen.get_or_insert(number, contents) == contents
  }
}

test "whatever fails during a large deletion, the old text survives" with scenarios {
  set_time_limit(120s)
  with_backups(2, budget: room_for_two, () => {
    var seen = Map<Int, Text>()
    check_backups(edit seen)
    outcome = simulate(() => run_command("save doc", input: lines(0, 5)))

    // A power cut may still take the copy of a save that didn't finish, but not free its number.
    new_copy = read_file("doc.backups/3")
    if new_copy is some(contents) {
      expect contents == lines(0, 42)
      seen[3] = contents
    }

    if each(true, false) { power_loss() }

    is_replaced = read_file("doc") == lines(0, 5)
    expect is_replaced or (outcome.exit_code != 0 and read_file("doc") == lines(0, 42))
    if outcome.stdout.starts_with("saved") { expect is_replaced }
    if is_replaced { expect output_of("show doc 3") == lines(0, 42) }
    has_lasted = read_file("doc.backups/3") is not none

    // The user carries on, with no room for anything that isn't protected.
    _ = output_of("budget doc 0")
    for end in 6..=8 {
      _ = save(lines(0, end))
      check_backups(edit seen)
    }

    [protected, _newest] = listed_numbers() else panic("expected two backups: {listed()}")
    expect output_of("show doc {protected}") == lines(0, 42)
    if new_copy is not none and not is_replaced {
      expect protected == if has_lasted { 3 } else { 4 }
    }
  })
}

test "whatever fails, a protected copy stays and a finished command lasts" with scenarios {
  set_time_limit(120s)
  with_doc(lines(0, 40), () => {
    for end in [10, 11, 12, 2, 3] { _ = save(lines(0, end)) }
    command = each("restore doc 2", "budget doc 0", "release doc 4")
    outcome = simulate(() => run_command(command))
    before_power_loss = output_of("list doc")
    power_loss()

    if outcome.exit_code == 0 { expect output_of("list doc") == before_power_loss }
    _ = output_of("budget doc 0")
    expect output_of("show doc 1") == lines(0, 40)
    if command != "release doc 4" { expect output_of("show doc 4") == lines(0, 12) }
  })
}

test "whatever fails, a backup that's called protected stays, even once its text is back"
    with scenarios {
  set_time_limit(120s)
  with_backups(2, budget: room_for_two, () => {
    write_file("doc", lines(100, 140))
    command =
      each("save doc", "keep doc", "restore doc 1", "release doc 9", "budget doc 0", "list doc")
    outcome = simulate(() => run_command(command))

    // No deletion is left for a later command to find.
    write_file("doc", lines(0, 140))
    for end in [141, 142] { _ = save(lines(0, end)) }
    _ = output_of("budget doc 0")
    expect called_protected(outcome.stdout).all(number => listed_numbers().has(number))
  })
}

test "whatever fails as a released deletion is made again, its backup is protected" with scenarios {
  set_time_limit(120s)
  with_doc(counted(40), () => {
    _ = save(counted(5))
    _ = output_of("release doc 1")
    replace_file("doc", counted(40))
    _ = simulate(() => run_command("save doc", input: counted(5)))
    _ = output_of("budget doc 0")
    expect listed()[0].ends_with("(protected)") == (read_file("doc") == counted(5))
  })
}

test "whatever fails as a missing file is saved anew, its loss is recorded" with scenarios {
  set_time_limit(120s)
  with_backups(1, () => {
    remove_file("doc")
    _ = simulate(() => run_command("save doc", input: lines(0, 42)))
    if read_file("doc") is none { _ = output_of("budget doc 1M") }
    expect listed()[0].ends_with("40 of 40 lines vanished (protected)")
  })
}

test "a save that finds its work done by an interrupted one makes it last" with scenarios {
  set_time_limit(120s)
  with_doc("one\n", () => {
    _ = simulate(() => run_command("save doc", input: "two\n"))
    _ = save("two\n")
    power_loss()
    expect read_file("doc") == "two\n"
    expect listed_numbers().map(number => output_of("show doc {number}")).last() == "one\n"
  })
}

test "a save that finds its work done by another program makes it last" with scenarios {
  with_doc("one\n", () => {
    replace_file("doc", "two\n", durable: false)
    expect save("two\n") == "the file already has these contents\n"
    power_loss()
    expect read_file("doc") == "two\n"
  })
}

test "a copy that was added by hand is made to last before a save relies on it" with scenarios {
  with_doc("one\n", () => {
    _ = save("two\n")
    replace_file("doc.backups/2", "two\n", durable: false)
    expect save("six\n") == "saved, and kept the old contents as backup 2\n"
    cut_power(seed: each(0..8))
    expect output_of("show doc 2") == "two\n"

    // It now has a checksum, as a new copy would.
    damage_copy(2, :edited)
    expect run_command("show doc 2").stderr == warning(2)
  })
}

test "a save that was killed doesn't cost the undo of the one before it" with scenarios {
  with_doc("one\n", () => {
    _ = output_of("budget doc 0")
    _ = save("two\n")
    kill_when("save doc", "six\n", () => read_file("doc.backups/2") is not none)
    expect read_file("doc") == "two\n"

    _ = output_of(each("budget doc 0", "release doc 2", "save doc"), "two\n")
    expect output_of("show doc 1") == "one\n"
    _ = save("ten\n")
    expect listed_numbers() == [2]
  })
}

test "a kill and then a power cut never take every backup" with scenarios {
  with_doc("one\n", () => {
    _ = save("two\n")

    // The new copy's name isn't durable yet, and the next command drops the one before it.
    kill_when("save doc", "six\n", () => read_file("doc.backups/2") is not none)
    write_file("doc", "ten\n")
    kill_when("budget doc 0", "", () => read_file("doc.backups/1") is none)
    cut_power(seed: each(0..16))
    expect output_of("show doc 2") == "two\n"
  })
}
