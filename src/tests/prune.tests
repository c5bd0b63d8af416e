// `prune`. Its tests with damaged or missing copies are with those subjects.
import server/scenarios { main_host, power_loss, read_file, remove_file, run_command, write_file }
import ../main { with_backups, with_doc }
import ../stamp { stamp_of }
import ./helpers/commands {
  called_protected, listed_numbers, output_of, partly_pruned, refusal, removals, save, why_damaged,
  why_protected, why_undo,
}
import ./helpers/disk {
  cut_power, damage_copy, disk_snapshot, fail_change_after, make_link, remove_tree, replace_file,
  set_free_bytes,
}
import ./helpers/texts { Reordering, lines }
import ./helpers/watcher { start_watching }

test "prune removes the backups before a number, and the rest keep theirs" with scenarios {
  with_doc("a\n", () => {
    for contents in ["a\nb\n", "a\nb\nc\n", "a\nb\nc\nd\n"] { _ = save(contents) }
    expect run_command("prune doc 9") == refusal("there is no backup 9")
    expect output_of("prune doc 3") == "removed backup 1\nremoved backup 2\n"
    expect output_of("prune doc 3") == "there are no backups before 3\n"
    expect run_command("show doc 2") == refusal("there is no backup 2")
    expect output_of("restore doc 3") == "saved, and kept the old contents as backup 4\n"
  })
}

test "the budget plays no part in a prune" with scenarios {
  with_backups(5, budget: 0, () => {
    expect output_of("prune doc 2") == removals([1])
    expect listed_numbers() == [2, 3, 4, 5] and output_of("list doc").contains("over the budget")
  })
}

test "prune fails as show does, and changes nothing, unless its backup is good" with scenarios {
  with_backups(4, () => {
    remove_file("doc.backups/2")
    damage_copy(3)
    for name in ["doc", "new"] { write_file(name, "") }
    before = disk_snapshot()

    for operands in ["doc 2", "doc 3", "doc 5", "new 1", "typo 1", "no/folder 1"] {
      outcome = run_command("prune {operands}")
      expect outcome.exit_code == 1 and outcome == run_command("show {operands}")
    }

    for operands in ["doc", "doc 0"] { expect run_command("prune {operands}").exit_code == 2 }
    expect disk_snapshot() == before
  })
}

test "prune leaves a protected backup until it's released" with scenarios {
  with_backups(1, () => {
    spoiled = each(lines(0, 10), Reordering.reverse_first(40).apply(lines(0, 41)))
    for ending in ["", "a\n", "a\nb\n"] { _ = save(spoiled + ending) }
    expect run_command("prune doc 4") == partly_pruned([1, 3], [(2, why_protected)])
    expect run_command("prune doc 4") == partly_pruned([], [(2, why_protected)])
    expect output_of("show doc 2") == lines(0, 41)

    _ = output_of("release doc 2")
    expect output_of("prune doc 4") == removals([2])
  })
}

test "prune works beside watch, and leaves the backup that undoes the latest save" with scenarios {
  with_backups(2, () => {
    var watcher = start_watching("doc")
    expect run_command("prune doc 3") == partly_pruned([1], [(2, why_undo)])

    write_file("doc", lines(0, 43))
    if each(true, false) { scenarios.wait(3s) }
    expect output_of("prune doc 3") == removals([2])
    expect watcher.stop() == "doc: kept the file as backup 4\n" and listed_numbers() == [3, 4]
  })
}

test "prune follows a link, and leaves the file untouched or missing" with scenarios {
  with_backups(3, () => {
    make_link("doc", "link")
    before = main_host().run_function(() => stamp_of("doc"))

    expect output_of("prune link 2") == removals([1])
    expect main_host().run_function(() => stamp_of("doc")) == before

    remove_file("doc")
    expect output_of("prune link 3")
      == "large deletion: 42 of 42 lines vanished, so backup 3 is protected\n{removals([2])}"
    expect read_file("doc") is none
  })
}

test "whichever change to the disk fails, prune says what it removed and what it left"
    with scenarios {
  with_backups(1, () => {
    var refused = List<Int>()
    for passing in 0..12 {
      older = [1, 2, 3].map(number => 3 * passing + number)
      for number in older { _ = save(lines(0, 41 + number)) }
      fail_change_after(passing)
      command = "prune doc {older[2] + 1}"
      outcome = run_command(command)
      fail_change_after(none)

      left = older.filter(number => listed_numbers().has(number))
      expect outcome.stdout == removals(older.filter(number => not left.has(number)))
      if not left.is_empty() {
        expect outcome.exit_code == 1 and output_of(command) == removals(left)
      }

      if left is [number] {
        expect outcome.stderr.starts_with(
          "keepsave: left backup {number}: \"doc.backups/{number}\": "
        )
        refused.push(number - 3 * passing)
      }
    }

    expect refused == [1, 2, 3]
  })
}

test "prune frees a full disk, and calls nothing protected that it couldn't record" with scenarios {
  with_doc(lines(0, 1000), () => {
    for end in [1001, 1002, 5, 6] { _ = save(lines(0, end)) }
    damage_copy(3)
    set_free_bytes(0)
    why = "a large deletion or a scramble followed it"
    expect run_command("prune doc 4") == partly_pruned([1], [(3, why_damaged(3)), (2, why)])
    expect called_protected(run_command("list doc").stdout) == [2, 3]
  })
}

test "whatever fails during a prune, the rest stay, and another prune finishes it" with scenarios {
  set_time_limit(120s)
  with_backups(1, () => {
    for end in 10..=14 { _ = save(lines(0, end)) }
    outcome = simulate(() => run_command("prune doc 5"))
    power_loss()
    if outcome == partly_pruned([1, 3, 4], [(2, why_protected)]) {
      expect listed_numbers() == [2, 5, 6]
    }

    remaining = listed_numbers().filter(number => number is 1 | 3 | 4)
    expect run_command("prune doc 5") == partly_pruned(remaining, [(2, why_protected)])
    expect listed_numbers() == [2, 5, 6] and read_file("doc") == lines(0, 14)
    expect save(lines(0, 15)) == "saved, and kept the old contents as backup 7\n"
  })
}

test "a copy that was put back by hand is made to last before a prune relies on it" with scenarios {
  with_backups(2, () => {
    remove_tree("doc.backups/2")
    replace_file("doc.backups/2", lines(0, 41), durable: false)
    expect output_of("prune doc 2") == removals([1])
    cut_power(seed: each(0..8))
    expect listed_numbers() == [2] and output_of("show doc 2") == lines(0, 41)
  })
}
