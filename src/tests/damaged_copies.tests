// Copies that have changed since they were kept, or that can't be read, in every command.
import server/scenarios { CommandResult, read_file, remove_file, run_command, write_file }
import ../main { room_for_two, with_backups, with_doc }
import ./helpers/commands {
  called_protected, keep, kill_when, listed_numbers, output_despite, output_of, partly_pruned,
  refusal, removals, save, warning, why_damaged, why_protected,
}
import ./helpers/disk { Damage, chmod, damage_copy, names_in, put_back, remove_tree }
import ./helpers/texts { LineCount, Reordering, counted, lines }
import ./model { lines_not_in }

test "a copy that has changed is never shown or restored" with scenarios {
  with_doc(lines(0, 100), () => {
    for end in [101, 102] { _ = save(lines(0, end)) }
    damage_copy(1)
    expect run_command(each("show doc 1", "restore doc 1"))
      == CommandResult { exit_code: 1, stderr: warning(1) }
    expect read_file("doc") == lines(0, 102)

    // It holds up nothing else, and counts again once it's put back.
    expect output_of("show doc 2") == lines(0, 101)
    _ = save(lines(0, 103))
    put_back(1, lines(0, 100))
    expect listed_numbers() == [1, 2, 3]
  })
}

test "the listing has every row, and its counts lead from one good copy to the next"
    with scenarios {
  with_doc(lines(0, 40), () => {
    for end in [41, 43, 46, 6] { _ = save(lines(0, end)) }
    for number in [2, 4] { damage_copy(number) }
    expect run_command("list doc") == CommandResult {
      exit_code: 1,
      stderr: warning(2) + warning(4),
      stdout: """
        backup  kept at               size  lines  added  lost
             1  2027-03-01 09:00:00  200 B     40     +3    -0
             2  2027-03-01 09:00:00  205 B      ?      ?     ?  damaged
             3  2027-03-01 09:00:00  215 B     43     +0   -37  large deletion: 37 of 43 lines vanished (not protected yet)
             4  2027-03-01 09:00:00  230 B      ?      ?     ?  damaged; large deletion: 40 of 46 lines vanished (protected)
          file                        30 B      6
        backups use 850 B, within the budget of 10.0 MiB

        """,
    }
  })
}

test "a damaged newest copy stops neither a save nor the restore of a good one" with scenarios {
  with_doc(counted(12), () => {
    write_file("doc.backups/1", counted(10))
    write_file("doc.backups/2", counted(11))
    damage_copy(2, :appended)

    // An earlier build wrote this index.
    write_file(
      "doc.backups/index.json",
      `{"budget":10485760,"last_number":2,"backups":[{"number":1,`
        + `"kept_at":"2027-01-06T09:23:38.134306Z","size":21,"checksum":2649606823,`
        + `"comparison":{"with_backup":[2,{"added":1,"lost":0,"lines_before":10,`
        + `"bytes_before":21,"bytes_after":24,"bytes_gone":0}]},"is_protected":false},{"number":2,`
        + `"kept_at":"2027-01-06T09:23:38.138360Z","size":24,"checksum":2428753559,`
        + `"comparison":{"with_file":{"added":1,"lost":0,"lines_before":11,"bytes_before":24,`
        + `"bytes_after":27,"bytes_gone":0}},"is_protected":false}],"undo_number":2}`,
    )

    kept = "saved, and kept the old contents as backup"
    expect output_despite(2, "save doc", counted(13)) == "{kept} 3\n"
    expect output_despite(2, "restore doc 1") == "{kept} 4\n"
    expect read_file("doc") == counted(10)
    expect run_command("show doc 2") == CommandResult { exit_code: 1, stderr: warning(2) }
  })
}

test "a save adds a backup if the newest is damaged, whichever the file matches" with scenarios {
  with_backups(2, budget: room_for_two, () => {
    damage_copy(2)
    contents = lines(0, each(40, 41))
    write_file("doc", contents)
    expect output_despite(2, "save doc", lines(0, 43)).contains("old contents as backup 3\n")
    expect output_of("show doc 3") == contents
  })
}

test "keep replaces a damaged newest copy, and the latest save can still be undone" with scenarios {
  with_doc(lines(0, 40), () => {
    _ = output_of("budget doc 0")
    for end in [40, 41] { _ = keep(lines(0, end)) }
    damage_copy(2)
    expect output_despite(2, "keep doc").starts_with("kept the file as backup 3\n")
    expect output_of("show doc 1") == lines(0, 40) and output_of("show doc 3") == lines(0, 41)
  })
}

test "the good backup before a kept one stays, whenever the one between them is damaged"
    with scenarios {
  with_doc(lines(0, 40), () => {
    for end in [40, 41] { _ = keep(lines(0, end)) }
    write_file("doc", lines(0, 42))
    if each(true, false) { _ = output_of("keep doc") }
    damage_copy(2)
    expect run_command("keep doc").exit_code == 0
    expect not output_despite(2, "budget doc 0").contains("dropped")

    put_back(2, lines(0, 41))
    _ = output_of("budget doc 0")
    expect listed_numbers() == [2, 3]
  })
}

test "a damaged copy that's put back still undoes the latest save" with scenarios {
  with_backups(2, budget: room_for_two, () => {
    damage_copy(2)
    kill_when("save doc", "never saved\n", () => read_file("doc.backups/3") is not none)
    put_back(2, lines(0, 41))
    _ = output_of("budget doc 0")
    expect listed_numbers() == [2, 3]
  })
}

test "a damaged copy stays and counts at its recorded size, until it's put back" with scenarios {
  with_backups(2, budget: room_for_two, () => {
    damage_copy(1)
    for end in [43, 44] {
      expect output_despite(1, "save doc", lines(0, end)).contains("dropped backup {end - 41} ")
      expect read_file("doc") == lines(0, end)
    }

    put_back(1, lines(0, 40))
    expect listed_numbers() == [1, 4] and not output_of("list doc").contains("protected")
    expect output_of("budget doc 400") == "dropped backup 1 to meet the budget\n"
  })
}

test "a backup isn't dropped for being like a neighbor that has changed" with scenarios {
  with_doc(lines(0, 40), () => {
    for end in [50, 51, 70, 75, 90] { _ = save(lines(0, end)) }

    // The budget would have dropped 2 for being like 3. Of the good copies, 4 and 5 are closest.
    damage_copy(3)
    expect output_despite(3, "budget doc 1400") == "dropped backup 4 to meet the budget\n"
    expect [1, 2, 3, 5].all(number => read_file("doc.backups/{number}") is not none)
  })
}

test "a deletion is measured against the last good copy" with scenarios {
  with_doc(lines(0, 100), () => {
    for end in [101, 102] { _ = save(lines(0, end)) }
    damage_copy(2)
    write_file("doc", "")
    output = output_despite(2, each("save doc", "budget doc 0", "release doc 2"), "x")
    expect output.starts_with("large deletion: 100 of 100 lines vanished, so backup 1 is protected")

    remove_file("doc.backups/2")
    _ = output_of("budget doc 0")
    expect output_of("show doc 1") == lines(0, 100)
  })
}

test "the good copy from before a damaged one takes over its protection, until it's released"
    with scenarios {
  with_doc(lines(0, 90), () => {
    for end in [99, 100, 10, 11] { _ = save(lines(0, end)) }
    damage_copy(3)

    // Nothing has met the damage yet, and the release covers what the listing showed.
    expect output_despite(3, "release doc 2") == """
      large deletion: 89 of 99 lines vanished, so backup 2 is protected
      released backup 2

      """

    // The deletion has been released, so it doesn't pass on to the copy before that.
    expect output_despite(3, "budget doc 1100") == "dropped backup 2 to meet the budget\n"
    put_back(3, lines(0, 100))
    expect listed_numbers() == [1, 3, 4] and called_protected(output_of("list doc")) == [3]
  })
}

test "a scramble is found across a damaged copy, which stays even once it's released"
    with scenarios {
  with_backups(1, () => {
    sorted = Reordering.reverse_first(40).apply(lines(0, 41))
    for ending in ["", "the end\n"] { _ = save(sorted + ending) }
    damage_copy(2)
    expect output_despite(2, "budget doc 0").starts_with("scrambled: 40 of 40 lines changed order")
    expect output_despite(2, "release doc 2").starts_with("released backup 2\nbackups use 610 B")
  })
}

test "a deletion that followed a damaged copy is found once that's put back" with scenarios {
  with_doc(lines(0, 10), () => {
    for end in [100, 101] { _ = save(lines(0, end)) }

    // The index may still have it leading to a later copy that has gone.
    if each(false, true) {
      _ = save(lines(0, 102))
      remove_file("doc.backups/3")
    }

    damage_copy(2)
    write_file("doc", lines(0, 11))
    expect not output_despite(2, "save doc", lines(0, 12)).contains("protected")

    put_back(2, lines(0, 100))
    expect output_of("budget doc 0").starts_with("large deletion: 89 of 100 lines vanished")
    expect listed_numbers() is [2, _]
  })
}

test "prune leaves a damaged copy, which is a failure only if it's an older one" with scenarios {
  with_backups(5, () => {
    damage = each(Damage.all)
    damage_copy(2, damage)
    expect run_command("prune doc 4") == partly_pruned([1, 3], [(2, why_damaged(2))])
    expect run_command("prune doc 4") == partly_pruned([], [(2, why_damaged(2))])

    remove_tree("doc.backups/2")
    damage_copy(5, damage)
    expect output_despite(5, "prune doc 4") == "there are no backups before 4\n"
  })
}

test "prune finds a deletion across damaged copies before it removes the good one" with scenarios {
  with_backups(3, () => {
    for end in [5, 6] { _ = save(lines(0, end)) }
    for number in [3, 4] { damage_copy(number) }
    expect run_command("prune doc 5") == CommandResult {
      ..partly_pruned([], [(3, why_damaged(3)), (4, why_damaged(4)), (2, why_protected)]),
      stdout: "large deletion: 36 of 41 lines vanished, so backup 2 is protected\n{removals([1])}",
    }

    expect output_of("show doc 2") == lines(0, 41)
  })
}

// A version of a document has this many lines and one more, and a line that's its own.
data Version { count: LineCount, is_damaged: Bool, damage: Damage }

test "whichever copies are damaged, and however, the good ones can be found, restored and kept" (
  versions: [Version; 5],
) with scenarios {
  set_time_limit(120s)
  texts = List.filled_by(5, at => lines(0, versions[at].count + 1) + "v{at}\n") + ["the file\n"]
  with_doc(texts[0], () => {
    for text in texts[1..] { _ = save(text) }
    var good = List<Int>(), damaged = List<Int>()
    for at, version in versions {
      if version.is_damaged {
        damage_copy(at + 1, version.damage)
        damaged.push(at + 1)
      } else {
        good.push(at + 1)
      }
    }

    listing = run_command("list doc")
    expect listing.stderr == damaged.map(number => warning(number)).join("")
    expect listing.exit_code == if damaged.is_empty() { 0 } else { 1 }
    rows = listing.stdout.lines()
    expect rows.size == 8 and damaged.all(number => rows[number].contains("?  damaged"))

    // Each command has its usual outcome, and names no copy twice.
    commands =
      good.first_items(1).map(number => "restore doc {number}") + ["save doc", "budget doc 0"]
    for command in commands {
      outcome = run_command(command, input: "new\n")
      named = damaged.filter(number => outcome.stderr.contains(warning(number)))
      expect outcome.exit_code == 0 and outcome.stderr.lines().size == named.size
    }

    expect read_file("doc") == "new\n"
    names = names_in("doc.backups")
    expect damaged.all(number => names.has("{number}"))

    // Where text vanished across damaged copies, the good one from before them has stayed.
    for at, number in good {
      next = good.get(at + 1) else 6
      counts = "+{lines_not_in(texts[next - 1], texts[number - 1])}"
      lost = lines_not_in(texts[number - 1], texts[next - 1])
      expect rows[number].words().list().join(" ").contains("{counts} -{lost}")
      if lost >= 20 { expect output_of("show doc {number}") == texts[number - 1] }
    }
  })
}

test "a damaged copy that becomes unreadable doesn't stop a save" with scenarios {
  with_backups(2, budget: room_for_two, () => {
    damage_copy(2)
    _ = output_despite(2, "budget doc 1M")
    chmod("doc.backups/2", 0)
    expect output_despite(2, "save doc", lines(0, 43)).starts_with("saved")
  })
}

test "an unreadable copy that holds up the thinning doesn't hold up saves" with scenarios {
  with_backups(2, budget: room_for_two, () => {
    chmod("doc.backups/1", 0)
    for end in [43, 44] {
      outcome = run_command("save doc", input: lines(0, end))
      expect outcome.stderr.contains("denied") and read_file("doc") == lines(0, end)
    }
  })
}

test "prune goes on past an unreadable copy, which still doesn't hold up saves" with scenarios {
  with_backups(6, () => {
    chmod("doc.backups/3", 0)
    why = `it and its neighbors have to be read first: "doc.backups/3": access is denied`
    expect run_command("prune doc 6") == partly_pruned([1, 5], [(2, why), (3, why), (4, why)])
    expect save(lines(0, 47)) == "saved, and kept the old contents as backup 7\n"

    chmod("doc.backups/3", 0o400)
    expect output_of("prune doc 6") == removals([2, 3, 4])
  })
}

test "a command that an unreadable copy stops still names the damaged one that it met"
    with scenarios {
  with_backups(4, () => {
    damage_copy(2)
    _ = output_despite(2, "release doc 1")
    chmod("doc.backups/4", 0)
    command = each("save doc", "list doc", "release doc 3", "prune doc 3")
    expect run_command(command) == CommandResult {
      exit_code: 1,
      stderr: warning(2) + refusal(`"doc.backups/4": access is denied`).stderr,
    }
  })
}
