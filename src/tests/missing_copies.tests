// Copies that are removed or moved away by hand, and the judging of the good ones beside them.
import server/scenarios { CommandResult, remove_file, run_command, write_file }
import ../main { with_doc }
import ./helpers/commands {
  called_protected, listed, listed_numbers, output_despite, output_of, over_budget, partly_pruned,
  refusal, removals, rows_of, save, why_protected,
}
import ./helpers/disk { chmod, damage_copy, put_back, rename, set_unmet_budget, use_up_numbers }
import ./helpers/texts { LineCount, counted, lines }

test "a number stays used after its copy is removed by hand" with scenarios {
  with_doc("one\n", () => {
    _ = save("two\n")
    remove_file("doc.backups/1")
    expect run_command("show doc 1") == refusal("there is no backup 1")
    expect save("six\n") == "saved, and kept the old contents as backup 2\n"
  })
}

test "moving a damaged copy away doesn't cost the last good one" with scenarios {
  with_doc(counted(100), () => {
    for count in [101, 10, 11, 12] { _ = save(counted(count)) }
    damage_copy(2, :cut_short)
    mishap = "large deletion: 90 of 100 lines vanished"
    expect rows_of(run_command("list doc").stdout)[0].ends_with("{mishap} (not protected yet)")

    rename("doc.backups/2", "damaged")
    expect listed()[0].ends_with("{mishap} (not protected yet)")
    outcome = run_command(each("budget doc 100", "prune doc 4"))
    expect outcome.stdout.starts_with("{mishap}, so backup 1 is protected\n")
    expect output_of("show doc 1") == counted(100)
  })
}

test "the copies on either side of one that's removed by hand are judged once" with scenarios {
  with_doc(counted(30), () => {
    for count in [31, 3, 4, 5] { _ = save(counted(count)) }
    remove_file("doc.backups/2")
    protected = "large deletion: 27 of 30 lines vanished, so backup 1 is protected"
    if each(true, false) {
      expect output_of("budget doc 0") == """
        {protected}
        dropped backup 3 to meet the budget
        {over_budget(89, budget: 0)}

        """
    } else {
      expect run_command("prune doc 4") == CommandResult {
        ..partly_pruned([], [(1, why_protected)]),
        stdout: "{protected}\n{removals([3])}",
      }

      expect output_of("release doc 1") == "released backup 1\n"
      expect output_of("prune doc 4") == removals([1])
    }
  })
}

test "removing a copy protects nothing if no text vanished across it" with scenarios {
  with_doc(counted(30), () => {
    for count in 31..=33 { _ = save(counted(count)) }
    remove_file("doc.backups/2")
    expect output_of("prune doc 3") == removals([1])
  })
}

test "a release lasts when the damaged copy is moved away, whichever neighbor has gone since"
    with scenarios {
  with_doc(lines(0, 38), () => {
    for end in [42, 43, 10, 9, 8] { _ = save(lines(0, end)) }
    damage_copy(3)
    expect output_despite(3, "release doc 2").ends_with("released backup 2\n")
    (budget, left): (Int, List<Int>) = each((700, [1, 2, 5]), (500, [1, 5]))
    _ = output_despite(3, "budget doc {budget}")
    remove_file("doc.backups/3")
    expect listed_numbers() == left
    _ = output_of("budget doc 0")
    expect listed_numbers() == [5]
  })
}

test "a copy that's put back is judged across one that was moved away meanwhile" with scenarios {
  (counts, moved, returned, protected) =
    each(([40, 41, 5, 40, 41], 2, 3, 1), ([5, 40, 41, 5, 6], 3, 2, 2))
  with_doc(lines(0, counts[0]), () => {
    for end in counts[1..] { _ = save(lines(0, end)) }
    for number in [2, 3] { damage_copy(number, :cut_short) }
    expect run_command("release doc 1").stdout == "backup 1 wasn't protected\n"
    remove_file("doc.backups/{moved}")
    if each(true, false) { expect output_despite(returned, "budget doc 1M") == "" }

    put_back(returned, lines(0, counts[returned - 1]))
    expect called_protected(output_of("budget doc 0")) == [protected]
  })
}

test "what the budget drops causes no judging, even if the command then fails" with scenarios {
  // No save is a large deletion, but two together are. Backup 2 goes first.
  with_doc(lines(0, 200), () => {
    for end in [190, 178, 159, 148, 135, 120, 119] { _ = save(lines(0, end)) }
    command = if each(true, false) {
      set_unmet_budget(4800)
      use_up_numbers()
      "save doc"
    } else {
      set_unmet_budget(0)
      chmod("doc.backups/5", 0)
      each("save doc", "budget doc 0")
    }

    outcome = run_command(command, input: lines(0, 118))
    expect outcome.exit_code == 1 and outcome.stdout.starts_with("dropped backup 2 ")
    chmod("doc.backups/5", 0o400)
    expect listed()[0] == "1 1000 B 200 +0 -22"
  })
}

// What becomes of a copy. The last three begin with damage.
type Fate = stays_good | removed | stays_damaged | moved_away | put_back

test "whichever copies go by hand, the good ones are protected as if those had been damaged" (
  versions: [(LineCount, Fate); 6],
  is_damage_met: Bool,
  is_loss_met: Bool,
) with scenarios {
  set_time_limit(120s)
  texts = List.filled_by(6, at => lines(0, versions[at].0) + "v{at}\n") + ["the file\n"]
  with_doc(texts[0], () => {
    write_file("twin", texts[0])
    for file in ["doc", "twin"] {
      for text in texts[1..] { _ = output_of("save {file}", text) }
      for at, (_, fate) in versions {
        if fate is not :stays_good | :removed { damage_copy(at + 1, :cut_short, file) }
      }

      // A release reads the copy after each backup that it names, even if it's then refused.
      meet_damage = "release {file} 1 2 3 4 5 99"
      if is_damage_met { _ = run_command(meet_damage) }
      for at, (_, fate) in versions {
        if fate is not :removed | :moved_away { continue }
        if file == "doc" {
          remove_file("doc.backups/{at + 1}")
        } else {
          damage_copy(at + 1, :cut_short, file)
        }
      }

      if is_loss_met { _ = run_command(meet_damage) }
      for at, (_, fate) in versions {
        if fate is :put_back { put_back(at + 1, texts[at], file) }
      }
    }

    due = called_protected(
      run_command("list twin").stdout.replace("not protected yet", "protected")
    ).filter(number => versions[number - 1].1 is not :removed | :moved_away)
    expect run_command("budget doc 0").exit_code == 0
    expect called_protected(run_command("list doc").stdout) == due
  })
}
