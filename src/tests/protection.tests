// Large deletions and scrambles, the protection that they give, and `release`.
import server/scenarios { read_file, remove_file, run_command, write_file }
import ../main { with_doc }
import ./helpers/commands { listed, output_of, over_budget, refusal, save }
import ./helpers/disk { chmod }
import ./helpers/texts { LineCount, Reordering, counted, lines, paragraph }
import ./model { lines_out_of_order }

test "a large deletion protects the copy from before it until that's released" with scenarios {
  with_doc(lines(0, 100), () => {
    expect save(lines(0, 70)) == """
      saved, and kept the old contents as backup 1
      large deletion: 30 of 100 lines vanished, so backup 1 is protected

      """
    expect run_command("release doc 1 2") == refusal("there is no backup 2")
    expect listed()[0] == "1 500 B 100 +0 -30 large deletion: 30 of 100 lines vanished (protected)"

    expect output_of("release doc 1") == "released backup 1\n"
    expect save(lines(0, 69)) == "saved, and kept the old contents as backup 2\n"
    expect listed()[0] == "1 500 B 100 +0 -30 large deletion: 30 of 100 lines vanished (released)"
    expect output_of("release doc 2") == "backup 2 wasn't protected\n"
  })
}

test "a deletion by another program is noticed, even after a release" with scenarios {
  with_doc(lines(0, 100), () => {
    _ = save(lines(0, each(70, 101)))
    _ = output_of("release doc 1")
    if each(true, false) { write_file("doc", "") } else { remove_file("doc") }

    expect save(lines(0, 100)).starts_with("large deletion: 100 of 100 lines vanished, so backup 1")
    expect listed()[0].ends_with("100 of 100 lines vanished (protected)")
  })
}

test "a document of a few long lines is protected when another overwrites it" with scenarios {
  essay = paragraph(0, 1000) + paragraph(1000, 2000)
  with_doc(essay, () => {
    _ = output_of("budget doc 0")
    other = paragraph(5000, 6000) + paragraph(6000, 7100)
    for ending in ["", "the end\n"] { _ = save(other + ending) }
    expect run_command("show doc 1").stdout == essay
  })
}

test "a scramble protects the copy from before it until that's released" with scenarios {
  with_doc(counted(30), () => {
    expect save(counted(30, reversed: 20)) == """
      saved, and kept the old contents as backup 1
      scrambled: 20 of 30 lines changed order, so backup 1 is protected

      """
    expect save(counted(31, reversed: 20)) == "saved, and kept the old contents as backup 2\n"
    expect listed()[0] == "1 81 B 30 +0 -0 scrambled: 20 of 30 lines changed order (protected)"

    expect output_of("budget doc 0") == "{over_budget(162, budget: 0)}\n"
    expect output_of("release doc 1")
      == "released backup 1\ndropped backup 1 to meet the budget\n{over_budget(81, budget: 0)}\n"
  })
}

test "19 lines that change order aren't a scramble" with scenarios {
  with_doc(counted(30), () => {
    expect save(counted(30, reversed: 19)) == "saved, and kept the old contents as backup 1\n"
  })
}

test "a save that's both is only called a large deletion" with scenarios {
  with_doc(counted(60), () => {
    expect save(counted(30, reversed: 30)) == """
      saved, and kept the old contents as backup 1
      large deletion: 30 of 60 lines vanished, so backup 1 is protected

      """
    expect not output_of("list doc").contains("scrambled")
  })
}

test "an accidental sort doesn't cost the copy from before it" with scenarios {
  unsorted = lines(0, 310).lines().sorted_by(line => line.bytes.reversed()).map(line => "{line}\n")
  with_doc(unsorted[..300].join(""), () => {
    _ = output_of("budget doc 16K")
    for end in 301..=310 { _ = save(unsorted[..end].join("")) }
    for end in [310, 311, 312] { _ = save(lines(0, end)) }
    expect run_command("show doc 11").stdout == unsorted.join("")
  })
}

test "however lines are reordered, and by whom, the copy stays if 20 of them changed order" (
  distinct: LineCount,
  repeated: [LineCount; 6],
  reordering: Reordering,
  is_by_hand: Bool,
) with scenarios {
  original = counted(15 + distinct) + repeated.map(number => "{number}\n").join("")
  reordered = reordering.apply(original) + "the end\n"
  with_doc(original, () => {
    _ = save(if is_by_hand { original + "the end\n" } else { reordered })
    write_file("doc", reordered)
    _ = output_of("budget doc 0")
    _ = save(reordered + "or not\n")

    changed = lines_out_of_order(original, reordered)
    expect read_file("doc.backups/1") == if changed >= 20 { original } else { none }
    if changed >= 20 {
      expect listed()[0].contains("scrambled: {changed} of {21 + distinct} lines")
    }
  })
}

test "a released deletion counts again if it grows, by lines or by bytes" with scenarios {
  with_doc(lines(0, 100), () => {
    _ = save(lines(0, 70) + "a new line\n")
    _ = output_of("release doc 1")

    // The first loses another line at the same size, and the second only shrinks by a byte.
    (edited, status) = each(
      (lines(0, 69) + "more\na new line\n", "(protected)"),
      (lines(0, 70) + "a new lin\n", "(protected)"),
      (lines(0, 70) + "a new LINE\n", "(released)"),
      (lines(0, 71) + "a new line\n", "(released)"),
    )

    write_file("doc", edited)
    _ = save(edited + "the end\n")
    expect listed()[0].ends_with(status)
  })
}

test "a released deletion counts again if the rest of a long line is overwritten" with scenarios {
  with_doc(paragraph(0, 1000), () => {
    _ = save(paragraph(0, 500))
    _ = output_of("release doc 1")
    write_file("doc", paragraph(5000, 5500))
    expect output_of("budget doc 0").starts_with("large deletion: 1 of 1 line vanished")
  })
}

test "a release covers a scramble or a deletion until that grows or the other happens"
    with scenarios {
  (scrambled, cut) = (counted(100, reversed: 30), counted(70))
  (saved, edited, remark) = each(
    (scrambled, counted(100, reversed: 31), "31 of 100 lines changed order (not protected yet)"),
    (scrambled, counted(99, reversed: 30), "30 of 100 lines changed order (released)"),
    (scrambled, cut, "30 of 100 lines vanished (not protected yet)"),
    (cut, counted(70, reversed: 19), "30 of 100 lines vanished (released)"),
    (cut, counted(70, reversed: 20), "30 of 100 lines vanished (not protected yet)"),
  )

  with_doc(counted(100), () => {
    _ = save(saved)
    _ = output_of("release doc 1")
    write_file("doc", edited)
    expect listed()[0].ends_with(remark)
  })
}

test "once a save finds the file matching its backup again, the same mishap is a new one"
    with scenarios {
  (spoiled, mishap) = each(
    (counted(70), "large deletion: 30 of 100 lines vanished"),
    (counted(100, reversed: 30), "scrambled: 30 of 100 lines changed order"),
  )

  with_doc(counted(100), () => {
    _ = save(spoiled)
    status = each("released", "protected")
    if status == "released" { _ = output_of("release doc 1") }
    write_file("doc", counted(100))
    if each(true, false) {
      expect output_of("restore doc 1") == "the file already has these contents\n"
      expect listed()[0].ends_with("{mishap} ({status})")
    }

    expect save(spoiled)
      == "saved, and kept the old contents as backup 1\n{mishap}, so backup 1 is protected\n"
    expect output_of("release doc 1") == "released backup 1\n"
    expect output_of("budget doc 1M") == ""
  })
}

test "a missing file that's restored and goes missing again is a new deletion" with scenarios {
  with_doc(counted(100), () => {
    _ = save(counted(101))
    remove_file("doc")
    for command in ["release doc 1", "restore doc 1"] { _ = output_of(command) }
    remove_file("doc")
    expect output_of("budget doc 1M")
      == "large deletion: 100 of 100 lines vanished, so backup 1 is protected\n"
  })
}

// Puts back most of the 100 lines by hand, and then saves with no room for an unprotected backup.
fn carry_on_with_90_lines() {
  write_file("doc", lines(0, 90))
  _ = save(lines(0, 91))
  _ = output_of("budget doc 0")
}

test "a protection that a refused release reports is real" with scenarios {
  with_doc(lines(0, 100), () => {
    _ = save(lines(0, 101))
    write_file("doc", "")
    outcome = run_command("release doc 9")
    expect outcome.exit_code == 1 and outcome.stdout.ends_with("so backup 1 is protected\n")

    carry_on_with_90_lines()
    expect run_command("show doc 1").stdout == lines(0, 100)
  })
}

test "a save's protection is real even if its thinning fails" with scenarios {
  with_doc(lines(0, 98), () => {
    _ = output_of("budget doc 1000")
    for end in [99, 100] { _ = save(lines(0, end)) }
    chmod("doc.backups/1", 0)
    outcome = run_command("save doc", input: "")
    expect outcome.exit_code == 1 and outcome.stdout.ends_with("so backup 3 is protected\n")

    remove_file("doc.backups/1")
    carry_on_with_90_lines()
    expect run_command("show doc 3").stdout == lines(0, 100)
  })
}
