// `watch`: what it keeps and prints, beside other commands and when a keep fails.
import io
import server/scenarios {
  CommandResult, main_host, power_loss, remove_file, run_command, write_file,
}
import ../main { room_for_two, with_backups, with_doc }
import ./helpers/commands { listed, listed_numbers, output_of, over_budget, refusal }
import ./helpers/disk { changes_tried, chmod, fail_change_after, make_link, rename, set_free_bytes }
import ./helpers/texts { counted, lines }
import ./helpers/watcher { start_watching }

test "watch keeps what an editor saves, beside other commands, and again as it stops"
    with scenarios {
  with_doc("", () => {
    write_file("a", counted(30))
    write_file("b", "x\n")
    var watcher = start_watching("a b")
    expect watcher.process.stdout()
      == "a: kept the file as backup 1\nb: kept the file as backup 1\nwatching\n"

    rename("a", "a~")
    scenarios.wait(200ms)
    write_file("a", counted(31))
    expect watcher.output_after(4s) == "a: kept the file as backup 2\n"
    write_file("b", "x\n")
    expect watcher.output_after(4s) == ""

    write_file("new", counted(3))
    rename("new", "a")
    expect watcher.output_after(4s) == """
      a: large deletion: 28 of 31 lines vanished, so backup 2 is protected
      a: kept the file as backup 3

      """
    expect output_of("restore a 2") == "saved, and kept the old contents as backup 3\n"
    expect watcher.output_after(4s) == "a: kept the file as backup 4\n"

    write_file("b", "y\n")
    expect watcher.stop(each(:term, :int, :hup)) == "b: kept the file as backup 2\n"
    expect watcher.process.stderr() == "" and output_of("show b 2") == "y\n"
  })
}

test "watch keeps what it can, but doesn't start if any file fails" with scenarios {
  with_doc("one\n", () => {
    refused = refusal(`typo: "typo": no such file or folder`)
    expect run_command("watch typo") == refused
    for line in ["kept the file as backup 1", "backup 1 already has these contents"] {
      expect run_command("watch typo ./doc")
        == CommandResult { ..refused, stdout: "./doc: {line}\n" }
    }

    expect run_command("watch").exit_code == 2
  })
}

test "a file that never rests is kept every 30 seconds, and again once it does" with scenarios {
  with_doc(counted(1), () => {
    var watcher = start_watching("doc"), times = List<Int>()
    began = Clock.monotonic()
    for count in 2..=140 {
      write_file("doc", counted(count))
      if watcher.output_after(500ms) != "" { times.push((Clock.monotonic() - began).seconds()) }
    }

    expect times is [30 | 31, 60 | 61]
    expect watcher.output_after(2s) == "doc: kept the file as backup 4\n"
    expect watcher.stop() == "" and output_of("show doc 4") == counted(140)
  })
}

test "a file that stays missing is a deletion each time, and is still watched" with scenarios {
  with_doc(counted(30), () => {
    var watcher = start_watching("doc")
    for _ in 0..2 {
      remove_file("doc")
      expect watcher.output_after(40s) == """
        doc: large deletion: 30 of 30 lines vanished, so backup 1 is protected
        doc: the file is missing, so there is nothing to keep

        """
      _ = output_of("release doc 1")
      write_file("doc", counted(30))
      expect watcher.output_after(3s) == ""
    }

    write_file("doc", counted(31))
    expect watcher.output_after(3s) == "doc: kept the file as backup 2\n"
    expect watcher.stop() == ""
  })
}

test "watch honors a budget and a release that are given meanwhile" with scenarios {
  with_doc(lines(0, 40), () => {
    var watcher = start_watching("doc")
    write_file("doc", lines(0, 5))
    expect watcher.output_after(3s).contains("backup 1 is protected")
    for command in ["budget doc 0", "release doc 1"] { _ = output_of(command) }

    write_file("doc", lines(0, 6))
    expect watcher.output_after(3s) == """
      doc: dropped backup 1 to meet the budget
      doc: kept the file as backup 3
      doc: {over_budget(55, budget: 0)}

      """
    expect watcher.stop() == ""
  })
}

test "while nothing changes, watch reads and writes nothing" with scenarios {
  with_doc("one\n", () => {
    var watcher = start_watching("doc")

    // Any keep would complain of this.
    write_file("doc.backups/index.json", "")
    changes = changes_tried()
    expect watcher.output_after(70s) == "" and watcher.process.stderr() == ""
    expect changes_tried() == changes
    _ = watcher.stop(exit_code: 1)
  })
}

test "backups that are locked hold up no other file, even as watch stops" with scenarios {
  with_doc("one\n", () => {
    write_file("other", "one\n")
    var watcher = start_watching("doc other")
    main_host().run_function(() => {
      _lock = io.lock("doc.backups/")
      for name in ["doc", "other"] { write_file(name, "two\n") }
      expect watcher.output_after(3s) == "other: kept the file as backup 2\n"
      write_file("other", "six\n")
      watcher.process.signal(:term)
      expect watcher.output_after(3s) == "other: kept the file as backup 3\n"
    })

    expect watcher.stop() == "doc: kept the file as backup 2\n"
  })
}

test "a file that's watched several times over is kept once" with scenarios {
  with_doc("one\n", () => {
    make_link("doc", "link")
    var first = start_watching("doc link"), second = start_watching("link")
    write_file("doc", "two\n")
    output = first.output_after(3s) + first.stop() + second.stop()
    expect output.cut(' ').1 == "kept the file as backup 2\n" and listed_numbers() == [1, 2]
  })
}

test "one watch's copy of a file that never rests doesn't set off another's" with scenarios {
  with_doc(counted(1), () => {
    var first = start_watching("doc"), second = start_watching("doc")
    for count in 2..=80 {
      write_file("doc", counted(count))
      scenarios.wait(500ms)
    }

    expect (first.output_after(0s) + second.output_after(0s)).lines().size is 1 | 2
    _ = first.stop() + second.stop()
  })
}

test "a failure is reported once each time, and tried again, while other files are still kept"
    with scenarios {
  with_doc("", () => {
    write_file("other", "")
    var watcher = start_watching("doc other")
    for round in 1..=2 {
      // There's room for an index and a small copy, so each try at the large one has a new name.
      set_free_bytes(20_000)
      write_file("doc", counted(10_000 + round))
      expect watcher.output_after(10s) == ""
      write_file("other", counted(round))
      expect watcher.output_after(3s) == "other: kept the file as backup {round + 1}\n"

      set_free_bytes(1_000_000)
      output = watcher.output_after(3s)
      number = listed_numbers()[round]
      expect output == "doc: kept the file as backup {number}\n"
      expect output_of("show doc {number}") == counted(10_000 + round)

      complaints = watcher.process.stderr()
      expect complaints.lines().size == round and complaints.starts_with("keepsave: doc: ")
    }

    expect watcher.stop() == ""
  })
}

test "watch exits with 1 if a failure outlasts it, and keeps the other files" with scenarios {
  with_doc("one\n", () => {
    write_file("other", "one\n")
    var watcher = start_watching("doc other")
    chmod("doc", 0)
    scenarios.wait(10s)
    write_file("other", "two\n")
    expect watcher.stop(exit_code: 1) == "other: kept the file as backup 2\n"
    expect watcher.process.stderr() == refusal(`doc: "doc": access is denied`).stderr
  })
}

test "whichever change to the disk fails, watch goes on to keep the file and protect its deletion"
    with scenarios {
  with_backups(2, budget: room_for_two, () => {
    var watcher = start_watching("doc")
    passing = each(0..24)
    fail_change_after(passing)
    write_file("doc", lines(0, 5))
    _ = watcher.output_after(6s)

    // The library gets past some failures by itself, such as that of copying a file's attributes.
    expect watcher.process.stderr().lines().size <= 1
    power_loss()

    expect listed_numbers() is [3, newest] and output_of("show doc {newest}") == lines(0, 5)
    expect listed()[0].ends_with("37 of 42 lines vanished (protected)")
  })
}
