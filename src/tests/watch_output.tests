// `watch`, while nobody reads what it prints.
import server/scenarios { becomes_true, read_file, remove_file, write_file }
import ../main { main_with_stalls, with_doc }
import ./helpers/commands { output_of, refusal, save }
import ./helpers/disk { chmod }
import ./helpers/texts { lines }
import ./helpers/watcher { start_watching }

test "watch goes on when nobody reads its output" with scenarios {
  with_doc("one\n", () => {
    var watcher = start_watching("doc")
    watcher.process.close_output()
    write_file("doc", "two\n")
    scenarios.wait(3s)
    write_file("doc", "six\n")
    _ = watcher.stop(:hup)
    expect output_of("show doc 2") == "two\n" and output_of("show doc 3") == "six\n"
  })
}

test "while its output is stalled, watch keeps, complains and stops in time" with scenarios {
  scenarios.run(main_with_stalls, autostart: false, files: [("other", "x\n".bytes)], () => {
    for end in 40..=48 { _ = save(lines(0, end)) }
    _ = output_of("budget doc 2000")
    var watcher = start_watching("other doc")
    write_file("stalled", "")
    for at, end in [400, 401] {
      write_file("doc", lines(0, end))
      expect becomes_true(2s, () => read_file("doc.backups/{10 + at}") == lines(0, end))
    }

    exit_code = each(0, 1)
    if exit_code == 1 {
      chmod("other", 0)
      scenarios.wait(2s)
      expect watcher.process.stderr() == refusal(`other: "other": access is denied`).stderr
    }

    if each(true, false) {
      expect watcher.stop(:term, exit_code) == ""
    } else {
      remove_file("stalled")
      output = watcher.stop(:term, exit_code)
      expect output.starts_with("doc: kept the file as backup 10\n")
      expect output.count("dropped") == 9 and output.lines().size == 13
    }
  })
}
