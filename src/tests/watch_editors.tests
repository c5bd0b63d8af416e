// `watch`, when it catches an editor in the middle of a save.
import io
import server/scenarios { main_host, remove_file, write_file }
import ../main { with_doc }
import ./helpers/commands { output_of }
import ./helpers/disk { chmod }
import ./helpers/texts { LineCount, counted }
import ./helpers/watcher { BriefMs, start_watching }
import ./model { Model }

type Midway = missing | empty | half_written

// Saves as an editor does, and leaves the file in this state for a while on the way.
fn Midway.save(self, contents: Str, meanwhile: fn()) {
  match self {
    :missing => remove_file("doc")
    :empty => write_file("doc", "")
    :half_written => write_file("doc", contents.first_bytes(contents.size / 2))
  }

  meanwhile()
  write_file("doc", contents)
}

test "an editor's save that's under way as watch starts or stops isn't a deletion" with scenarios {
  with_doc(counted(30), () => {
    midway = each(Midway.all)
    _ = output_of("keep doc")
    process = scenarios.start_command("watch doc")
    midway.save(counted(31), () => scenarios.wait(900ms))
    scenarios.wait(3s)
    midway.save(counted(32), () => {
      process.signal(:hup)
      scenarios.wait(900ms)
    })

    expect process.wait_for_exit(1s) == 0
    expect process.stdout()
      == "doc: kept the file as backup 2\nwatching\ndoc: kept the file as backup 3\n"
    expect output_of("show doc 2") == counted(31) and output_of("show doc 3") == counted(32)
  })
}

test "a real deletion just before watch stops is protected" with scenarios {
  with_doc(counted(30), () => {
    var watcher = start_watching("doc")
    write_file("doc", "")
    expect watcher.stop() == """
      doc: large deletion: 30 of 30 lines vanished, so backup 1 is protected
      doc: kept the file as backup 2

      """
  })
}

test "an editor's save that begins while watch waits for the lock isn't a deletion" with scenarios {
  with_doc(counted(30), () => {
    var watcher = start_watching("doc")
    midway = each(Midway.all)
    main_host().run_function(() => {
      var lock: io.Lock? = io.lock("doc.backups/")
      write_file("doc", counted(31))
      scenarios.wait(3s)
      midway.save(counted(32), () => {
        _ = lock.take()
        scenarios.wait(900ms)
      })
    })

    expect watcher.output_after(3s) == "doc: kept the file as backup 2\n"
    expect watcher.stop() == "" and output_of("show doc 2") == counted(32)
  })
}

// An editor's save takes some time, and is followed by a brief pause or else by three seconds.
data EditorSave { count: LineCount, midway: Midway, takes: BriefMs, pause: BriefMs? }

test "however an editor saves, watch keeps just the versions that rest, and protects as keep would" (
  saves: [EditorSave; 8],
) with scenarios {
  set_time_limit(120s)
  var model = Model { file: counted(30), budget: 10 * 1024 * 1024 }
  model.keep_file()
  with_doc(counted(30), () => {
    var watcher = start_watching("doc")
    for at, step in saves {
      step.midway.save(counted(step.count), () => scenarios.wait(Duration.from_ms(step.takes)))
      if step.pause is some(pause) and at < saves.size - 1 {
        scenarios.wait(Duration.from_ms(pause))
        continue
      }

      _ = watcher.output_after(3s)
      model.file = counted(step.count)
      model.notice()
      model.keep_file()
      model.check()
    }

    expect watcher.stop() == "" and watcher.process.stderr() == ""
  })
}

test "a file that never rests isn't caught in the middle of a save, but its real deletion counts"
    with scenarios {
  with_doc(counted(100), () => {
    var watcher = start_watching("doc")
    midway = each(Midway.all)
    takes = each(600ms, 750ms, 900ms)
    for count in 101..140 {
      midway.save(counted(count), () => scenarios.wait(takes))
      scenarios.wait(400ms)
    }

    expect watcher.output_after(0s) == "doc: kept the file as backup 2\n"
    for count in 0..50 {
      write_file("doc", "x{count}\n")
      scenarios.wait(500ms)
    }

    expect watcher.output_after(0s).ends_with("2 is protected\ndoc: kept the file as backup 3\n")
    _ = watcher.stop()
  })
}

test "a file that's only there for moments, but never gone for a second, isn't a deletion"
    with scenarios {
  with_doc(counted(100), () => {
    var watcher = start_watching("doc"), count: Size = 100
    (midway, takes) = (each(Midway.all), each(350ms, 750ms))
    began = Clock.monotonic()
    while Clock.monotonic() - began < 35s {
      count += 1
      midway.save(counted(count), () => scenarios.wait(takes))
      scenarios.wait(60ms)
    }

    expect watcher.output_after(0s) == "doc: kept the file as backup 2\n"
    expect watcher.stop() == "doc: kept the file as backup 3\n"
  })
}

test "a file that's back for an instant hasn't stayed missing" with scenarios {
  with_doc(counted(30), () => {
    var watcher = start_watching("doc")
    for count in 31..=35 {
      Midway.missing.save(counted(count), () => scenarios.wait(908ms))
    }

    expect watcher.output_after(3s) == "doc: kept the file as backup 2\n"

    // Other files' comings and goings don't put off a real deletion.
    remove_file("doc")
    for count in 0..25 {
      write_file("other{count}", "")
      chmod(".", 0o755)
      scenarios.wait(100ms)
    }

    expect watcher.output_after(0s).starts_with("doc: large deletion: 35 of 35 lines vanished")
    expect watcher.stop() == "doc: the file is missing, so there is nothing to keep\n"
  })
}
