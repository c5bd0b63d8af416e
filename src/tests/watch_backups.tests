// `watch`, when a file's backups are removed.
import io
import server/scenarios { main_host, read_file, remove_file, run_command, write_file }
import ../main { with_doc }
import ./helpers/commands { output_of, save }
import ./helpers/disk {
  changes_tried, damage_copy, is_folder, make_link, names_in, remove_tree, rename,
}
import ./helpers/texts { counted }
import ./helpers/watcher { BriefMs, start_watching }

test "watch keeps a file again when its backups are removed, before it's cut" with scenarios {
  with_doc(counted(99), () => {
    _ = output_of("budget doc 1K")
    _ = save(counted(100))
    var watcher = start_watching("doc")
    remove_tree("doc.backups")
    expect watcher.output_after(3s) == "doc: kept the file as backup 1\n"
    expect output_of("list doc").ends_with("budget of 10.0 MiB\n")

    scenarios.wait(1s)
    write_file("doc", counted(3))
    expect watcher.stop().starts_with("doc: large deletion: 97 of 100 lines vanished, so backup 1")
    expect output_of("show doc 1") == counted(100)
  })
}

test "watch creates nothing if the file is gone too" with scenarios {
  with_doc("one\n", () => {
    var watcher = start_watching("doc")
    if each(true, false) {
      remove_tree("doc.backups")
      scenarios.wait(each(0s, 500ms))
      remove_file("doc")
    } else {
      remove_file("doc")
      scenarios.wait(3s)
      remove_tree("doc.backups")
    }

    _ = watcher.output_after(10s)
    expect not is_folder("doc.backups")
    write_file("doc", "two\n")
    expect watcher.output_after(3s) == "doc: kept the file as backup 1\n"
    expect watcher.stop() == ""
  })
}

// What has happened since the backups last went.
type Prelude = nothing | edited | saved | kept_over_damage

type Removal = folder | folder_contents | folder_remade | folder_swapped | newest_copy

fn newest_number() -> Int {
  names = main_host().run_function(() => io.list_names("doc.backups") catch _ { [] })
  names.filter_map(name => name.to_int()).max() else 1
}

fn Removal.apply(self) {
  newest = "doc.backups/{newest_number()}"
  match self {
    :folder => remove_tree("doc.backups")
    :folder_contents => for name in names_in("doc.backups") { remove_file("doc.backups/{name}") }
    :folder_remade => {
      remove_tree("doc.backups")
      _ = output_of("budget doc 1M")
    }
    :folder_swapped => {
      remove_tree("old")
      rename("doc.backups", "old")
      write_file(newest, counted(29))
    }
    :newest_copy => remove_file(newest)
  }
}

test "however the backups go, the newest has the file again in 3 seconds, and watch is then idle" (
  rounds: [(Prelude, BriefMs, Removal); 3],
) with scenarios {
  set_time_limit(120s)
  with_doc(counted(30), () => {
    make_link("doc", "link")
    var watcher = start_watching("link")
    for at, (prelude, pause, removal) in rounds {
      match prelude {
        :nothing => {}
        :edited => write_file("doc", counted(31 + at))
        :saved => _ = run_command("save doc", input: counted(31 + at))
        :kept_over_damage => {
          damage_copy(newest_number(), :cut_short)
          _ = run_command("keep doc")
        }
      }

      scenarios.wait(2s + Duration.from_ms(pause))
      removal.apply()
      scenarios.wait(3s)
      expect read_file("doc.backups/{newest_number()}") == read_file("doc")

      changes = changes_tried()
      scenarios.wait(3s)
      expect changes_tried() == changes
    }

    _ = watcher.stop()
  })
}

test "a file that never rests is also kept within 3 seconds of its backups going" with scenarios {
  with_doc(counted(30), () => {
    var watcher = start_watching("doc")
    for count in 31..41 {
      if count == 35 { each(Removal.all).apply() }
      write_file("doc", counted(count))
      scenarios.wait(500ms)
    }

    expect watcher.output_after(0s).count("doc: kept the file as backup") == 1
    _ = watcher.stop()
  })
}
