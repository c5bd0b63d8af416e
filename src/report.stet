// The words that the user reads.
import printf
import unicode
import zone { Zone }
import ./document { Event, Overview }

pub fn describe(event: Event) -> Text {
  match event {
    :created => "created the file, so there was nothing to back up"
    :unchanged => "the file already has these contents"
    :kept(number) => "kept the old contents as backup {number}"
  }
}

fn size_text(bytes: Int) -> Text { printf.format_size(bytes, :binary) }

// A table of the backups, oldest first, and then the file. A row's changes lead to the next row.
pub fn listing(overview: Overview, time_zone: Zone) -> Text {
  history = overview.history
  var rows: List<List<Text>> = [["backup", "replaced at", "size", "lines", "added", "lost"]]
  for at, backup in history.backups {
    change = history.change_after(at) else panic("an overview has every backup measured")
    rows.push([
      "{backup.number}",
      time_zone.format("%Y-%m-%d %H:%M:%S", backup.kept_at),
      size_text(backup.size),
      "{change.lines_before}",
      "+{change.added}",
      "-{change.lost}",
    ])
  }

  rows.push(match overview.current {
    some(file) => ["file", "", size_text(file.size), "{file.lines}"]
    none => ["file", "(missing)"]
  })

  unicode.format_table(rows, [:right, :left, :right, :right, :right, :right])
}
