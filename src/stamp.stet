// What shows that a file has been written or replaced, without reading it.
import file_details
import system { FileTime }

// `changed` moves on even if the writer puts `modified` back.
pub data Stamp { device: Int, inode: Int, size: Int, modified: FileTime, changed: FileTime }

// Returns none if the file is missing or out of reach, and leaves it to `keep` to say which.
pub fn stamp_of(name: Path) -> Stamp? {
  found = try (file_details.metadata(name, follow: true) catch _ { none })
  Stamp {
    device: found.device,
    inode: found.inode,
    size: found.size,
    modified: found.modified,
    changed: found.changed,
  }
}
