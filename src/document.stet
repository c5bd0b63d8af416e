// Finds the file and the backup that a command names.
import file_details
import io
import ./store { Store, is_reserved }

pub data NoSuchBackup { number: Int }
pub data Reserved { path: Text }

// Follows a symbolic link, so that a file has one history and one lock by whichever name it's
// saved. The file needn't exist.
pub fn locate(name: Path) -> Path {
  file = file_details.resolve_link(name)
  if io.stat(file) is some(stat) and stat.kind is not :file {
    fail io.error(name, if stat.kind is :folder { :is_folder } else { :not_file })
  }

  if is_reserved(file) { fail Reserved { path: file.display() } }
  file
}

// Whether the command has fetched this copy by the number that the user gave.
pub spec fn was_asked_for(name: Str) -> Bool {
  any read_numbered(_, number) returned _ { name == "{number}" }
}

pub fn read_numbered(store: Store, number: Int) -> List<u8> {
  claim if succeeds {
    any Store.read_copy(_, backup) returned contents {
      backup.number == number and contents == result
    }
  }

  backup = store.load().find(number) else fail NoSuchBackup { number }
  store.read_copy(backup)
}
