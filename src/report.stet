// The words that the user reads.
import ./document { Event }

pub fn describe(event: Event) -> Text {
  match event {
    :created => "created the file, so there was nothing to back up"
    :unchanged => "the file already has these contents"
    :kept(number) => "kept the old contents as backup {number}"
  }
}
