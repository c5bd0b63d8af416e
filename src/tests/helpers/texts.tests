// Texts for the tests to save.
import random

// Distinct lines of 5 bytes each, numbered from `first` up to but not including `end`.
pub fn lines(first: Size, end: Size) -> Text {
  var text = ""
  for number in first..end { text.add("{number.zero_pad(4)}\n") }
  text
}

// The same text as `lines`, all in one line.
pub fn paragraph(first: Size, end: Size) -> Text { lines(first, end).replace("\n", " ") + "\n" }

// The numbers from 1 to `count`, one on each line, with the first `reversed` of them backward.
pub fn counted(count: Size, reversed: Size = 0) -> Text {
  var text = ""
  for number in 1..=count {
    text.add("{if number <= reversed { reversed + 1 - number } else { number }}\n")
  }

  text
}

pub type LineCount = Int where 0 <= it <= 40

pub type Reordering = sort | shuffle(seed: u8) | reverse_first(LineCount) | move_to_end(LineCount)

pub fn Reordering.apply(self, text: Str) -> Text {
  var rows = text.lines().map(line => "{line}\n")
  match self {
    :sort => rows.sort()
    :shuffle(seed) => {
      var rng = random.new(seed)
      rng.shuffle(edit rows)
    }
    :reverse_first(count) => rows[..min(count, rows.size)].reverse()
    :move_to_end(count) => rows = rows.split_off(min(count, rows.size)) + rows
  }

  rows.join("")
}
