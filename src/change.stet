// Measures how one copy of a file differs from the next.

// Losing this many lines is a large deletion, whatever else happens.
const many_lines = 20

// A lost line's text is looked for among the added lines in pieces of this many bytes.
const piece_size = 16

pub data Change {
  added: Size,
  lost: Size,
  lines_before: Size,
  bytes_before: Size,
  bytes_after: Size,
  // How many bytes of the lost lines are gone, as opposed to living on in an edited line.
  bytes_gone: Size = 0,
}

// How many bytes smaller the later copy is. It's negative if the file grew.
pub fn Change.shrinkage(self) -> Int { @bytes_before - @bytes_after }

// Whether a lot of text vanished. Bytes count as well as lines, since one line may be a whole
// paragraph or a whole document.
pub fn Change.is_large_deletion(self) -> Bool {
  // Wiping out the text always counts, and a save that loses nothing never does.
  claim if @lost > 0 and @bytes_after == 0 { result }
  claim if @lost == 0 { not result }

  // Nor does fixing a typo in a file of any length.
  claim if @lost == 1 and @bytes_gone <= 32 and @shrinkage() <= 10 and @bytes_before > 20 {
    not result
  }

  // No amount of new text makes up for a lot that's gone.
  claim if @lost > 0 and @bytes_gone >= 2000 { result }

  by_lines = @lost >= many_lines or (@lost >= 5 and @lost * 4 >= @lines_before)
  by_size = @shrinkage() >= 2000 or @shrinkage() * 2 >= @bytes_before
  by_text = @bytes_gone >= 2000 or (@bytes_gone >= 200 and @bytes_gone * 2 >= @bytes_before)
  by_lines or (@lost > 0 and (by_size or by_text))
}

pub fn Change.loses_more_than(self, other: Change) -> Bool {
  @lost > other.lost or @shrinkage() > other.shrinkage() or @bytes_gone > other.bytes_gone
}

// Calls `visit` with each line, without its LF. The last line needn't have one.
fn each_line(text: [u8], visit: fn([u8])) {
  if text.is_empty() { return }
  for line in (text.strip_suffix("\n") else text).split('\n') { visit(line) }
}

pub fn count_lines(text: [u8]) -> Size {
  var count: Size = 0
  each_line(text, _ => count += 1)
  count
}

// How many more times each line appears in the earlier copy than in the later one.
type Surplus = Map<List<u8>, Int>

// Lines are matched wherever they are, so text that only moved is neither added nor lost. A line
// that appears several times counts each time.
pub fn measure(before: [u8], after: [u8]) -> Change {
  var surplus: Surplus = Map()
  each_line(before, line => surplus.get_or_insert(line, 0) += 1)
  each_line(after, line => surplus.get_or_insert(line, 0) -= 1)

  var added: Size = 0, lost: Size = 0
  for _, count in surplus {
    if count > 0 { lost += count } else { added -= count }
  }

  Change {
    added,
    lost,
    lines_before: count_lines(before),
    bytes_before: before.size,
    bytes_after: after.size,
    // The search is slow, and can't matter once that many lines are lost.
    bytes_gone: if lost < many_lines { unmatched_bytes(surplus) } else { lost_bytes(surplus) },
  }
}

fn lost_bytes(surplus: Surplus) -> Size {
  var bytes: Size = 0
  for line, count in surplus {
    if count > 0 { bytes += line.size * count }
  }

  bytes
}

// Cuts the lost lines into pieces, and returns the size of those that no added line contains.
// What's left over at the end of a line is too short to look for, and isn't counted.
fn unmatched_bytes(surplus: Surplus) -> Size {
  var unmatched = Map<List<u8>, Int>()
  for line, count in surplus {
    if count <= 0 { continue }
    for piece in line.chunks(piece_size) {
      if piece.size == piece_size { unmatched.get_or_insert(piece, 0) += count }
    }
  }

  for line, count in surplus {
    if count >= 0 { continue }
    for at in 0..=line.size - piece_size {
      if unmatched.is_empty() { return 0 }
      _ = unmatched.swap_remove(line[at..at + piece_size])
    }
  }

  unmatched.values().sum() * piece_size
}
