// Measures how one copy of a file differs from the next.

pub data Change {
  added: Size,
  lost: Size,
  lines_before: Size,
  bytes_before: Size,
  bytes_after: Size,
}

// How many bytes smaller the later copy is. It's negative if the file grew.
pub fn Change.shrinkage(self) -> Int { @bytes_before - @bytes_after }

// Whether a lot of text vanished. Bytes count as well as lines, since one line may be a whole
// paragraph or a whole document.
pub fn Change.is_large_deletion(self) -> Bool {
  // Wiping out the text always counts, and a save that loses nothing never does.
  claim if @lost > 0 and @bytes_after == 0 { result }
  claim if @lost == 0 { not result }

  // Nor does fixing a typo in a file of any length.
  claim if @lost == 1 and @shrinkage() <= 10 and @bytes_before > 20 { not result }

  many_lines = @lost >= 20 or (@lost >= 5 and @lost * 4 >= @lines_before)
  many_bytes = @shrinkage() >= 2000 or @shrinkage() * 2 >= @bytes_before
  many_lines or (@lost > 0 and many_bytes)
}

pub fn Change.loses_more_than(self, other: Change) -> Bool {
  @lost > other.lost or @shrinkage() > other.shrinkage()
}

// Calls `visit` with each line, without its LF. The last line needn't have one.
fn each_line(text: [u8], visit: fn([u8])) {
  if text.is_empty() { return }
  for line in (text.strip_suffix("\n") else text).split('\n') { visit(line) }
}

pub fn count_lines(text: [u8]) -> Size {
  var count: Size = 0
  each_line(text, _ => count += 1)
  count
}

// Lines are matched wherever they are, so text that only moved is neither added nor lost. A line
// that appears several times counts each time.
pub fn measure(before: [u8], after: [u8]) -> Change {
  // How many more times each line appears in `before` than in `after`.
  var surplus = Map<List<u8>, Int>()
  each_line(before, line => surplus.get_or_insert(line, 0) += 1)
  each_line(after, line => surplus.get_or_insert(line, 0) -= 1)

  var added: Size = 0, lost: Size = 0
  for _, count in surplus {
    if count > 0 { lost += count } else { added -= count }
  }

  Change {
    added,
    lost,
    lines_before: count_lines(before),
    bytes_before: before.size,
    bytes_after: after.size,
  }
}
