// Measures how one copy of a file differs from the next.

pub data Change {
  added: Size,
  lost: Size,
  // How many lines the earlier copy has.
  lines_before: Size,
}

// Calls `visit` with each line, without its LF. The last line needn't have one.
fn each_line(text: [u8], visit: fn([u8])) {
  if text.is_empty() { return }
  for line in (text.strip_suffix("\n") else text).split('\n') { visit(line) }
}

pub fn count_lines(text: [u8]) -> Size {
  var count: Size = 0
  each_line(text, _ => count += 1)
  count
}

// Lines are matched wherever they are, so text that only moved is neither added nor lost. A line
// that appears several times counts each time.
pub fn measure(before: [u8], after: [u8]) -> Change {
  // How many more times each line appears in `before` than in `after`.
  var surplus = Map<List<u8>, Int>()
  each_line(before, line => surplus.get_or_insert(line, 0) += 1)
  each_line(after, line => surplus.get_or_insert(line, 0) -= 1)

  var added: Size = 0, lost: Size = 0
  for _, count in surplus {
    if count > 0 { lost += count } else { added -= count }
  }

  Change { added, lost, lines_before: count_lines(before) }
}
