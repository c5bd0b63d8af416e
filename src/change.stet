// Measures how one copy of a file differs from the next.

// Losing this many lines or bytes is a large deletion, in a file of any size.
const many_lines = 20
const many_bytes = 2000

// So is losing these fewer, if the lines are a quarter of the file, or the bytes half of it.
const several_lines = 5
const several_bytes = 200

// It's a scramble if this many lines change order. Moving one block changes three at most.
const scrambled_lines = 20

// A lost line's text is looked for among the added lines in pieces of this many bytes.
const piece_size = 16

pub data Change {
  added: Size,
  lost: Size,
  lines_before: Size,
  bytes_before: Size,
  bytes_after: Size,
  // How many bytes of the lost lines are gone, as opposed to living on in an edited line. Once
  // `many_lines` are lost, nothing is looked for, and this is the whole size of those lines.
  bytes_gone: Size = 0,
  // Of the lines that each copy has exactly once, how many are followed by a different one.
  reordered: Size = 0,
}

// How many bytes smaller the later copy is. It's negative if the file grew.
pub fn Change.shrinkage(self) -> Int { @bytes_before - @bytes_after }

// Whether a lot of text vanished. Bytes count as well as lines, since one line may be a whole
// paragraph or a whole document.
pub fn Change.is_large_deletion(self) -> Bool {
  // Wiping out the text always counts, and a save that loses nothing never does.
  claim if @lost > 0 and @bytes_after == 0 { result }
  claim if @lost == 0 { not result }

  // Nor does fixing a typo in a file of any length.
  claim if @lost == 1 and @bytes_gone <= 32 and @shrinkage() <= 10 and @bytes_before > 20 {
    not result
  }

  // No amount of new text makes up for a lot that's gone.
  claim if @lost > 0 and @bytes_gone >= 2000 { result }

  by_lines = @lost >= many_lines or (@lost >= several_lines and @is_quarter_of_lines(@lost))
  by_size = @shrinkage() >= many_bytes or @is_half_of_bytes(@shrinkage())
  by_text =
    @bytes_gone >= many_bytes or (@bytes_gone >= several_bytes and @is_half_of_bytes(@bytes_gone))
  by_lines or (@lost > 0 and (by_size or by_text))
}

fn Change.is_quarter_of_lines(self, lines: Size) -> Bool { lines * 4 >= @lines_before }

fn Change.is_half_of_bytes(self, bytes: Int) -> Bool { bytes * 2 >= @bytes_before }

pub fn Change.is_scramble(self) -> Bool {
  claim result == (@reordered >= 20)

  @reordered >= scrambled_lines
}

// Whether the earlier copy should be protected.
pub fn Change.is_mishap(self) -> Bool { @is_large_deletion() or @is_scramble() }

// Whether it's a large deletion that loses more than `other`, or a scramble that reorders more.
pub fn Change.goes_beyond(self, other: Change) -> Bool {
  loses_more =
    @lost > other.lost or @shrinkage() > other.shrinkage() or @bytes_gone > other.bytes_gone
  (@is_large_deletion() and loses_more) or (@is_scramble() and @reordered > other.reordered)
}

// Calls `visit` with each line, without its LF. The last line needn't have one.
fn each_line(text: [u8], visit: fn([u8])) {
  if text.is_empty() { return }
  for line in (text.strip_suffix("\n") else text).split('\n') { visit(line) }
}

pub fn count_lines(text: [u8]) -> Size {
  var count: Size = 0
  each_line(text, _ => count += 1)
  count
}

// How often a line appears in each copy, and where it last does in the later one.
data Tally { before: Size = 0, after: Size = 0, position: Size = 0 }

// How many more times the line appears in the earlier copy than in the later one.
fn Tally.surplus(self) -> Int { @before - @after }

// The earlier copy's lines come first, in its order.
type Tallies = Map<List<u8>, Tally>

// Lines are matched wherever they are, so text that only moved is neither added nor lost. A line
// that appears several times counts each time.
pub fn measure(before: [u8], after: [u8]) -> Change {
  claim if before == after { result.lost == 0 and result.reordered == 0 }

  if before == after {
    lines_before = count_lines(before)
    return Change {
      added: 0,
      lost: 0,
      lines_before,
      bytes_before: before.size,
      bytes_after: after.size,
    }
  }

  var tallies: Tallies = Map(), position: Size = 0
  each_line(before, line => tallies.get_or_insert(line, Tally {}).before += 1)
  each_line(after, line => {
    edit tally = tallies.get_or_insert(line, Tally {})
    tally.after += 1
    tally.position = position
    position += 1
  })

  var added: Size = 0, lost: Size = 0
  for _, tally in tallies {
    if tally.surplus() > 0 { lost += tally.surplus() } else { added -= tally.surplus() }
  }

  Change {
    added,
    lost,
    lines_before: count_lines(before),
    bytes_before: before.size,
    bytes_after: after.size,
    // The search is slow, and it's a large deletion anyway once that many lines are lost.
    bytes_gone: if lost < many_lines { unmatched_bytes(tallies) } else { lost_bytes(tallies) },
    reordered: count_reordered(tallies),
  }
}

fn count_reordered(tallies: Tallies) -> Size {
  // Where each line that's followed has gone, in the earlier copy's order.
  positions = tallies.filter_map((_, tally) => {
    if tally.before == 1 and tally.after == 1 { tally.position } else { none }
  })

  if positions.is_sorted() { return 0 }

  // Those lines in the later copy's order, numbered as in the earlier one. The end comes last.
  var order = List.filled_by(positions.size, number => number)
  order.sort_by_int(number => positions[number])
  order.push(positions.size)

  var count: Size = 0
  for at in 0..positions.size {
    if order[at + 1] != order[at] + 1 { count += 1 }
  }

  count
}

fn lost_bytes(tallies: Tallies) -> Size {
  var bytes: Size = 0
  for line, tally in tallies {
    if tally.surplus() > 0 { bytes += line.size * tally.surplus() }
  }

  bytes
}

// Cuts the lost lines into pieces, and returns the size of those that no added line contains.
// What's left over at the end of a line is too short to look for, and isn't counted.
fn unmatched_bytes(tallies: Tallies) -> Size {
  var unmatched = Map<List<u8>, Int>()
  for line, tally in tallies {
    if tally.surplus() <= 0 { continue }
    for piece in line.chunks(piece_size) {
      if piece.size == piece_size { unmatched.get_or_insert(piece, 0) += tally.surplus() }
    }
  }

  for line, tally in tallies {
    if tally.surplus() >= 0 { continue }
    for at in 0..=line.size - piece_size {
      if unmatched.is_empty() { return 0 }
      _ = unmatched.swap_remove(line[at..at + piece_size])
    }
  }

  unmatched.values().sum() * piece_size
}
