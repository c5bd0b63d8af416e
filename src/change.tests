test "a replaced line is one lost and one added" {
  expect measure("a\nb\nc\n", "a\nB\nc\nd\n") is Change { added: 2, lost: 1, lines_before: 3, .. }
}

test "moving lines or ending the last one changes nothing" {
  expect measure("a\nb\nc", "c\na\nb\n") is Change { added: 0, lost: 0, lines_before: 3, .. }
}

test "an empty file has no lines, and a blank line is one" {
  expect measure("", "\n") is Change { added: 1, lost: 0, lines_before: 0, .. }
  expect measure("\n\n", "") is Change { added: 0, lost: 2, lines_before: 2, .. }
}

test "only lines that each copy has once are followed, and the last has no next" {
  expect measure("a\nb\nc\n", "b\na\nc\n").reordered == 2
  expect measure("a\nb\nc\n", "a\nc\nb\n").reordered == 3
  expect measure("a\nb\nc\nd\n", "c\na\nnew\nb\nc\n").reordered == 0
  expect measure("a\nb\na\nc\n", "b\nc\na\n").reordered == 0
}

test "moving one block changes the order of three lines at most" (
  ahead: WordCount,
  block: WordCount,
  passed: WordCount,
  behind: WordCount,
) {
  (middle, end) = (ahead + block, ahead + block + passed)
  swapped = words(middle, end, 1) + words(ahead, middle, 1)
  after = words(0, ahead, 1) + swapped + words(end, end + behind, 1)
  expect measure(words(0, end + behind, 1), after).reordered <= 3
}

// There are only a few, so that they often repeat.
table Line | text: Str {
  blank    | "\n"
  a        | "a\n"
  aa       | "aa\n"
  a_crlf   | "a\r\n"
  b        | "b\n"
}

fn text_of(lines: [Line]) -> Text { lines.map(line => line.text).join("") }

test "matches crossing off lines one by one" (before: List<Line>, after: List<Line>) {
  var unmatched = copy after, lost = 0
  for line in before {
    if unmatched.find(line) is some(at) { _ = unmatched.remove(at) } else { lost += 1 }
  }

  change = measure(text_of(before), text_of(after))
  expect (change.added, change.lost, change.lines_before) == (unmatched.size, lost, before.size)
}

// Whether it's a large deletion to replace `lost` of a file's lines with others of the same length.
fn is_large_rewrite(lost: Size, lines: Size) -> Bool {
  measure("a\n".repeat(lines), "b\n".repeat(lost) + "a\n".repeat(lines - lost)).is_large_deletion()
}

test "a large deletion is 20 lines, or 5 that are a quarter of the file" {
  expect is_large_rewrite(20, 1000) and not is_large_rewrite(19, 1000)
  expect is_large_rewrite(5, 20) and not is_large_rewrite(5, 21) and not is_large_rewrite(4, 4)
}

fn is_large_cut(before: Size, after: Size) -> Bool {
  measure("x".repeat(before), "x".repeat(after)).is_large_deletion()
}

test "cutting a long line by 2,000 bytes or by half is a large deletion" {
  expect is_large_cut(10_000, 8000) and not is_large_cut(10_000, 8001)
  expect is_large_cut(100, 50) and not is_large_cut(100, 51)
  expect not measure("a\n", "a").is_large_deletion() and not is_large_cut(0, 0)
}

// Whether it's a large deletion to overwrite the start of a line with other text of the same
// length.
fn is_large_overwrite(gone: Size, size: Size) -> Bool {
  rest = "z".repeat(size - gone)
  measure("x".repeat(gone) + rest, "y".repeat(gone) + rest).is_large_deletion()
}

test "overwriting 2,000 bytes, or 200 that are half of the file, is a large deletion" {
  expect is_large_overwrite(2000, 10_000) and not is_large_overwrite(1984, 10_000)
  expect is_large_overwrite(208, 416) and not is_large_overwrite(208, 417)
  expect not is_large_overwrite(192, 192)
}

test "the text of a lost line isn't gone if an added line has it, and each repeat counts" {
  (one, two) = ("the first 16 one", "and 16 more, two")
  expect measure("{one}{two}\n", "> {two}\n>> {one}\n").bytes_gone == 0
  expect measure("{one}{two}\n".repeat(3), "> {two}\n").bytes_gone == 48
  expect measure("{one}, and so on\n".repeat(20), "> {one}\n").bytes_gone == 20 * 27
}

// The words numbered from `first` up to but not including `end`. Each takes 8 bytes, and every
// `per_line`th ends a line.
fn words(first: Size, end: Size, per_line: WordsPerLine) -> Text {
  var text = ""
  for number in first..end {
    text.add("w{number.zero_pad(6)}{if (number + 1) % per_line == 0 { "\n" } else { " " }}")
  }

  text
}

type WordCount = Int where 0 <= it <= 3000
type WordsPerLine = Int where 1 <= it <= 4000

test "losing 2,400 bytes of text is a large deletion, whatever its lines and whatever is added" (
  ahead: WordCount,
  beyond_300: WordCount,
  behind: WordCount,
  added: WordCount,
  per_line: WordsPerLine,
) {
  cut_end = ahead + 300 + beyond_300
  end = cut_end + behind
  pasted = words(500_000, 500_000 + added, per_line)
  after = words(0, ahead, per_line) + pasted + words(cut_end, end, per_line)
  expect measure(words(0, end, per_line), after).is_large_deletion()
}

test "changing a word or adding text isn't a large deletion, however long the lines are" (
  ahead: WordCount,
  behind: WordCount,
  added: WordCount,
  per_line: WordsPerLine,
) {
  (head, tail) = (words(0, ahead + 3, per_line), words(ahead + 3, ahead + 3 + behind, per_line))
  replacement = each("a typo ", "teh " + words(500_000, 500_000 + added, per_line))
  expect not measure(head + "teh " + tail, head + replacement + tail).is_large_deletion()
}
