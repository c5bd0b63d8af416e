test "a replaced line is one lost and one added" {
  expect measure("a\nb\nc\n", "a\nB\nc\nd\n") == Change { added: 2, lost: 1, lines_before: 3 }
}

test "moving lines or ending the last one changes nothing" {
  expect measure("a\nb\nc", "c\na\nb\n") == Change { added: 0, lost: 0, lines_before: 3 }
}

test "an empty file has no lines, and a blank line is one" {
  expect measure("", "\n") == Change { added: 1, lost: 0, lines_before: 0 }
  expect measure("\n\n", "") == Change { added: 0, lost: 2, lines_before: 2 }
}

// There are only a few, so that they often repeat.
table Line | text: Str {
  blank    | "\n"
  a        | "a\n"
  aa       | "aa\n"
  a_crlf   | "a\r\n"
  b        | "b\n"
}

fn text_of(lines: [Line]) -> Text { lines.map(line => line.text).join("") }

test "matches crossing off lines one by one" (before: List<Line>, after: List<Line>) {
  var unmatched = copy after, lost = 0
  for line in before {
    if unmatched.find(line) is some(at) { _ = unmatched.remove(at) } else { lost += 1 }
  }

  change = measure(text_of(before), text_of(after))
  expect (change.added, change.lost, change.lines_before) == (unmatched.size, lost, before.size)
}
