test "statements keep their line numbers, past comments and blank lines" {
  expected: List<Statement> = [
    Statement { line: 2, last_line: 2, head: "a b", body: "c: d" },
    Statement { line: 4, last_line: 6, head: "e", body: "f, g, h" },
  ]
  expect read("# note\n  a \t b :c: d\n\ne: f,\n  # note\n  g, h") == expected
}

test "a file from a Windows editor reads the same" {
  expect read("\u{feff}a:\u{a0}b,\r\nc\r\n") == read("a: b,\nc")
}

test "a line needs a colon, unless it follows a comma" {
  expect read("a") fails Mistake { line: 1, .. }
  expect read("a: b\nc") fails Mistake { line: 2, .. }
}

test "a terminal escape is refused" { expect read("a: \u{1b}[2J") fails Mistake { line: 1, .. } }

test "a mark that changes the direction of text is refused" {
  expect read("a: b{each("\u{200f}", "\u{202e}", "\u{2067}")}c") fails Mistake { line: 1, .. }
}

test "an unusual line break can't hide a line in a name or a comment" {
  line_break = each("\r", "\u{b}", "\u{c}", "\u{85}", "\u{2028}", "\u{2029}")
  before = each("course: X", "# note")
  expect read("a: b\n{before}{line_break}1 at credit: Maths") fails Mistake { line: 2, .. }

  // At either end of a line, it hides nothing.
  expect read("{line_break}a: b{line_break}\r\n") == read("a: b")
}

test "a list can't have an empty item" {
  expect read("a: b , c d")[0].items().join("|") == "b|c d"
  statement = read(each("a:", "a: b,", "a: b,,c", "a: b,\nc: d"))[0]
  expect statement.items() fails Mistake { line: 1, .. }
}

expect key(" Further  MATHEMATICS") == key("further mathematics")

// The proofs take `key` and `tidied` as they are, so only tests would notice a slip in them.
test "an accented name has one key, however it was typed" {
  expect key(each("YORÙBÁ", "Yoru\u{300}ba\u{301}", "\u{a0}yorùbá\t")) == key("Yorùbá")
}

test "names that differ in more than case and spacing have different keys" {
  names = ["Fine Art", "Fine Arts", "FineArt", "Fine-Art", "Art Fine", "Fine", "Finé Art", "Art"]
  expect Set.of(names.map(name => key(name))).size == names.size
}

test "spacing a line changes only its white space" (text: Text) {
  tidy = single_spaced(text)
  expect tidy.char_list().filter(char => char != ' ')
    == text.char_list().filter(char => not char.is_space())
  expect tidy == tidy.trim() and not tidy.contains("  ")
}
