// The syntax that both input files share. A statement is `HEAD: BODY`, and goes on to the next line
// if it ends with a comma. Blank lines and those that begin with # are skipped.
import unicode

// A statement runs from `line` to `last_line`. Its text is trimmed, with one space between words.
pub data Statement { line: Int, last_line: Int, head: Text, body: Text }

pub data Mistake { line: Int, message: Text }

pub fn text_of(bytes: [u8]) -> Str {
  if bytes.utf8() is some(text) { return text }
  index = bytes.split('\n').list().find_where(line => line.utf8() is none)
    else panic("lines of UTF-8 make a file of UTF-8")
  fail Mistake { line: index + 1, message: "this line isn't UTF-8 text" }
}

pub fn read(text: Str) -> List<Statement> {
  // No line is lost or read twice, and each statement says just what its own lines do.
  claim if succeeds { are_statements_of(result, text.lines()) }

  var statements = List<Statement>()
  for index, raw in text.lines() {
    invariant are_statements_up_to(statements, text.lines(), index)
    invariant if statements.last() is some(latest) {
      every at in latest.last_line..index { is_skipped(text.lines()[at]) }
    }

    line = index + 1
    if unicode.trim(without_invisibles(raw)).chars.any(char => is_line_break(char)) {
      fail Mistake { line, message: "this line has a line break in it that isn't LF or CR LF" }
    }

    content = tidied(raw)
    if content.is_empty() or content.starts_with("#") { continue }
    if content.chars.any(char => char.is_unsafe_to_print()) {
      fail Mistake { line, message: "this line has an invisible control character" }
    }

    if content.cut(':') is (head, some(body)) {
      statements.push(Statement { line, last_line: line, head: head.trim(), body: body.trim() })
    } else if edit statements.last() is some(previous) and previous.body.ends_with(",") {
      spec before = previous
      previous.body.add(" {content}")
      previous.last_line = line
      proof line_continues(before, previous, text.lines())
    } else {
      fail Mistake { line, message: "expected a colon here, or a comma to end the line before" }
    }
  }

  statements
}

pub spec fn are_statements_of(statements: [Statement], lines: [Str]) -> Bool {
  are_statements_up_to(statements, lines, lines.size)
}

// The statements follow one another, and only skipped lines are left out of the first `end`.
spec fn are_statements_up_to(statements: [Statement], lines: [Str], end: Int) -> Bool {
  end <= lines.size
    and (every statement in statements {
      statement.last_line <= end and is_written_in(statement, lines)
    })
    and (every i in 1..statements.size { statements[i - 1].last_line < statements[i].line })
    and every at in 0..end {
      is_skipped(lines[at]) or any each in statements { each.line <= at + 1 <= each.last_line }
    }
}

// Only the first line has a colon, and the body is the rest of it, followed by the other lines.
spec fn is_written_in(statement: Statement, lines: [Str]) -> Bool {
  opaque
  1 <= statement.line <= statement.last_line <= lines.size
    and not is_skipped(lines[statement.line - 1])
    and tidied(lines[statement.line - 1]).cut(':') is (head, some(body))
    and statement.head == head.trim()
    and statement.body
      == body.trim()
        + lines[statement.line..statement.last_line].flat_map(line => continuation(line))
    and every at in statement.line..statement.last_line { not continuation(lines[at]).has(':') }
}

spec fn continuation(line: Str) -> [u8] {
  if is_skipped(line) { [] } else { " " + tidied(line) }
}

spec fn is_skipped(line: Str) -> Bool { tidied(line).size == 0 or tidied(line).starts_with("#") }

// A statement can take in a later line with no colon, if only skipped lines come between.
proof fn line_continues(before: Statement, after: Statement, lines: [Str]) {
  require is_written_in(before, lines), before.last_line < after.last_line <= lines.size
  require 0 <= before.last_line, after.line == before.line, after.head == before.head
  require every at in before.last_line..after.last_line - 1 { is_skipped(lines[at]) }
  require after.body == before.body + continuation(lines[after.last_line - 1])
  require not continuation(lines[after.last_line - 1]).has(':')
  claim is_written_in(after, lines)
}

// An editor may start a new line at any of these. If one were read as a space, the line after it
// would be lost in a name or a comment.
fn is_line_break(char: Char) -> Bool {
  char is '\r' | '\u{b}' | '\u{c}' | '\u{85}' | '\u{2028}' | '\u{2029}'
}

pub fn Statement.mistake(self, message: Str) -> Mistake { Mistake { line: @line, message } }

// Splits the body at its commas.
pub fn Statement.items(self) -> List<Str> {
  claim if succeeds { result == @body.parts(',').map(part => part.trim()) }

  items = @body.split(',').map(item => item.trim())
  if items.any(item => item.is_empty()) {
    fail @mistake("expected an item after the colon, and after each comma")
  }

  items
}

// Names that differ only in case, spacing or invisible characters have the same key.
pub fn key(name: Str) -> Text { unicode.name_key(tidied(name)) }

pub fn is_blank(line: Str) -> Bool { tidied(line).is_empty() }

fn tidied(text: Str) -> Text { single_spaced(without_invisibles(text)) }

// Drops characters such as a zero-width space or a soft hyphen. A mark that changes the direction
// of text can be seen in its effect, so it stays, and `read` refuses it.
fn without_invisibles(text: Str) -> Text {
  if text.is_ascii() { return text }

  var visible = ""
  for char in text.chars {
    if not unicode.is_default_ignorable(char) or char.is_unsafe_to_print() {
      visible.push_char(char)
    }
  }

  visible
}

fn single_spaced(text: Str) -> Text { unicode.words(text).join(" ") }
