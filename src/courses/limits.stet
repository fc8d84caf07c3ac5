// Reads the "sittings:" lines, which limit how many sittings a course accepts.
part of courses

fn is_limit(statement: Statement) -> Bool { key(statement.head) == "sittings" }

// Returns the limit that's stated among these statements, or else the inherited one.
fn read_limit(candidates: [Statement], inherited: Limit?) -> Limit? {
  claim if succeeds { is_limit_in(candidates, result, inherited) }

  stated = candidates.filter(statement => is_limit(statement))
  first = stated.first() else return inherited
  limit: Limit? = match key(first.body) {
    "1" => 1
    "2" => 2
    "3" => 3
    "any" => none
    else => fail first.mistake(`expected 1, 2, 3 or any after "sittings:"`)
  }

  if stated.get(1) is some(second) {
    fail second.mistake("line {first.line} already gives the limit on sittings")
  }

  limit
}

// A limit that's set apart at the end of a course may have been meant for the next one.
fn refuse_stray_limit(section: Section, file_lines: [Str]) {
  claim fails == has_stray_limit(section, file_lines)

  (before, last) = match section.contents {
    [] => return
    [only] => (section.heading, only)
    [.., second_last, last_one] => (second_last, last_one)
  }

  // A blank line makes no statement, so only the file's text has it. Line numbers start at 1.
  between = file_lines[before.last_line..last.line - 1]
  if is_limit(last) and between.any(line => statements.is_blank(line)) {
    fail last.mistake(
      `move this limit to just below the "course:" line that it's for: a blank line sets it apart`
    )
  }
}

// What the claims say of limits.

spec fn without_limits(candidates: [Statement]) -> [Statement] {
  candidates.filter(statement => key(statement.head) != "sittings")
}

// One statement gives this limit and no other gives any, or else it's the inherited one.
spec fn is_limit_in(candidates: [Statement], limit: Limit?, inherited: Limit?) -> Bool {
  stated = candidates.filter(statement => key(statement.head) == "sittings")
  if stated.size == 0 { return limit == inherited }
  word = key(stated[0].body)
  stated.size == 1 and match limit {
    some(most) => word.size == 1 and Int(word[0]) - '0' == most
    none => word == "any"
  }
}

// The course's last line is a limit, and a blank line comes between it and the line before.
spec fn has_stray_limit(section: Section, file_lines: [Str]) -> Bool {
  [.., before, last] = ([section.heading] + section.contents) else return false
  key(last.head) == "sittings" and any at, line in file_lines {
    before.last_line < at + 1 < last.line and statements.is_blank(line)
  }
}
