// What the commands share: opening the files, and reporting a mistake in one.
import server/scenarios
import ./helpers { ada_and_musa, refusal, run_entry, science_and_art }

const misspelled_course = "subjects: Art\ncourse: X\n1 at pass: Arts"
const misspelled_last_slip = "applicant: Ada\nWAEC: Art A1\napplicant: Musa\nWAEC: Math A1"

const explain = "explain courses applicants"

test "a bad courses file is refused, and nothing is printed" with scenarios {
  expect run_entry("checklist absent", science_and_art) == refusal("absent: no such file or folder")
  expect run_entry("checklist courses", misspelled_course)
    == refusal(`courses:3: "Arts" isn't one of the subjects, or a list from above`)
}

test "a mistake in the last applicant stops the run before any verdict" with scenarios {
  expect run_entry(explain, science_and_art, misspelled_last_slip)
    == refusal(`applicants:4: "Math" isn't one of the subjects in the courses file`)
}

test "shortlist refuses what explain does, in the same words" with scenarios {
  (operands, courses) = each(
    ("courses applicants", science_and_art),
    ("courses applicants", misspelled_course),
    ("courses absent", science_and_art),
    ("courses applicants --course Law", science_and_art),
  )
  refused = run_entry("explain {operands}", courses, misspelled_last_slip)
  expect refused.exit_code == 2
  expect run_entry("shortlist {operands}", courses, misspelled_last_slip) == refused
}

test "a name that isn't in UTF-8 is refused with its line" with scenarios {
  windows_1252 = concat(["applicant: Ada\r\nWAEC: Art A1\r\napplicant: Ad", [0xe9], "\r\n"])
  expect run_entry(explain, science_and_art, windows_1252)
    == refusal("applicants:3: this line isn't UTF-8 text")
}

// Changes one byte of a text, or cuts it off there.
fn damaged(text: Str, position: u16, new_byte: u8?) -> List<u8> {
  var bytes = copy text.bytes
  at = Int(position) % bytes.size
  if new_byte is some(byte) { bytes[at] = byte } else { bytes.truncate(at) }
  bytes
}

test "a damaged file is either explained, or refused with a line" (
  in_courses: Bool,
  position: u16,
  new_byte: u8?,
) with scenarios {
  outcome = if in_courses {
    run_entry(explain, damaged(science_and_art, position, new_byte), ada_and_musa)
  } else {
    run_entry(explain, science_and_art, damaged(ada_and_musa, position, new_byte))
  }

  is_refused = outcome.exit_code == 2
  expect is_refused or outcome.exit_code == 0
  expect outcome.stdout.is_empty() == is_refused
  expect outcome.stderr.is_empty() != is_refused
  if is_refused {
    ["entry", " courses" | " applicants", line, _, ..] =
      outcome.stderr.split(':').list() else panic("a refusal gives a file, a line and a reason")
    expect line.to_int() is some(1..=9)
  }
}
