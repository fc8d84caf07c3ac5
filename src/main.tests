// These tests run the real main on a simulated machine.
import server/scenarios
import ./helpers { printed, refusal, run_entry }

const courses_file = """
  subjects: Maths, Physics, Chemistry, Biology, Economics, Art
  list Sciences: Physics, Chemistry, Biology
  course: Science
    1 at credit: Maths
    2 at credit: Sciences
    1 at pass: Chemistry, Economics
  course: Art
    1 at A1: Art
  """

const instructions = """
  A subject may count in several tests, but only once in each, at its best grade.
  Do the tests in any order. The applicant passes only if every box is ticked.
  """

const art_page = """
  Art
  {instructions}

  [ ] Test 1: at least 1 from this list
        A1: Art

  """

const applicants_file = """
  applicant: Ada
    WAEC: Maths B2, Physics C6, Chemistry A1, Biology C4, Art A1
  applicant: Musa
    WAEC: Maths D7, Physics B3, Chemistry E8
    NECO: Maths C5, Physics C4, Art B2
  """

const misspelled_course = "subjects: Art\ncourse: X\n1 at pass: Arts"
const misspelled_last_slip = "applicant: Ada\nWAEC: Art A1\napplicant: Musa\nWAEC: Math A1"

const explain = "explain courses applicants"

test "each course gets a checklist" with scenarios {
  expected = """
    Science
    {instructions}

    [ ] Test 1: at least 1 from this list
          C6 or better: Maths

    [ ] Test 2: at least 2 from this list
          C6 or better: Physics, Chemistry, Biology

    [ ] Test 3: at least 3 from this list
          C6 or better: Physics, Biology
          E8 or better: Chemistry, Economics


    {art_page}
    """
  expect run_entry("checklist courses", courses_file) == printed(expected)
}

test "--course picks one course" with scenarios {
  expect run_entry("checklist courses --course ART", courses_file) == printed(art_page)
  expect run_entry("checklist courses --course Art\u{200b}", courses_file).stdout == art_page
  expect run_entry("checklist courses --course Law", courses_file)
    == refusal(`no course is called "Law"`)
}

test "a bad courses file is refused, and nothing is printed" with scenarios {
  expect run_entry("checklist absent", courses_file) == refusal("absent: no such file or folder")
  expect run_entry("checklist courses", misspelled_course)
    == refusal(`courses:3: "Arts" isn't one of the subjects, or a list from above`)
}

test "a limit among the subjects is refused, with the line where they begin" with scenarios {
  advice = `take "sitting" out of the name "sittings: 2", and give any limit a line of its own`
  courses = """
    # Entry for 2027
    subjects: Art, Music, sittings: 2

    course: ND Fine Art
      2 at credit: Art, Music
    """
  expect run_entry("checklist courses", courses) == refusal("courses:2: {advice}")
}

// Ada's Chemistry can't be one of her sciences, and Musa's two credits in Physics are one subject.
test "each applicant's verdicts are explained" with scenarios {
  expected = """
    Ada
      Grades: Maths B2, Physics C6, Chemistry A1, Biology C4, Art A1

      Science: passes
        1 at credit: Maths
          Filled by: Maths B2
        2 at credit: Sciences
          Filled by: Physics C6, Biology C4
        1 at pass: Chemistry, Economics
          Filled by: Chemistry A1

      Art: passes
        1 at A1: Art
          Filled by: Art A1


    Musa
      Grades: Maths C5 (best of 2 sittings), Physics B3 (best of 2 sittings),
        Chemistry E8, Art B2

      Science: rejected
        Fails test 2: needs at least 2 from this list, and has 1
          C6 or better: Physics, Chemistry, Biology
          Counted: Physics B3
          Grade too low: Chemistry E8
        Fails test 3: needs at least 3 from this list, and has 2
          C6 or better: Physics, Biology
          E8 or better: Chemistry, Economics
          Counted: Physics B3, Chemistry E8

      Art: rejected
        Fails test 1: needs at least 1 from this list, and has 0
          A1: Art
          Grade too low: Art B2

    """
  expect run_entry(explain, courses_file, applicants_file) == printed(expected)
}

test "--course explains only that course" with scenarios {
  output = run_entry("{explain} --course art", courses_file, applicants_file).stdout
  expect output.count("  Art: ") == 2 and not output.contains("Science")
}

test "a mistake in the last applicant stops the run before any verdict" with scenarios {
  expect run_entry(explain, courses_file, misspelled_last_slip)
    == refusal(`applicants:4: "Math" isn't one of the subjects in the courses file`)
}

test "shortlist refuses what explain does, in the same words" with scenarios {
  (operands, courses) = each(
    ("courses applicants", courses_file),
    ("courses applicants", misspelled_course),
    ("courses absent", courses_file),
    ("courses applicants --course Law", courses_file),
  )
  refused = run_entry("explain {operands}", courses, misspelled_last_slip)
  expect refused.exit_code == 2
  expect run_entry("shortlist {operands}", courses, misspelled_last_slip) == refused
}

test "a name that isn't in UTF-8 is refused with its line" with scenarios {
  windows_1252 = concat(["applicant: Ada\r\nWAEC: Art A1\r\napplicant: Ad", [0xe9], "\r\n"])
  expect run_entry(explain, courses_file, windows_1252)
    == refusal("applicants:3: this line isn't UTF-8 text")
}

// Changes one byte of a text, or cuts it off there.
fn damaged(text: Str, position: u16, new_byte: u8?) -> List<u8> {
  var bytes = copy text.bytes
  at = Int(position) % bytes.size
  if new_byte is some(byte) { bytes[at] = byte } else { bytes.truncate(at) }
  bytes
}

test "a damaged file is either explained, or refused with a line" (
  in_courses: Bool,
  position: u16,
  new_byte: u8?,
) with scenarios {
  outcome = if in_courses {
    run_entry(explain, damaged(courses_file, position, new_byte), applicants_file)
  } else {
    run_entry(explain, courses_file, damaged(applicants_file, position, new_byte))
  }

  is_refused = outcome.exit_code == 2
  expect is_refused or outcome.exit_code == 0
  expect outcome.stdout.is_empty() == is_refused
  expect outcome.stderr.is_empty() != is_refused
  if is_refused {
    ["entry", " courses" | " applicants", line, _, ..] =
      outcome.stderr.split(':').list() else panic("a refusal gives a file, a line and a reason")
    expect line.to_int() is some(1..=9)
  }
}

const sample_courses: [u8] = embed "../samples/courses.txt"
const sample_applicants: [u8] = embed "../samples/applicants.txt"

test "each sample applicant passes for one course" with scenarios {
  output = run_entry(explain, sample_courses, sample_applicants).stdout
  passes = output.lines().filter_map(line => line.trim().strip_suffix(": passes"))
  expect passes.join(", ") == "ND Science Laboratory Technology, ND Accountancy, ND Surveying"
}
