// Runs the real main on courses that limit the number of sittings.
import server/scenarios { CommandResult, run_command }
import ./main as program

// The first of `courses` is line 2, after the subjects.
fn expect_run(command: Str, courses: Str, applicants: Str, expected: CommandResult) {
  subjects = "subjects: English, Mathematics, Physics, Chemistry, Biology\n"
  courses_file = subjects + courses
  files = [("courses", courses_file.bytes), ("applicants", applicants.bytes)]
  scenarios.run(program.main, autostart: false, files: files, () => {
    expect run_command(command) == expected
  })
}

test "only a limited course's checklist says how many sittings are allowed" with scenarios {
  courses = """
    sittings: 2

    course: ND Arts
      1 at credit: English

    course: ND Statistics
      1 at B3: Mathematics
      sittings: 1

    course: Pre-ND
      sittings: any
      1 at pass: English
    """
  stdout = """
    ND Arts
    A subject may count in several tests, but only once in each, at its best grade.
    Do the tests in any order. The applicant passes only if every box is ticked.
    Sittings allowed: 2. Use the same choice of sittings for every test.
    Reject the applicant only if every choice fails.

    [ ] Test 1: at least 1 from this list
          C6 or better: English


    ND Statistics
    A subject may count in several tests, but only once in each, at its best grade.
    Do the tests in any order. The applicant passes only if every box is ticked.
    Sittings allowed: 1. Use the same choice of sittings for every test.
    Reject the applicant only if every choice fails.

    [ ] Test 1: at least 1 from this list
          B3 or better: Mathematics


    Pre-ND
    A subject may count in several tests, but only once in each, at its best grade.
    Do the tests in any order. The applicant passes only if every box is ticked.

    [ ] Test 1: at least 1 from this list
          E8 or better: English

    """
  expect_run("checklist courses", courses, "", CommandResult { stdout })
}

test "a limit of no sittings is refused" with scenarios {
  courses = "course: ND Arts\n  1 at credit: English\n  sittings: 0\n"
  stderr = "entry: courses:4: expected 1, 2, 3 or any after \"sittings:\"\n"
  expect_run("checklist courses", courses, "", CommandResult { exit_code: 2, stderr })
}
