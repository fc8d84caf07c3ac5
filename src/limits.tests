// Runs the real main on courses that limit the number of sittings.
import server/scenarios
import ./helpers { printed, refusal, run_entry }

const subjects = "subjects: English, Mathematics, Physics, Chemistry, Biology"

// Needs all three sittings for a science course.
const tolu = """
  applicant: Tolu Adeyemi
    WAEC 2024: English C5, Mathematics E8, Physics C6
    NECO 2025: Mathematics C6, Physics B3, Chemistry D7
    GCE 2026: Chemistry C4
  """

test "only a limited course's checklist says how many sittings are allowed" with scenarios {
  courses = """
    {subjects}
    sittings: 2

    course: ND Arts
      1 at credit: English

    course: ND Statistics
      1 at B3: Mathematics
      sittings: 1

    course: Pre-ND
      sittings: any
      1 at pass: English
    """
  stdout = """
    ND Arts
    A subject may count in several tests, but only once in each, at its best grade.
    Do the tests in any order. The applicant passes only if every box is ticked.
    Sittings allowed: 2. Use the same choice of sittings for every test.
    Reject the applicant only if every choice fails.

    [ ] Test 1: at least 1 from this list
          C6 or better: English


    ND Statistics
    A subject may count in several tests, but only once in each, at its best grade.
    Do the tests in any order. The applicant passes only if every box is ticked.
    Sittings allowed: 1. Use the same choice of sittings for every test.
    Reject the applicant only if every choice fails.

    [ ] Test 1: at least 1 from this list
          B3 or better: Mathematics


    Pre-ND
    A subject may count in several tests, but only once in each, at its best grade.
    Do the tests in any order. The applicant passes only if every box is ticked.

    [ ] Test 1: at least 1 from this list
          E8 or better: English

    """
  expect run_entry("checklist courses", courses) == printed(stdout)
}

test "a limit of no sittings is refused" with scenarios {
  courses = "{subjects}\ncourse: ND Arts\n  1 at credit: English\n  sittings: 0\n"
  expect run_entry("checklist courses", courses)
    == refusal("courses:4: expected 1, 2, 3 or any after \"sittings:\"")
}

test "a pass uses the fewest sittings, and is filled from their grades alone" with scenarios {
  courses = """
    {subjects}
    course: ND Science
      1 at credit: English
      1 at credit: Mathematics
      2 at credit: Physics, Chemistry, Biology
      sittings: 2
    """
  applicants = """
    applicant: Ada Obi
      WAEC 2025: English A1, Mathematics B2, Physics F9
      NECO 2026: English C6, Mathematics C5, Physics C4, Chemistry C6
    applicant: Musa Bello
      WAEC 2024: English C6, Physics C5
      NECO 2025: English B2, Physics B3
      GCE 2026: Mathematics C4, Physics C4, Biology C6
    """
  stdout = """
    Ada Obi
      Grades: English A1 (best of 2 sittings), Mathematics B2 (best of 2 sittings),
        Physics C4 (best of 2 sittings), Chemistry C6

      ND Science: passes
        Using: NECO 2026
        1 at credit: English
          Filled by: English C6
        1 at credit: Mathematics
          Filled by: Mathematics C5
        2 at credit: Physics, Chemistry, Biology
          Filled by: Physics C4, Chemistry C6


    Musa Bello
      Grades: English B2 (best of 2 sittings), Mathematics C4,
        Physics B3 (best of 3 sittings), Biology C6

      ND Science: passes
        Using: WAEC 2024, GCE 2026
        1 at credit: English
          Filled by: English C6
        1 at credit: Mathematics
          Filled by: Mathematics C4
        2 at credit: Physics, Chemistry, Biology
          Filled by: Physics C4, Biology C6

    """
  expect run_entry("explain courses applicants", courses, applicants) == printed(stdout)
}

test "someone who needs too many sittings is shown what each choice fails" with scenarios {
  courses = """
    {subjects}
    sittings: 2
    course: ND Science
      1 at credit: English
      1 at credit: Mathematics
      2 at credit: Physics, Chemistry, Biology
    """
  stdout = """
    Tolu Adeyemi
      Grades: English C5, Mathematics C6 (best of 2 sittings),
        Physics B3 (best of 2 sittings), Chemistry C4 (best of 2 sittings)

      ND Science: rejected
        Needs more sittings than the 2 allowed
        Using: WAEC 2024, NECO 2025
          Fails test 3: needs at least 2 from this list, and has 1
            C6 or better: Physics, Chemistry, Biology
            Counted: Physics B3
            Grade too low: Chemistry D7
        Using: WAEC 2024, GCE 2026
          Fails test 2: needs at least 1 from this list, and has 0
            C6 or better: Mathematics
            Grade too low: Mathematics E8
        Using: NECO 2025, GCE 2026
          Fails test 1: needs at least 1 from this list, and has 0
            C6 or better: English

    """
  expect run_entry("explain courses applicants", courses, tolu) == printed(stdout)
}

test "the limit is given as the reason only where it is the reason" with scenarios {
  courses = """
    {subjects}
    course: ND Statistics
      sittings: 1
      1 at credit: English
      1 at credit: Mathematics
      1 at credit: Physics
    course: ND Nursing
      sittings: 1
      1 at credit: English
      2 at credit: Chemistry, Biology
    course: Pre-ND
      1 at credit: English
      1 at credit: Mathematics
    """
  applicants = """
    applicant: Ngozi Eze
      WAEC 2025: English C4, Biology C6
      NECO 2026: English D7, Mathematics B3, Physics C5, Biology B2
    """
  stdout = """
    Ngozi Eze
      Grades: English C4 (best of 2 sittings), Mathematics B3, Physics C5,
        Biology B2 (best of 2 sittings)

      ND Statistics: rejected
        Needs more sittings than the 1 allowed
        Using: WAEC 2025
          Fails test 2: needs at least 1 from this list, and has 0
            C6 or better: Mathematics
          Fails test 3: needs at least 1 from this list, and has 0
            C6 or better: Physics
        Using: NECO 2026
          Fails test 1: needs at least 1 from this list, and has 0
            C6 or better: English
            Grade too low: English D7

      ND Nursing: rejected
        Fails test 2: needs at least 2 from this list, and has 1
          C6 or better: Chemistry, Biology
          Counted: Biology B2

      Pre-ND: passes
        1 at credit: English
          Filled by: English C4
        1 at credit: Mathematics
          Filled by: Mathematics B3

    """
  expect run_entry("explain courses applicants", courses, applicants) == printed(stdout)
}

const four_courses = """
  {subjects}
  sittings: 2
  course: ND Science
    1 at credit: English
    1 at credit: Mathematics
    2 at credit: Physics, Chemistry, Biology
  course: Part-time Science
    sittings: 3
    1 at credit: English
    1 at credit: Mathematics
    2 at credit: Physics, Chemistry, Biology
  course: Pre-ND
    sittings: any
    1 at credit: English
    1 at credit: Mathematics
    2 at credit: Physics, Chemistry, Biology
  course: Scholarship
    2 at A1: any subject
  """

test "a shortlist has those with fewer sittings first, if the course has a limit" with scenarios {
  applicants = """
    {tolu}
    applicant: Musa Bello
      WAEC 2024: English C6, Physics C5
      NECO 2025: English B2, Physics B3
      GCE 2026: Mathematics C4, Physics C4, Biology C6
    applicant: Sani Garba
      WAEC 2025: English C4, Mathematics C4, Biology C6
      NECO 2026: Biology A1
    applicant: Ada Obi
      WAEC 2025: English A1, Mathematics B2, Physics F9
      NECO 2026: English C6, Mathematics C5, Physics C4, Chemistry C6
    applicant: Bisi Ojo
      WAEC 2025: English C6, Mathematics C6, Chemistry C6
      NECO 2026: Biology C6
    """
  stdout = """
    ND Science: 3 of 5 passed
      Ada Obi (1 sitting)
      Musa Bello (2 sittings)
      Bisi Ojo (2 sittings)

    Part-time Science: 4 of 5 passed
      Ada Obi (1 sitting)
      Musa Bello (2 sittings)
      Bisi Ojo (2 sittings)
      Tolu Adeyemi (3 sittings)

    Pre-ND: 4 of 5 passed
      Tolu Adeyemi
      Musa Bello
      Ada Obi
      Bisi Ojo

    Scholarship: 0 of 5 passed

    """
  expect run_entry("shortlist courses applicants", four_courses, applicants) == printed(stdout)
}

test "--course shortlists only that course" with scenarios {
  command = "shortlist courses applicants --course 'part-time science'"
  stdout = "Part-time Science: 1 of 1 passed\n  Tolu Adeyemi (3 sittings)\n"
  expect run_entry(command, four_courses, tolu) == printed(stdout)
}

test "a second limit stops a shortlist" with scenarios {
  courses = "{subjects}\nsittings: 2\ncourse: ND Arts\n  sittings: 1\n  1 at credit: English\n  sittings: 1\n"
  expect run_entry("shortlist courses applicants", courses, tolu)
    == refusal("courses:6: line 4 already gives the limit on sittings")
}
