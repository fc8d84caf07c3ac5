// What `entry explain` prints.
import server/scenarios
import ./helpers { ada_and_musa, five_subjects, printed, run_entry, science_and_art, tolu }

const explain = "explain courses applicants"

// Ada's Chemistry can't be one of her sciences, and Musa's two credits in Physics are one subject.
test "each applicant's verdicts are explained" with scenarios {
  expected = """
    Ada
      Grades: Maths B2, Physics C6, Chemistry A1, Biology C4, Art A1

      Science: passes
        1 at credit: Maths
          Filled by: Maths B2
        2 at credit: Sciences
          Filled by: Physics C6, Biology C4
        1 at pass: Chemistry, Economics
          Filled by: Chemistry A1

      Art: passes
        1 at A1: Art
          Filled by: Art A1


    Musa
      Grades: Maths C5 (best of 2 sittings), Physics B3 (best of 2 sittings),
        Chemistry E8, Art B2

      Science: rejected
        Fails test 2: needs at least 2 from this list, and has 1
          C6 or better: Physics, Chemistry, Biology
          Counted: Physics B3
          Grade too low: Chemistry E8
        Fails test 3: needs at least 3 from this list, and has 2
          C6 or better: Physics, Biology
          E8 or better: Chemistry, Economics
          Counted: Physics B3, Chemistry E8

      Art: rejected
        Fails test 1: needs at least 1 from this list, and has 0
          A1: Art
          Grade too low: Art B2

    """
  expect run_entry(explain, science_and_art, ada_and_musa) == printed(expected)
}

test "an F9 is shown as too low, and not as missing" with scenarios {
  courses = """
    subjects: Physics, Chemistry, Biology, Economics
    list Sciences: Physics, Chemistry, Biology

    course: ND Food Technology
      2 at credit: Sciences
      1 at pass: Chemistry, Economics
    """
  applicants = """
    applicant: Ada Obi
      WAEC 2026: Chemistry A1, Physics C6, Biology C4
    applicant: Musa Bello
      WAEC 2025: Physics B3, Chemistry E8
      NECO 2026: Physics C4, Economics F9
    """
  stdout = """
    Ada Obi
      Grades: Physics C6, Chemistry A1, Biology C4

      ND Food Technology: passes
        2 at credit: Sciences
          Filled by: Physics C6, Biology C4
        1 at pass: Chemistry, Economics
          Filled by: Chemistry A1


    Musa Bello
      Grades: Physics B3 (best of 2 sittings), Chemistry E8, Economics F9

      ND Food Technology: rejected
        Fails test 1: needs at least 2 from this list, and has 1
          C6 or better: Physics, Chemistry, Biology
          Counted: Physics B3
          Grade too low: Chemistry E8
        Fails test 2: needs at least 3 from this list, and has 2
          C6 or better: Physics, Biology
          E8 or better: Chemistry, Economics
          Counted: Physics B3, Chemistry E8
          Grade too low: Economics F9

    """
  expect run_entry(explain, courses, applicants) == printed(stdout)
}

test "--course explains only that course" with scenarios {
  output = run_entry("{explain} --course art", science_and_art, ada_and_musa).stdout
  expect output.count("  Art: ") == 2 and not output.contains("Science")
}

test "a pass uses the fewest sittings, and is filled from their grades alone" with scenarios {
  courses = """
    {five_subjects}
    course: ND Science
      1 at credit: English
      1 at credit: Mathematics
      2 at credit: Physics, Chemistry, Biology
      sittings: 2
    """
  applicants = """
    applicant: Ada Obi
      WAEC 2025: English A1, Mathematics B2, Physics F9
      NECO 2026: English C6, Mathematics C5, Physics C4, Chemistry C6
    applicant: Musa Bello
      WAEC 2024: English C6, Physics C5
      NECO 2025: English B2, Physics B3
      GCE 2026: Mathematics C4, Physics C4, Biology C6
    """
  stdout = """
    Ada Obi
      Grades: English A1 (best of 2 sittings), Mathematics B2 (best of 2 sittings),
        Physics C4 (best of 2 sittings), Chemistry C6

      ND Science: passes
        Using: NECO 2026
        1 at credit: English
          Filled by: English C6
        1 at credit: Mathematics
          Filled by: Mathematics C5
        2 at credit: Physics, Chemistry, Biology
          Filled by: Physics C4, Chemistry C6


    Musa Bello
      Grades: English B2 (best of 2 sittings), Mathematics C4,
        Physics B3 (best of 3 sittings), Biology C6

      ND Science: passes
        Using: WAEC 2024, GCE 2026
        1 at credit: English
          Filled by: English C6
        1 at credit: Mathematics
          Filled by: Mathematics C4
        2 at credit: Physics, Chemistry, Biology
          Filled by: Physics C4, Biology C6

    """
  expect run_entry(explain, courses, applicants) == printed(stdout)
}

test "the first sitting with the fourth comes before the second with the third" with scenarios {
  courses = "\u{feff}Sittings: 2\r\nsubjects: Art, Music, English, Yoruba\r\n\r\n"
    + "course: ND Art\r\n  4 at credit: any subject\r\n"
  applicants = "\u{feff}applicant: Tolu Adeyemi\r\n"
    + "  WAEC 2023: art c6,\r\n    MUSIC C5\r\n"
    + "  NECO 2024: Art A1, English A1\r\n"
    + "  WAEC 2025: Music A1, Yoruba A1\r\n"
    + "  GCE 2026: Eng\u{200b}lish C4, Yoruba  B3\r\n"
  stdout = """
    Tolu Adeyemi
      Grades: Art A1 (best of 2 sittings), Music A1 (best of 2 sittings),
        English A1 (best of 2 sittings), Yoruba A1 (best of 2 sittings)

      ND Art: passes
        Using: WAEC 2023, GCE 2026
        4 at credit: any subject
          Filled by: Art C6, Music C5, English C4, Yoruba B3

    """
  expect run_entry(explain, courses, applicants) == printed(stdout)
}

test "someone who needs too many sittings is shown what each choice fails" with scenarios {
  courses = """
    {five_subjects}
    sittings: 2
    course: ND Science
      1 at credit: English
      1 at credit: Mathematics
      2 at credit: Physics, Chemistry, Biology
    """
  stdout = """
    Tolu Adeyemi
      Grades: English C5, Mathematics C6 (best of 2 sittings),
        Physics B3 (best of 2 sittings), Chemistry C4 (best of 2 sittings)

      ND Science: rejected
        Needs more sittings than the 2 allowed
        Using: WAEC 2024, NECO 2025
          Fails test 3: needs at least 2 from this list, and has 1
            C6 or better: Physics, Chemistry, Biology
            Counted: Physics B3
            Grade too low: Chemistry D7
        Using: WAEC 2024, GCE 2026
          Fails test 2: needs at least 1 from this list, and has 0
            C6 or better: Mathematics
            Grade too low: Mathematics E8
        Using: NECO 2025, GCE 2026
          Fails test 1: needs at least 1 from this list, and has 0
            C6 or better: English

    """
  expect run_entry(explain, courses, tolu) == printed(stdout)
}

test "the limit is given as the reason only where it is the reason" with scenarios {
  courses = """
    {five_subjects}
    course: ND Statistics
      sittings: 1
      1 at credit: English
      1 at credit: Mathematics
      1 at credit: Physics
    course: ND Nursing
      sittings: 1
      1 at credit: English
      2 at credit: Chemistry, Biology
    course: Pre-ND
      1 at credit: English
      1 at credit: Mathematics
    """
  applicants = """
    applicant: Ngozi Eze
      WAEC 2025: English C4, Biology C6
      NECO 2026: English D7, Mathematics B3, Physics C5, Biology B2
    """
  stdout = """
    Ngozi Eze
      Grades: English C4 (best of 2 sittings), Mathematics B3, Physics C5,
        Biology B2 (best of 2 sittings)

      ND Statistics: rejected
        Needs more sittings than the 1 allowed
        Using: WAEC 2025
          Fails test 2: needs at least 1 from this list, and has 0
            C6 or better: Mathematics
          Fails test 3: needs at least 1 from this list, and has 0
            C6 or better: Physics
        Using: NECO 2026
          Fails test 1: needs at least 1 from this list, and has 0
            C6 or better: English
            Grade too low: English D7

      ND Nursing: rejected
        Fails test 2: needs at least 2 from this list, and has 1
          C6 or better: Chemistry, Biology
          Counted: Biology B2

      Pre-ND: passes
        1 at credit: English
          Filled by: English C4
        1 at credit: Mathematics
          Filled by: Mathematics B3

    """
  expect run_entry(explain, courses, applicants) == printed(stdout)
}

const sample_courses: [u8] = embed "../samples/courses.txt"
const sample_applicants: [u8] = embed "../samples/applicants.txt"

test "each sample applicant passes for one course" with scenarios {
  output = run_entry(explain, sample_courses, sample_applicants).stdout
  passes = output.lines().filter_map(line => line.trim().strip_suffix(": passes"))
  expect passes.join(", ") == "ND Science Laboratory Technology, ND Accountancy, ND Surveying"
}
