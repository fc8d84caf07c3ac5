// What `entry shortlist` prints, with and without `--reasons`.
import server/scenarios
import ./helpers { five_subjects, printed, refusal, run_entry, tolu }

const four_courses = """
  {five_subjects}
  sittings: 2
  course: ND Science
    1 at credit: English
    1 at credit: Mathematics
    2 at credit: Physics, Chemistry, Biology
  course: Part-time Science
    sittings: 3
    1 at credit: English
    1 at credit: Mathematics
    2 at credit: Physics, Chemistry, Biology
  course: Pre-ND
    sittings: any
    1 at credit: English
    1 at credit: Mathematics
    2 at credit: Physics, Chemistry, Biology
  course: Scholarship
    2 at A1: any subject
  """

test "a shortlist has those with fewer sittings first, if the course has a limit" with scenarios {
  applicants = """
    {tolu}
    applicant: Musa Bello
      WAEC 2024: English C6, Physics C5
      NECO 2025: English B2, Physics B3
      GCE 2026: Mathematics C4, Physics C4, Biology C6
    applicant: Sani Garba
      WAEC 2025: English C4, Mathematics C4, Biology C6
      NECO 2026: Biology A1
    applicant: Ada Obi
      WAEC 2025: English A1, Mathematics B2, Physics F9
      NECO 2026: English C6, Mathematics C5, Physics C4, Chemistry C6
    applicant: Bisi Ojo
      WAEC 2025: English C6, Mathematics C6, Chemistry C6
      NECO 2026: Biology C6
    """
  stdout = """
    ND Science: 3 of 5 passed
      Ada Obi (1 sitting)
      Musa Bello (2 sittings)
      Bisi Ojo (2 sittings)

    Part-time Science: 4 of 5 passed
      Ada Obi (1 sitting)
      Musa Bello (2 sittings)
      Bisi Ojo (2 sittings)
      Tolu Adeyemi (3 sittings)

    Pre-ND: 4 of 5 passed
      Tolu Adeyemi
      Musa Bello
      Ada Obi
      Bisi Ojo

    Scholarship: 0 of 5 passed

    """
  expect run_entry("shortlist courses applicants", four_courses, applicants) == printed(stdout)
}

test "--course shortlists only that course" with scenarios {
  command = "shortlist courses applicants --course 'part-time science'"
  stdout = "Part-time Science: 1 of 1 passed\n  Tolu Adeyemi (3 sittings)\n"
  expect run_entry(command, four_courses, tolu) == printed(stdout)
}

test "only the last --course counts" with scenarios {
  courses = """
    subjects: Art, Music
    course: ND Art (1 at credit)
      1 at credit: Art
    course: ND Music
      1 at credit: Music
    """
  applicants = """
    applicant: Ada Obi
      WAEC 2026: Art C6, Music D7
    applicant: Musa Bello
      WAEC 2026: Art D7, Music C6
    """
  command = "shortlist courses applicants --course 'ND Music' --course 'nd art (1 at credit)'"
  expect run_entry(command, courses, applicants)
    == printed("ND Art (1 at credit): 1 of 2 passed\n  Ada Obi\n")
}

const with_reasons = "shortlist courses applicants --reasons"

const science = """
  subjects: English, Mathematics, Physics, Chemistry, Biology, Agriculture,
    Geography, Economics
  list Sciences: Physics, Chemistry, Biology, Agriculture

  course: ND Science
    1 at credit: Mathematics
    2 at credit: Sciences
    2 at pass: English, Biology, Chemistry, Economics
  """

const four_applicants = """
  applicant: Tolu Adeyemi
    WAEC 2026: English B3, Mathematics C4, Chemistry B2, Biology C5, Geography A1
  applicant: Ada Obi
    WAEC 2026: English D7, Mathematics C6, Physics C6, Chemistry C4, Economics E8
  applicant: Ngozi Eze
    WAEC 2026: English C5, Mathematics D7, Physics F9, Biology E8
  applicant: Bala Sani
    WAEC 2025: English C4, Mathematics B2, Biology C4, Chemistry D7
    NECO 2026: Biology B3, Economics C5
  """

test "the rejected follow those who pass, each with the first test that they fail" with scenarios {
  stdout = """
    ND Science: 1 of 4 passed
      Ada Obi
      Rejected:
        Tolu Adeyemi: fails test 3 (needs 4, has 3)
        Ngozi Eze: fails test 1 (needs 1, has 0)
        Bala Sani: fails test 2 (needs 2, has 1)

    """
  expect run_entry(with_reasons, science, four_applicants) == printed(stdout)
}

test "only shortlist takes --reasons" with scenarios {
  command = each("checklist courses --reasons", "explain courses applicants --reasons")
  expect run_entry(command, science, four_applicants)
    == refusal("unknown option --reasons (see --help)")
}

const two_sittings = """
  subjects: English, Mathematics, Physics, Chemistry, Biology
  sittings: 2

  course: ND Science
    1 at credit: English
    1 at credit: Mathematics
    2 at credit: Physics, Chemistry, Biology
  """

test "on a limited course, the passes are by sittings and the rejected as in the file"
    with scenarios {
  applicants = """
    applicant: Musa Bello
      WAEC 2025: English C5, Mathematics E8, Biology C4
      NECO 2026: Mathematics C6, Physics B3
    applicant: Tolu Adeyemi
      WAEC 2025: English B3, Mathematics F9, Physics C4
      NECO 2026: Mathematics C5, Physics A1, Chemistry D7
    applicant: Ada Obi
      WAEC 2026: English B2, Mathematics B3, Chemistry C4, Biology C6
    applicant: Ngozi Eze
      WAEC 2026: English D7, Mathematics C4, Physics C4, Chemistry C4
    """
  stdout = """
    ND Science: 2 of 4 passed
      Ada Obi (1 sitting)
      Musa Bello (2 sittings)
      Rejected:
        Tolu Adeyemi: fails test 3 (needs 2, has 1)
        Ngozi Eze: fails test 1 (needs 1, has 0)

    """
  expect run_entry(with_reasons, two_sittings, applicants) == printed(stdout)
}

// Tolu would pass on all three sittings. Sani wouldn't, so the limit isn't his reason.
test "someone who fails only because of the limit is told so, and on which sittings"
    with scenarios {
  applicants = """
    applicant: Tolu Adeyemi
      WAEC 2024: English C5, Mathematics E8, Physics C6
      NECO 2025: Mathematics C6, Physics B3, Chemistry D7
      GCE 2026: Chemistry C4
    applicant: Sani Garba
      WAEC 2024: Physics C6
      NECO 2025: Mathematics C6
      GCE 2026: English C4
    """
  stdout = "ND Science: 0 of 2 passed\n  Rejected:\n"
    + "    Tolu Adeyemi: fails test 3 (needs 2, has 1) using WAEC 2024, NECO 2025; "
    + "needs more sittings than the 2 allowed\n"
    + "    Sani Garba: fails test 3 (needs 2, has 1)\n"
  expect run_entry(with_reasons, two_sittings, applicants) == printed(stdout)
}

const three_courses = """
  subjects: English, Mathematics, Physics, Economics, Commerce

  course: Certificate in Office Work
    2 at pass: any subject

  course: ND Physics
    1 at B3: Physics
    2 at credit: English, Mathematics

  course: ND Business
    1 at credit: English
    2 at credit: Economics, Commerce, Mathematics
  """

test "a course may reject nobody or everybody, and a long line isn't wrapped" with scenarios {
  long_name = "Oluwadamilare Chukwuemeka Abdulrahman Ogunbanjo-Williams 4250101001"
  applicants = """
    applicant: Ada Obi
      WAEC 2026: English C4, Mathematics C5, Physics C4, Economics B3
    applicant: {long_name}
      NECO 2026: English E8, Mathematics D7, Physics B2
    """
  stdout = """
    Certificate in Office Work: 2 of 2 passed
      Ada Obi
      {long_name}

    ND Physics: 0 of 2 passed
      Rejected:
        Ada Obi: fails test 1 (needs 1, has 0)
        {long_name}: fails test 2 (needs 2, has 0)

    ND Business: 1 of 2 passed
      Ada Obi
      Rejected:
        {long_name}: fails test 1 (needs 1, has 0)

    """
  expect run_entry(with_reasons, three_courses, applicants) == printed(stdout)
}

test "--reasons works together with --course" with scenarios {
  applicants = """
    applicant: Bala Sani
      WAEC 2026: English C6, Economics C6, Commerce D7, Physics A1
    applicant: Ada Obi
      WAEC 2026: English C4, Mathematics C5, Economics B3
    """
  stdout = """
    ND Business: 1 of 2 passed
      Ada Obi
      Rejected:
        Bala Sani: fails test 2 (needs 2, has 1)

    """
  command = "{with_reasons} --course 'nd business'"
  expect run_entry(command, three_courses, applicants) == printed(stdout)
}
