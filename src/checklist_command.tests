// What `entry checklist` prints.
import server/scenarios
import ./helpers { five_subjects, printed, refusal, run_entry, science_and_art }

const instructions = """
  A subject may count in several tests, but only once in each, at its best grade.
  Do the tests in any order. The applicant passes only if every box is ticked.
  """

const art_page = """
  Art
  {instructions}

  [ ] Test 1: at least 1 from this list
        A1: Art

  """

test "each course gets a checklist" with scenarios {
  expected = """
    Science
    {instructions}

    [ ] Test 1: at least 1 from this list
          C6 or better: Maths

    [ ] Test 2: at least 2 from this list
          C6 or better: Physics, Chemistry, Biology

    [ ] Test 3: at least 3 from this list
          C6 or better: Physics, Biology
          E8 or better: Chemistry, Economics


    {art_page}
    """
  expect run_entry("checklist courses", science_and_art) == printed(expected)
}

test "the tests go from the smallest count up, and a long list wraps" with scenarios {
  courses = """
    subjects: English Language, Mathematics, Physics, Chemistry, Biology,
      Agricultural Science, Geography, Technical Drawing
    list Life Sciences: Biology, Agricultural Science
    list Sciences: Physics, Chemistry, Life Sciences

    course: ND Science
      2 at pass: any subject
      2 at credit: Sciences
      1 at A1: Mathematics
    """
  stdout = """
    ND Science
    {instructions}

    [ ] Test 1: at least 1 from this list
          A1: Mathematics

    [ ] Test 2: at least 2 from this list
          C6 or better: Physics, Chemistry, Biology, Agricultural Science

    [ ] Test 3: at least 5 from this list
          E8 or better: English Language, Mathematics, Physics, Chemistry, Biology,
            Agricultural Science, Geography, Technical Drawing

    """
  expect run_entry("checklist courses", courses) == printed(stdout)
}

test "--course picks one course" with scenarios {
  expect run_entry("checklist courses --course ART", science_and_art) == printed(art_page)
  expect run_entry("checklist courses --course Art\u{200b}", science_and_art).stdout == art_page
  expect run_entry("checklist courses --course Law", science_and_art)
    == refusal(`no course is called "Law"`)
}

test "only a limited course's checklist says how many sittings are allowed" with scenarios {
  courses = """
    {five_subjects}
    sittings: 2

    course: ND Arts
      1 at credit: English

    course: ND Statistics
      1 at B3: Mathematics
      sittings: 1

    course: Pre-ND
      sittings: any
      1 at pass: English
    """
  stdout = """
    ND Arts
    A subject may count in several tests, but only once in each, at its best grade.
    Do the tests in any order. The applicant passes only if every box is ticked.
    Sittings allowed: 2. Use the same choice of sittings for every test.
    Reject the applicant only if every choice fails.

    [ ] Test 1: at least 1 from this list
          C6 or better: English


    ND Statistics
    A subject may count in several tests, but only once in each, at its best grade.
    Do the tests in any order. The applicant passes only if every box is ticked.
    Sittings allowed: 1. Use the same choice of sittings for every test.
    Reject the applicant only if every choice fails.

    [ ] Test 1: at least 1 from this list
          B3 or better: Mathematics


    Pre-ND
    A subject may count in several tests, but only once in each, at its best grade.
    Do the tests in any order. The applicant passes only if every box is ticked.

    [ ] Test 1: at least 1 from this list
          E8 or better: English

    """
  expect run_entry("checklist courses", courses) == printed(stdout)
}
