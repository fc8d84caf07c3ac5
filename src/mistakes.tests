// Runs the real main on typing mistakes that would change a verdict if they were accepted.
import server/scenarios
import ./helpers { printed, refusal, run_entry }

const subjects = "subjects: Art, Music, English"

const with_reasons = "shortlist courses applicants --reasons"

fn expect_refusal(courses: Str, applicants: Str, place: Str, advice: Str) {
  expect run_entry(with_reasons, courses, applicants) == refusal("{place}: {advice}")
}

const three_sittings = """
  applicant: Ada Obi
    WAEC 2024: Art C4
    NECO 2025: Music C4
    GCE 2026: English C4
  """

fn limit_advice(name: Str) -> Text {
  "take \"sitting\" out of the name \"{name}\", and give any limit a line of its own"
}

test "a limit in a course's name is refused" with scenarios {
  name = each("ND Art (sittings: 2)", "ND Art (2 sittings)", "ND Art (2 Sittings)")
  courses = "{subjects}\ncourse: {name}\n  3 at credit: Art, Music, English\n"
  expect_refusal(courses, three_sittings, "courses:2", limit_advice(name))
}

test "a limit in a subject's or a list's name is refused" with scenarios {
  course = "course: ND Art\n  3 at credit: Art, Music, English\n"
  name = each("(sittings: 2)", "sitting: 1", "sittings = 2")
  expect_refusal("{subjects}, {name}\n{course}", three_sittings, "courses:1", limit_advice(name))
  expect_refusal(
    "{subjects}\nlist Arts (one SITTING): Art, Music\n{course}",
    three_sittings,
    "courses:2",
    limit_advice("Arts (one SITTING)"),
  )
}

const art_and_music = "{subjects}\ncourse: ND Art\n  2 at credit: Art, Music\n"

fn colon_advice(name: Str) -> Text {
  "take the colon out of the name \"{name}\", or split the line if two have run together"
}

test "a mistyped heading isn't taken for a sitting of the applicant above" with scenarios {
  heading = each("applicant; Musa Bello", "APPLICANT-Musa Bello", "2. Applicant Musa Bello")
  applicants = "applicant: Ada Obi\n  WAEC 2025: Art C4\n{heading} NECO 2026: Music C4\n"
  advice = `take "applicant" out of the sitting's name, or give "applicant: NAME" a line of its own`
  expect_refusal(art_and_music, applicants, "applicants:3", advice)
}

test "two applicants on one line aren't read as one" with scenarios {
  name = "Ada Obi applicant: Musa Bello"
  applicants = "applicant: {name}\n  WAEC 2025: Art C4, Music C4\n"
  expect_refusal(art_and_music, applicants, "applicants:1", colon_advice(name))
}

test "a mistyped requirement isn't lost in a course's or a subject's name" with scenarios {
  (line, rest) = ("1 at credits: English", "  2 at credit: Art, Music\n")
  applicants = "applicant: Ada Obi\n  WAEC 2025: Art C4, Music C4\n"
  in_heading = "{subjects}\n\ncourse: ND Art {line}\n{rest}"
  expect_refusal(in_heading, applicants, "courses:3", colon_advice("ND Art {line}"))
  in_subjects = "{subjects}, {line}\ncourse: ND Art\n{rest}"
  expect_refusal(in_subjects, applicants, "courses:1", colon_advice(line))
}

const grade_advice = "take the grade out of the sitting's name, and put any result after the colon"
const comma_advice = "take the comma out of the sitting's name, and put any result after the colon"

test "a result in brackets isn't lost in a sitting's or an applicant's name" with scenarios {
  result = each("(Music C4)", "(Musik c4)")
  in_sitting = "applicant: Ada Obi\n  WAEC 2026 {result}: Art C4\n"
  expect_refusal(art_and_music, in_sitting, "applicants:2", grade_advice)
  in_heading = "applicant: Ada Obi {result}\n  WAEC 2026: Art C4\n"
  advice = "take the grade out of the applicant's name, and put any result in a sitting below it"
  expect_refusal(art_and_music, in_heading, "applicants:1", advice)
}

test "a misspelled result that runs into the next slip isn't lost" with scenarios {
  (result, advice) = each(("Musik C4", grade_advice), ("Music C7", comma_advice))
  applicants = "applicant: Ada Obi\n  WAEC 2025: Art C4\n    {result}, NECO 2026: English C4\n"
  expect_refusal(art_and_music, applicants, "applicants:3", advice)
}

test "two sittings can't print as four" with scenarios {
  applicants = "applicant: Ada Obi\n  WAEC, 2025: Art C4\n  NECO, 2026: Music C4\n"
  expect_refusal(art_and_music, applicants, "applicants:2", comma_advice)
}

test "a slip that's struck out with something other than # doesn't count" with scenarios {
  slip = "{each("//", ";", "--")} NECO 2026 cancelled: Music C4"
  applicants = "applicant: Ada Obi\n  WAEC 2025: Art C4\n  {slip}\n"
  advice = "begin the sitting's name with a letter or a digit, or the line with # to leave it out"
  expect_refusal(art_and_music, applicants, "applicants:3", advice)
}

test "a line with no name doesn't use up a sitting" with scenarios {
  applicants = "applicant: Ada Obi\n  WAEC 2026: Art C4\n           : Music C4\n"
  advice = "give the sitting a name, or put these results in the sitting that they belong to"
  expect_refusal("{art_and_music}  sittings: 1\n", applicants, "applicants:3", advice)
}

test "a limit that's set apart from its course isn't given to the course above" with scenarios {
  (gap, line) = each(("\n", 5), ("\n# The next course is stricter.\n", 6))
  next = each("course: B\n  2 at credit: Art, Music\n", "")
  courses = "{subjects}\ncourse: A\n  2 at credit: Art, Music\n{gap}sittings: 1\n{next}"
  applicants = "applicant: Ada Obi\n  WAEC 2025: Art C4\n  NECO 2026: Music C4\n"
  advice =
    `move this limit to just below the "course:" line that it's for: a blank line sets it apart`
  expect_refusal(courses, applicants, "courses:{line}", advice)
}

test "names and limits that only come near a mistake are accepted" with scenarios {
  courses = """
    {subjects}

    course: ND Art (Part-time), Yaba
      2 at credit: Art, Music
      # As the brochure says.
      sittings: 1

    course: ND Music, Group B2

      sittings: 2

      2 at credit: Art, Music
    """
  applicants = """
    applicant: Obi, Ada (20261234C4)
      WAEC May/June 2025: Art C4
      2026 NECO (resit): Music C4
    applicant: Ọláolúwa Adé
      Ọ̀yọ́ GCE 2026: Art B3, Music C6
    """
  reason =
    "fails test 1 (needs 2, has 1) using WAEC May/June 2025; needs more sittings than the 1 allowed"
  stdout = """
    ND Art (Part-time), Yaba: 1 of 2 passed
      Ọláolúwa Adé (1 sitting)
      Rejected:
        Obi, Ada (20261234C4): {reason}

    ND Music, Group B2: 2 of 2 passed
      Ọláolúwa Adé (1 sitting)
      Obi, Ada (20261234C4) (2 sittings)

    """
  expect run_entry(with_reasons, courses, applicants) == printed(stdout)
}

test "each rule is only for its own kinds of name" with scenarios {
  courses = """
    subjects: Applicant Care, (Paper B2)
    list Applicants' B2: Applicant Care, (Paper B2)

    sittings: 1

    course: (For applicants), B2
      2 at credit: Applicants' B2
    """
  applicants = """
    applicant: 'Dayo Sitting, late applicant
      First sitting: Applicant Care C4, (Paper B2) C4
    """
  stdout = "(For applicants), B2: 1 of 1 passed\n  'Dayo Sitting, late applicant (1 sitting)\n"
  expect run_entry(with_reasons, courses, applicants) == printed(stdout)
}
