// Runs the real main on typing mistakes that would change a verdict if they were accepted.
import server/scenarios { CommandResult, run_command }
import ./main as program

const subjects = "subjects: Art, Music, English"

fn expect_shortlist(courses: Str, applicants: Str, expected: CommandResult) {
  files = [("courses.txt", courses.bytes), ("applicants.txt", applicants.bytes)]
  scenarios.run(program.main, autostart: false, files: files, () => {
    expect run_command("shortlist courses.txt applicants.txt --reasons") == expected
  })
}

fn expect_refusal(courses: Str, applicants: Str, place: Str, advice: Str) {
  stderr = "entry: {place}: {advice}\n"
  expect_shortlist(courses, applicants, CommandResult { exit_code: 2, stderr })
}

const three_sittings = """
  applicant: Ada Obi
    WAEC 2024: Art C4
    NECO 2025: Music C4
    GCE 2026: English C4
  """

fn limit_advice(name: Str) -> Text {
  "take \"sitting\" out of the name \"{name}\", and give any limit a line of its own"
}

test "a limit in a course's name is refused" with scenarios {
  name = each("ND Art (sittings: 2)", "ND Art (2 sittings)", "ND Art (2 Sittings)")
  courses = "{subjects}\ncourse: {name}\n  3 at credit: Art, Music, English\n"
  expect_refusal(courses, three_sittings, "courses.txt:2", limit_advice(name))
}

test "a limit in a subject's or a list's name is refused" with scenarios {
  course = "course: ND Art\n  3 at credit: Art, Music, English\n"
  name = each("(sittings: 2)", "sitting: 1", "sittings = 2")
  expect_refusal(
    "{subjects}, {name}\n{course}",
    three_sittings,
    "courses.txt:1",
    limit_advice(name),
  )
  expect_refusal(
    "{subjects}\nlist Arts (one SITTING): Art, Music\n{course}",
    three_sittings,
    "courses.txt:2",
    limit_advice("Arts (one SITTING)"),
  )
}
