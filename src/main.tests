// These tests run the real main on a simulated machine.
import server/scenarios { CommandResult, run_command }

const courses_file = """
  subjects: Maths, Physics, Chemistry, Biology, Economics, Art
  list Sciences: Physics, Chemistry, Biology
  course: Science
    1 at credit: Maths
    2 at credit: Sciences
    1 at pass: Chemistry, Economics
  course: Art
    1 at A1: Art
  """

const instructions = """
  A subject may count in several tests, but only once in each, at its best grade.
  Do the tests in any order. The applicant passes only if every box is ticked.
  """

const art_page = """
  Art
  {instructions}

  [ ] Test 1: at least 1 from this list
        A1: Art

  """

fn with_tool(scene: fn()) {
  files = [("courses", courses_file), ("typo", "subjects: Art\ncourse: X\n1 at pass: Arts")]
  scenarios.run(main, autostart: false, files: files.map(x => (x.0, x.1.bytes)), scene)
}

fn refusal(message: Str) -> CommandResult {
  CommandResult { exit_code: 2, stderr: "entry: {message}\n" }
}

test "each course gets a checklist" with scenarios {
  expected = """
    Science
    {instructions}

    [ ] Test 1: at least 1 from this list
          C6 or better: Maths

    [ ] Test 2: at least 2 from this list
          C6 or better: Physics, Chemistry, Biology

    [ ] Test 3: at least 3 from this list
          C6 or better: Physics, Biology
          E8 or better: Chemistry, Economics


    {art_page}
    """
  with_tool(() => {
    expect run_command("checklist courses") == CommandResult { stdout: expected }
  })
}

test "--course picks one course" with scenarios {
  with_tool(() => {
    expect run_command("checklist courses --course ART") == CommandResult { stdout: art_page }
    expect run_command("checklist courses --course Law") == refusal(`no course is called "Law"`)
  })
}

test "a bad courses file is refused, and nothing is printed" with scenarios {
  with_tool(() => {
    expect run_command("checklist absent") == refusal("absent: no such file or folder")
    expect run_command("checklist typo")
      == refusal(`typo:3: "Arts" isn't one of the subjects, or a list from above`)
  })
}
