// The helpers and input files that several files of tests share. It has no tests of its own.
import server/scenarios { CommandResult, run_command }
import ./main as program

// Runs the real main on a simulated machine, which has two files called "courses" and "applicants".
pub fn run_entry(command: Str, courses: [u8], applicants: [u8] = []) -> CommandResult {
  files = [("courses", courses), ("applicants", applicants)]
  var result = CommandResult {}
  scenarios.run(program.main, autostart: false, files: files, () => {
    result = run_command(command)
  })

  result
}

pub fn printed(stdout: Str) -> CommandResult { CommandResult { stdout } }

pub fn refusal(message: Str) -> CommandResult {
  CommandResult { exit_code: 2, stderr: "entry: {message}\n" }
}

// Two courses with no limit on sittings.
pub const science_and_art = """
  subjects: Maths, Physics, Chemistry, Biology, Economics, Art
  list Sciences: Physics, Chemistry, Biology
  course: Science
    1 at credit: Maths
    2 at credit: Sciences
    1 at pass: Chemistry, Economics
  course: Art
    1 at A1: Art
  """

pub const ada_and_musa = """
  applicant: Ada
    WAEC: Maths B2, Physics C6, Chemistry A1, Biology C4, Art A1
  applicant: Musa
    WAEC: Maths D7, Physics B3, Chemistry E8
    NECO: Maths C5, Physics C4, Art B2
  """

pub const five_subjects = "subjects: English, Mathematics, Physics, Chemistry, Biology"

// Needs all three sittings for a science course.
pub const tolu = """
  applicant: Tolu Adeyemi
    WAEC 2024: English C5, Mathematics E8, Physics C6
    NECO 2025: Mathematics C6, Physics B3, Chemistry D7
    GCE 2026: Chemistry C4
  """
