// Helpers that several files of tests share. It has no tests of its own.
import server/scenarios { CommandResult, run_command }
import ./main as program

// Runs the real main on a simulated machine, which has two files called "courses" and "applicants".
pub fn run_entry(command: Str, courses: [u8], applicants: [u8] = []) -> CommandResult {
  files = [("courses", courses), ("applicants", applicants)]
  var result = CommandResult {}
  scenarios.run(program.main, autostart: false, files: files, () => {
    result = run_command(command)
  })

  result
}

pub fn printed(stdout: Str) -> CommandResult { CommandResult { stdout } }

pub fn refusal(message: Str) -> CommandResult {
  CommandResult { exit_code: 2, stderr: "entry: {message}\n" }
}
