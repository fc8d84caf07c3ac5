// Runs the example in README.md.
import server/scenarios
import ./helpers { printed, run_entry }

const readme: [u8] = embed "../README.md"

// Returns the rest of the fenced block that begins with this line.
fn block_after(first_line: Str) -> Text {
  text = readme.utf8() else panic("README.md is UTF-8")
  (_, some(rest)) = text.cut_text("```\n{first_line}\n") else panic("README.md has this block")
  rest.cut_text("```").0
}

test "the example prints what's shown" with scenarios {
  (courses, applicants) = (block_after("# courses.txt"), block_after("# applicants.txt"))
  command = each("shortlist courses.txt applicants.txt --reasons", "checklist courses.txt")
  expect run_entry(command.replace(".txt", ""), courses, applicants)
    == printed(block_after("$ out/entry {command}"))
  expect run_entry("explain courses applicants", courses, applicants).stdout
    .contains("Ada Obi\n{block_after("Ada Obi")}")
}
