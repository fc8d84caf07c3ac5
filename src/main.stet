// entry checklist COURSES [--course NAME]
// entry explain COURSES APPLICANTS [--course NAME]
// entry shortlist COURSES APPLICANTS [--course NAME] [--reasons]
//
// Exits with 2 if the command line or a file is wrong, in which case nothing is printed, and with 3
// if the output couldn't be written.
import cli
import io
import system
import ./applicants
import ./checklist
import ./courses { Catalog, Course }
import ./report
import ./statements { Mistake }

// Turns admission requirements into counting tests that a clerk can apply in any order.
data Options { command: Command }

type Command =
  // print each course's checklist
  | checklist(courses: cli.File, Selection)
  // say who passes, and why
  | explain(courses: cli.File, applicants: cli.File, Selection)
  // list those who pass
  | shortlist(courses: cli.File, applicants: cli.File, Selection, Detail)

data Selection {
  course: Text?,  // only the course with this name
}

data Detail {
  reasons: Bool,  // also list the rejected, with a reason for each
}

Options is cli.Cli { command as "COMMAND" }
Selection is cli.Cli { course as "--course NAME" }

data BadInput { message: Text }

fn read_file<T: Owned>(file: cli.File, parse: fn(Str) -> T fails Mistake) -> T fails BadInput {
  bytes = io.read(file.path()) catch e { fail BadInput { message: e.unquoted() } }
  parse(statements.text_of(bytes)) catch mistake {
    fail BadInput { message: "{file.path().display()}:{mistake.line}: {mistake.message}" }
  }
}

fn Selection.of(self, catalog: Catalog) -> List<Course> {
  name = @course else return catalog.courses
  course = catalog.courses.first_where(
    course => statements.key(course.name) == statements.key(name)
  ) else fail BadInput { message: "no course is called \"{name}\"" }
  [course]
}

fn print_checklists(courses_file: cli.File, selection: Selection) {
  catalog = read_file(courses_file, text => courses.read(text))
  chosen = selection.of(catalog)
  io.with_stdout(
    add => for at, course in chosen {
      if at > 0 { add("\n\n") }
      add(report.checklist_page(course, checklist.compile(course.requirement), catalog.subjects))
    }
  )
}

fn print_explanations(courses_file: cli.File, applicants_file: cli.File, selection: Selection) {
  catalog = read_file(courses_file, text => courses.read(text))
  chosen = selection.of(catalog)
  everyone = read_file(applicants_file, text => applicants.read(text, catalog))
  checklists = chosen.map(course => checklist.compile(course.requirement))
  io.with_stdout(
    add => for at, applicant in everyone {
      if at > 0 { add("\n\n") }
      add(report.applicant_heading(applicant, catalog.subjects))
      for c, course in chosen {
        add("\n")
        add(report.explanation(course, checklists[c], applicant.sittings, catalog.subjects))
      }
    }
  )
}

fn print_shortlists(
  courses_file: cli.File,
  applicants_file: cli.File,
  selection: Selection,
  detail: Detail,
) {
  catalog = read_file(courses_file, text => courses.read(text))
  chosen = selection.of(catalog)
  everyone = read_file(applicants_file, text => applicants.read(text, catalog))
  io.with_stdout(
    add => for at, course in chosen {
      if at > 0 { add("\n") }
      add(report.shortlist_page(course, everyone))
      if detail.reasons {
        add(report.rejected_list(course, checklist.compile(course.requirement), everyone))
      }
    }
  )
}

fn run(command: Command) {
  match command {
    :checklist(courses_file, selection) => print_checklists(courses_file, selection)
    :explain(courses_file, applicants_file, selection) =>
      print_explanations(courses_file, applicants_file, selection)
    :shortlist(courses_file, applicants_file, selection, detail) =>
      print_shortlists(courses_file, applicants_file, selection, detail)
  }
}

fn main() -> u8 {
  options = cli.read<Options>("entry") catch e { return cli.report(e) }
  run(options.command) catch e {
    return match e {
      BadInput(bad) => io.report(2, "entry: {system.unquoted_line(bad.message)}")
      io.Error(reason) => io.report(3, "entry: the output is incomplete: {reason}")
    }
  }

  0
}
