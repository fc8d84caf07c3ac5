// Plays a clerk who has only the printed checklists, and who checks every line that `explain`
// prints against them. The proofs stop short of the printed pages, so this covers their wording.
import server/scenarios { run_command }
import ./checklist
import ./counting { Test }
import ./drawn { DrawnApplicant, DrawnCourse }
import ./grades { Grade, best_grades }
import ./main as program
import ./model { model_admits }
import ./requirement { Requirement }

// The lines that are still to be read.
type Page { lines: Deque<Text> }

// Leaves out the blank lines and the indents, and joins each list that was wrapped.
fn Page.new(printed: Str) -> Page {
  var lines = List<Text>()
  for line in printed.lines() {
    if line.starts_with(" ") and not line.has(':') and edit lines.last() is some(wrapped) {
      wrapped.add(" {line.trim()}")
    } else if not line.is_empty() {
      lines.push(line.trim())
    }
  }

  var page = Page { lines: Deque() }
  for line in take lines { page.lines.push_back(line) }
  page
}

fn Page.expect_line(edit self, line: Str) { expect @lines.pop_front() == line }

// Reads the next line if it begins with `start`, and returns the rest of it.
fn Page.line_after(edit self, start: Str) -> Text? {
  rest: Text = try (try @lines.first()).strip_prefix(start)
  _ = @lines.pop_front()
  rest
}

// Reads a line such as "Counted: a, b", which is left out if it has no items.
fn Page.list(edit self, label: Str) -> List<Text> {
  items = @line_after("{label}: ") else return []
  items.split_text(", ").list().map(item => "{item}")
}

// Reads the list under a test.
fn Page.minimums(edit self, subjects: [Text]) -> List<Grade?> {
  var minimums: List<Grade?> = List.filled(subjects.size, none)
  for grade in Grade.all {
    for name in @list(if grade.label == "A1" { "A1" } else { "{grade.label} or better" }) {
      subject = subjects.find(name) else panic("a list has only subjects")
      expect minimums[subject] is none
      minimums[subject] = grade
    }
  }

  minimums
}

fn Page.checklist(edit self, course: Str, subjects: [Text]) -> List<Test> {
  @expect_line(course)
  @expect_line("A subject may count in several tests, but only once in each, at its best grade.")
  @expect_line("Do the tests in any order. The applicant passes only if every box is ticked.")
  var boxes = List<Test>()
  while @line_after("[ ] Test {boxes.size + 1}: at least ") is some(rest) {
    need = rest.trim_suffix(" from this list").to_int() else panic("a count is a number")
    boxes.push(Test { need, minimums: @minimums(subjects) })
  }

  boxes
}

fn is_good_enough(held: Grade?, minimum: Grade?) -> Bool {
  held is some(grade) and minimum is some(worst) and grade.label <= worst.label
}

// What the clerk knows of an applicant: their best grade in each subject.
data Slips { subjects: List<Text>, best: List<Grade?> }

// Returns "Physics B3" for each subject that the applicant took, and that `is_wanted`.
fn Slips.graded(self, is_wanted: fn(Int) -> Bool) -> List<Text> {
  var items = List<Text>()
  for s, best in @best {
    if best is some(grade) and is_wanted(s) { items.push("{@subjects[s]} {grade.label}") }
  }

  items
}

fn Slips.counted(self, minimums: [Grade?]) -> List<Text> {
  @graded(s => is_good_enough(@best[s], minimums[s]))
}

fn Page.heading(edit self, applicant: DrawnApplicant, subjects: [Text]) -> Slips {
  var best = List<Grade?>(), items = List<Text>()
  for subject, name in subjects {
    taken = applicant.results().filter(each => each.subject == subject)
    best.push(taken.min_by(each => each.grade.label)?.grade)
    grade = best[subject] else continue
    note = if taken.size == 1 { "" } else { " (best of {taken.size} sittings)" }
    items.push("{name} {grade.label}{note}")
  }

  @expect_line(applicant.name)
  expect @list("Grades") == items
  Slips { subjects, best }
}

// Each of the course's lines is filled by as many results as it asks for, and none is used twice.
fn Page.expect_pass(edit self, course: DrawnCourse, slips: Slips) {
  @expect_line("{course.name}: passes")
  var used = Set<Text>()
  for line in course.lines {
    expect @list(line.head) == line.items
    filled_by = @list("Filled by")
    expect filled_by.size == line.count
    for item in filled_by {
      expect slips.counted(line.place.minimums).has(item)
      is_unused = used.add(item)
      expect is_unused
    }
  }
}

// Each box that the clerk couldn't tick is named, with its list and what the clerk counted.
fn Page.expect_rejection(edit self, course: DrawnCourse, boxes: [Test], slips: Slips) {
  @expect_line("{course.name}: rejected")
  for at, box in boxes {
    counted = slips.counted(box.minimums)
    if counted.size >= box.need { continue }
    @expect_line(
      "Fails test {at + 1}: needs at least {box.need} from this list, and has {counted.size}"
    )
    expect @minimums(slips.subjects) == box.minimums
    expect @list("Counted") == counted
    expect @list("Grade too low") == slips.graded(
      s => box.minimums[s] is not none and not is_good_enough(slips.best[s], box.minimums[s])
    )
  }
}

fn expect_pages(intake: drawn.Intake, selection: Str, courses: [DrawnCourse]) {
  var checklists = Page(run_command("checklist courses {selection}").stdout)
  var all_boxes = List<List<Test>>()
  for course in courses {
    boxes = checklists.checklist(course.name, intake.subjects)
    requirement = Requirement { subject_count: intake.subjects.size, places: course.places() }
    expect boxes == checklist.compile(requirement).tests
    expect boxes.map(box => box.need).is_sorted()
    all_boxes.push(boxes)
  }

  var explained = Page(run_command("explain courses applicants {selection}").stdout)
  for applicant in intake.applicants {
    slips = explained.heading(applicant, intake.subjects)
    for c, course in courses {
      is_ticked = all_boxes[c].all(box => slips.counted(box.minimums).size >= box.need)
      expect is_ticked == model_admits(course.places(), slips.best)
      if is_ticked {
        explained.expect_pass(course, slips)
      } else {
        explained.expect_rejection(course, all_boxes[c], slips)
      }
    }
  }

  expect checklists.lines.is_empty() and explained.lines.is_empty()
}

test "the printed checklist and the explanation both agree with the model" (seed: u64)
    with scenarios {
  intake = drawn.draw(seed)
  files = [("courses", intake.courses_file.bytes), ("applicants", intake.applicants_file.bytes)]
  scenarios.run(program.main, autostart: false, files: files, () => {
    if intake.has_impossible_course() {
      refusal = run_command("checklist courses")
      expect refusal.exit_code == 2 and refusal.stderr.contains("nobody could enter")
      return
    }

    expect_pages(intake, "", intake.courses)
    last = intake.courses[intake.courses.size - 1]
    expect_pages(intake, "--course '{last.name}'", [last])
  })
}

test "the drawn files have plenty of passes, rejections and impossible courses" {
  var passes = 0, rejections = 0, impossible = 0
  for seed in 0..100 {
    intake = drawn.draw(u64(seed))
    if intake.has_impossible_course() {
      impossible += 1
      continue
    }

    held = best_grades(intake.applicants[0].results(), intake.subjects.size)
    if model_admits(intake.courses[0].places(), held) { passes += 1 } else { rejections += 1 }
  }

  expect passes >= 20 and rejections >= 20 and impossible >= 3
}
