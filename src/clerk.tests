// Plays a clerk who has only the printed checklists, and who checks every line that `explain` and
// `shortlist` print against them. The proofs stop short of the printed pages, so this covers their
// wording.
import server/scenarios { CommandResult }
import ./checklist
import ./counting { Test }
import ./drawn { DrawnApplicant, DrawnCourse }
import ./grades { Grade, best_grades }
import ./helpers { run_entry }
import ./model { model_admits, model_choice, model_choices, model_grades }
import ./requirement { Requirement }

// The lines that are still to be read.
type Page { lines: Deque<Text> }

// Leaves out the blank lines and the indents, and joins each list that was wrapped.
fn Page.new(printed: Str) -> Page {
  var lines = List<Text>()
  for line in printed.lines() {
    if edit lines.last() is some(wrapped) and wrapped.ends_with(",") and is_rest_of_list(line) {
      wrapped.add(" {line.trim()}")
    } else if not line.is_empty() {
      lines.push(line.trim())
    }
  }

  var page = Page { lines: Deque() }
  for line in take lines { page.lines.push_back(line) }
  page
}

fn is_rest_of_list(line: Str) -> Bool { line.starts_with(" ") and not line.has(':') }

fn Page.expect_line(edit self, line: Str) { expect @lines.pop_front() == line }

// Reads the next line if it begins with `start`, and returns the rest of it.
fn Page.line_after(edit self, start: Str) -> Text? {
  rest: Text = try (try @lines.first()).strip_prefix(start)
  _ = @lines.pop_front()
  rest
}

// Reads a line such as "Counted: a, b", which is left out if it has no items.
fn Page.list(edit self, label: Str) -> List<Text> {
  items = @line_after("{label}: ") else return []
  items.split_text(", ").list().map(item => "{item}")
}

// Reads the list under a test.
fn Page.minimums(edit self, subjects: [Text]) -> List<Grade?> {
  var minimums: List<Grade?> = List.filled(subjects.size, none)
  for grade in Grade.all {
    for name in @list(if grade.label == "A1" { "A1" } else { "{grade.label} or better" }) {
      subject = subjects.find(name) else panic("a list has only subjects")
      expect minimums[subject] is none
      minimums[subject] = grade
    }
  }

  minimums
}

fn Page.checklist(edit self, course: DrawnCourse, subjects: [Text]) -> List<Test> {
  @expect_line(course.name)
  @expect_line("A subject may count in several tests, but only once in each, at its best grade.")
  @expect_line("Do the tests in any order. The applicant passes only if every box is ticked.")
  if course.limit is some(limit) {
    @expect_line("Sittings allowed: {limit}. Use the same choice of sittings for every test.")
    @expect_line("Reject the applicant only if every choice fails.")
  }

  var boxes = List<Test>()
  while @line_after("[ ] Test {boxes.size + 1}: at least ") is some(rest) {
    need = rest.trim_suffix(" from this list").to_int() else panic("a count is a number")
    boxes.push(Test { need, minimums: @minimums(subjects) })
  }

  boxes
}

fn is_good_enough(held: Grade?, minimum: Grade?) -> Bool {
  held is some(grade) and minimum is some(worst) and grade.label <= worst.label
}

// What the clerk knows of an applicant: their best grade in each subject.
data Slips { subjects: List<Text>, best: List<Grade?> }

// Returns "Physics B3" for each subject that the applicant took, and that `is_wanted`.
fn Slips.graded(self, is_wanted: fn(Int) -> Bool) -> List<Text> {
  var items = List<Text>()
  for s, best in @best {
    if best is some(grade) and is_wanted(s) { items.push("{@subjects[s]} {grade.label}") }
  }

  items
}

fn Slips.counted(self, minimums: [Grade?]) -> List<Text> {
  @graded(s => is_good_enough(@best[s], minimums[s]))
}

fn Slips.ticks(self, boxes: [Test]) -> Bool {
  boxes.all(box => @counted(box.minimums).size >= box.need)
}

// Reads the line that names these sittings, and returns the grades in them alone.
fn Page.using(edit self, applicant: DrawnApplicant, choice: [Size], subjects: [Text]) -> Slips {
  chosen = choice.map(at => applicant.sittings[at])
  expect @list("Using") == chosen.map(sitting => sitting.name)
  Slips { subjects, best: model_grades(chosen, subjects.size) }
}

fn Page.heading(edit self, applicant: DrawnApplicant, subjects: [Text]) -> Slips {
  var best = List<Grade?>(), items = List<Text>()
  for subject, name in subjects {
    taken = applicant.results().filter(each => each.subject == subject)
    best.push(taken.min_by(each => each.grade.label)?.grade)
    grade = best[subject] else continue
    note = if taken.size == 1 { "" } else { " (best of {taken.size} sittings)" }
    items.push("{name} {grade.label}{note}")
  }

  @expect_line(applicant.name)
  expect @list("Grades") == items
  Slips { subjects, best }
}

// Each of the course's lines is filled by as many results as it asks for, and none is used twice.
fn Page.expect_filled(edit self, course: DrawnCourse, slips: Slips) {
  var used = Set<Text>()
  for line in course.lines {
    expect @list(line.head) == line.items
    filled_by = @list("Filled by")
    expect filled_by.size == line.count
    for item in filled_by {
      expect slips.counted(line.place.minimums).has(item)
      is_unused = used.add(item)
      expect is_unused
    }
  }
}

// Each box that the clerk couldn't tick is named, with its list and what the clerk counted.
fn Page.expect_failures(edit self, boxes: [Test], slips: Slips) {
  for at, box in boxes {
    counted = slips.counted(box.minimums)
    if counted.size >= box.need { continue }
    @expect_line(
      "Fails test {at + 1}: needs at least {box.need} from this list, and has {counted.size}"
    )
    expect @minimums(slips.subjects) == box.minimums
    expect @list("Counted") == counted
    expect @list("Grade too low") == slips.graded(
      s => box.minimums[s] is not none and not is_good_enough(slips.best[s], box.minimums[s])
    )
  }
}

// Returns the applicant's entry on the shortlist, if they pass.
fn Page.verdict(
  edit self,
  course: DrawnCourse,
  boxes: [Test],
  applicant: DrawnApplicant,
  slips: Slips,
) -> Text? {
  expect slips.ticks(boxes) == model_admits(course.places(), slips.best)
  if not slips.ticks(boxes) {
    @expect_line("{course.name}: rejected")
    @expect_failures(boxes, slips)
    return none
  }

  limit = course.limit else {
    @expect_line("{course.name}: passes")
    @expect_filled(course, slips)
    return applicant.name
  }

  if model_choice(course.places(), applicant.sittings, limit) is some(choice) {
    @expect_line("{course.name}: passes")
    chosen = @using(applicant, choice, slips.subjects)
    expect chosen.ticks(boxes)
    @expect_filled(course, chosen)
    noun = if choice.size == 1 { "sitting" } else { "sittings" }
    return "{applicant.name} ({choice.size} {noun})"
  }

  @expect_line("{course.name}: rejected")
  @expect_line("Needs more sittings than the {limit} allowed")
  expect applicant.sittings.size > limit
  for choice in model_choices(applicant.sittings.size).filter(each => each.size == limit) {
    chosen = @using(applicant, choice, slips.subjects)
    expect not chosen.ticks(boxes)
    @expect_failures(boxes, chosen)
  }

  none
}

fn shortlist_of(course: DrawnCourse, entries: [Text], applicant_count: Size) -> Text {
  // No drawn name has a bracket in it, so this is the count of sittings, or else nothing.
  ordered = entries.sorted_by(entry => entry.cut('(').1 else "")
  "{course.name}: {entries.size} of {applicant_count} passed\n"
    + ordered.map(entry => "  {entry}\n").join("")
}

// The first box that the clerk can't tick.
fn Slips.first_failure(self, boxes: [Test]) -> Text? {
  at = try boxes.find_where(box => @counted(box.minimums).size < box.need)
  "fails test {at + 1} (needs {boxes[at].need}, has {@counted(boxes[at].minimums).size})"
}

// What the enquiry desk tells someone who was rejected.
fn reason_of(course: DrawnCourse, boxes: [Test], applicant: DrawnApplicant, slips: Slips) -> Text {
  if slips.first_failure(boxes) is some(failure) { return failure }

  limit = course.limit else panic("only a limit rejects someone who ticks every box")
  first = applicant.sittings[..limit]
  chosen = Slips { subjects: slips.subjects, best: model_grades(first, slips.subjects.size) }
  failure = chosen.first_failure(boxes) else panic("every choice fails")
  names = first.map(sitting => sitting.name).join(", ")
  "{failure} using {names}; needs more sittings than the {limit} allowed"
}

fn run_on(intake: drawn.Intake, command: Str) -> CommandResult {
  run_entry(command, intake.courses_file, intake.applicants_file)
}

fn expect_pages(intake: drawn.Intake, selection: Str, courses: [DrawnCourse]) {
  var checklists = Page(run_on(intake, "checklist courses {selection}").stdout)
  var all_boxes = List<List<Test>>()
  for course in courses {
    boxes = checklists.checklist(course, intake.subjects)
    requirement = Requirement { subject_count: intake.subjects.size, places: course.places() }
    expect boxes == checklist.compile(requirement).tests
    expect boxes.map(box => box.need).is_sorted()
    all_boxes.push(boxes)
  }

  var explained = Page(run_on(intake, "explain courses applicants {selection}").stdout)
  var passed = List.filled(courses.size, List<Text>())
  var rejected: List<Text> = List.filled(courses.size, "")
  for applicant in intake.applicants {
    slips = explained.heading(applicant, intake.subjects)
    for c, course in courses {
      if explained.verdict(course, all_boxes[c], applicant, slips) is some(entry) {
        passed[c].push(entry)
      } else {
        if rejected[c].is_empty() { rejected[c].add("  Rejected:\n") }
        reason = reason_of(course, all_boxes[c], applicant, slips)
        rejected[c].add("    {applicant.name}: {reason}\n")
      }
    }
  }

  expect checklists.lines.is_empty() and explained.lines.is_empty()
  shortlists =
    List.filled_by(courses.size, c => shortlist_of(courses[c], passed[c], intake.applicants.size))
  expect run_on(intake, "shortlist courses applicants {selection}").stdout == shortlists.join("\n")
  expect run_on(intake, "shortlist courses applicants {selection} --reasons").stdout
    == List.filled_by(courses.size, c => shortlists[c] + rejected[c]).join("\n")
}

test "the printed checklist, explanation and shortlist all agree with the model" (seed: u64)
    with scenarios {
  intake = drawn.draw(seed)
  if intake.has_impossible_course() {
    refusal = run_on(intake, "checklist courses")
    expect refusal.exit_code == 2 and refusal.stderr.contains("nobody could enter")
    return
  }

  expect_pages(intake, "", intake.courses)
  last = intake.courses[intake.courses.size - 1]
  expect_pages(intake, "--course '{last.name}'", [last])
}

test "the drawn files have plenty of passes, rejections and impossible courses" {
  var passes = 0, rejections = 0, impossible = 0
  for seed in 0..100 {
    intake = drawn.draw(u64(seed))
    if intake.has_impossible_course() {
      impossible += 1
      continue
    }

    held = best_grades(intake.applicants[0].results(), intake.subjects.size)
    if model_admits(intake.courses[0].places(), held) { passes += 1 } else { rejections += 1 }
  }

  expect passes >= 20 and rejections >= 20 and impossible >= 3
}

test "the drawn files have plenty of applicants whose verdict turns on a choice of sittings" {
  var on_several = 0, over_limit = 0
  for seed in 0..100 {
    intake = drawn.draw(u64(seed))
    for course in intake.courses {
      limit = course.limit else continue
      for applicant in intake.applicants {
        needed = model_choice(course.places(), applicant.sittings, 4) else continue
        if needed.size > limit { over_limit += 1 } else if needed.size > 1 { on_several += 1 }
      }
    }
  }

  expect on_several >= 20 and over_limit >= 20
}
