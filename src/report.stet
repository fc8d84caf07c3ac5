// Words the checklists and the verdicts for a clerk.
import ./applicants { Applicant }
import ./checklist { Checklist }
import ./counting { Test, tally }
import ./courses { Course }
import ./grades { Grade, Result, Subject, best_grades, meets }
import ./requirement { can_fill }
import ./sittings { Sitting, all_results }

const page_width = 80

pub fn checklist_page(course: Course, checklist: Checklist, subjects: [Text]) -> Text {
  var page = "{course.name}\n"
  page.add("A subject may count in several tests, but only once in each, at its best grade.\n")
  page.add("Do the tests in any order. The applicant passes only if every box is ticked.\n")
  if course.limit is some(limit) {
    page.add("Sittings allowed: {limit}. Use the same choice of sittings for every test.\n")
    page.add("Reject the applicant only if every choice fails.\n")
  }

  for at, test in checklist.tests {
    page.add("\n[ ] Test {at + 1}: at least {test.need} from this list\n")
    page.add(test_list(test, subjects))
  }

  page
}

// The applicant's name, and the one grade that counts in each of their subjects.
pub fn applicant_heading(applicant: Applicant, subjects: [Text]) -> Text {
  results = all_results(applicant.sittings)
  var items = List<Text>()
  for subject, best in best_grades(results, subjects.size) {
    grade = best else continue
    sittings = results.count(each => each.subject == subject)
    note = if sittings > 1 { " (best of {sittings} sittings)" } else { "" }
    items.push(graded(Result { subject, grade }, subjects) + note)
  }

  "{applicant.name}\n{listing(2, "Grades", items)}"
}

pub fn explanation(
  course: Course,
  checklist: Checklist,
  sittings: [Sitting],
  subjects: [Text],
) -> Text {
  // The checklist is the one that was compiled for this course.
  proved require checklist.requirement == course.requirement

  // The first line says "passes" if the applicant can fill the course's places, or else "rejected".
  claim if can_fill(
    course.requirement.places,
    best_grades(all_results(sittings), course.requirement.subject_count),
  ) {
    result.starts_with("  {course.name}: passes\n")
  } else {
    result.starts_with("  {course.name}: rejected\n")
  }

  // A rejection goes on to give just the failed tests, by their numbers, on the grades as judged.
  claim if checklist.judge(all_results(sittings)) is :rejected(failed) {
    best = best_grades(all_results(sittings), course.requirement.subject_count)
    result
      == "  {course.name}: rejected\n"
        + failed.map(at => failure(at + 1, checklist.tests[at], best, subjects)).join("")
  }

  results = all_results(sittings)
  match checklist.judge(results) {
    :passed(used) => "  {course.name}: passes\n{filled_places(course, used, subjects)}"
    :rejected(failed) => {
      held = best_grades(results, course.requirement.subject_count)
      reasons = failed.map(at => failure(at + 1, checklist.tests[at], held, subjects))
      "  {course.name}: rejected\n{reasons.join("")}"
    }
  }
}

// Says which results were used for each line of the course's requirement.
fn filled_places(course: Course, used: [Result], subjects: [Text]) -> Text {
  var text = ""
  for places in List.filled_by(used.size, p => p).chunks_by(p => course.sources[p].line) {
    source = course.sources[places[0]]
    results = places.map(p => used[p]).sorted_by(each => each.subject)
    text.add(listing(4, source.head, source.body.split(',').map(item => "{item.trim()}")))
    text.add(listing(6, "Filled by", results.map(each => graded(each, subjects))))
  }

  text
}

fn failure(number: Int, test: Test, held: [Grade?], subjects: [Text]) -> Text {
  // The test really failed, and the number that's printed is the one that it was judged by.
  proved require tally(test.minimums, held) < test.need
  spec count = tally(test.minimums, held)
  claim result.starts_with(
    "    Fails test {number}: needs at least {test.need} from this list, and has {count}\n"
  )

  counted = test.counted(held)
  var too_low = List<Subject>()
  for subject, minimum in test.minimums {
    if minimum is not none and held[subject] is some(grade) and not meets(grade, minimum) {
      too_low.push(subject)
    }
  }

  "    Fails test {number}: needs at least {test.need} from this list, and has {counted.size}\n"
    + test_list(test, subjects)
    + listing(6, "Counted", with_grades(counted, held, subjects))
    + listing(6, "Grade too low", with_grades(too_low, held, subjects))
}

fn with_grades(taken: [Subject], held: [Grade?], subjects: [Text]) -> List<Text> {
  taken.map(subject => {
    grade = held[subject] else panic("the applicant took this subject")
    graded(Result { subject, grade }, subjects)
  })
}

fn graded(result: Result, subjects: [Text]) -> Text {
  "{subjects[result.subject]} {result.grade.label}"
}

// Lists a test's subjects by grade, the strictest first.
fn test_list(test: Test, subjects: [Text]) -> Text {
  var text = ""
  for grade in Grade.all {
    var names = List<Text>()
    for subject, minimum in test.minimums {
      if minimum == grade { names.push(subjects[subject]) }
    }

    label = if grade is :a1 { "A1" } else { "{grade.label} or better" }
    text.add(listing(6, label, names))
  }

  text
}

// Writes "label: a, b, c", or nothing if there are no items. Lines only break between items.
fn listing(indent: Size, label: Str, items: [Text]) -> Text {
  if items.is_empty() { return "" }

  var text = "", line = "{" ".repeat(indent)}{label}:"
  for at, item in items {
    piece = if at + 1 < items.size { " {item}," } else { " {item}" }
    if at > 0 and line.char_count() + piece.char_count() > page_width {
      text.add("{line}\n")
      line = " ".repeat(indent + 1)  // The piece brings one more space.
    }

    line.add(piece)
  }

  "{text}{line}\n"
}
