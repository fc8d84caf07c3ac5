// Words the checklists, the verdicts and the shortlists for a clerk.
import ./applicants { Applicant }
import ./checklist { Checklist, Shortfall }
import ./counting { Test, passes, tally }
import ./courses { Course }
import ./grades { Grade, Result, Subject, best_grades, meets }
import ./outcome { outcome_given }
import ./shortlist { Reason }
import ./sittings {
  Choice, Limit, Sitting, all_results, choices, chosen_results, fewest, is_admitted,
  is_within_limit, will_do,
}

const page_width = 80

pub fn checklist_page(course: Course, checklist: Checklist, subjects: [Text]) -> Text {
  var page = "{course.name}\n"
  page.add("A subject may count in several tests, but only once in each, at its best grade.\n")
  page.add("Do the tests in any order. The applicant passes only if every box is ticked.\n")
  if course.limit is some(limit) {
    page.add("Sittings allowed: {limit}. Use the same choice of sittings for every test.\n")
    page.add("Reject the applicant only if every choice fails.\n")
  }

  for at, test in checklist.tests {
    page.add("\n[ ] Test {at + 1}: at least {test.need} from this list\n")
    page.add(test_list(6, test, subjects))
  }

  page
}

pub fn shortlist_page(course: Course, applicants: [Applicant]) -> Text {
  passed = shortlist.those_who_pass(course, applicants)
  var page = "{course.name}: {passed.size} of {applicants.size} passed\n"
  for pass in passed {
    page.add("  {applicants[pass.applicant].name}")
    if pass.sitting_count is some(count) { page.add(" ({count.with_noun("sitting", "sittings")})") }
    page.add("\n")
  }

  page
}

// Follows a course's shortlist, and is empty if the course rejects nobody.
pub fn rejected_list(course: Course, checklist: Checklist, applicants: [Applicant]) -> Text {
  proved require checklist.requirement == course.requirement

  rejections = shortlist.rejections(course, checklist, applicants)
  if rejections.is_empty() { return "" }

  lines = rejections.map(each => rejection_line(applicants[each.applicant], each.reason))
  "  Rejected:\n{lines.join("")}"
}

// However long it is, this is one line, so that a search for the name finds the whole reason.
fn rejection_line(applicant: Applicant, reason: Reason) -> Text {
  match reason {
    :short(shortfall) => "    {applicant.name}: {summarize_shortfall(shortfall)}\n"
    :over_limit(shortfall, choice) => {
      names = choice.map(at => applicant.sittings[at].name).join(", ")
      "    {applicant.name}: {summarize_shortfall(shortfall)} using {names}; "
        + "needs more sittings than the {choice.size} allowed\n"
    }
  }
}

fn summarize_shortfall(shortfall: Shortfall) -> Text {
  "fails test {shortfall.number} (needs {shortfall.need}, has {shortfall.count})"
}

// The applicant's name, and the one grade that counts in each of their subjects.
pub fn applicant_heading(applicant: Applicant, subjects: [Text]) -> Text {
  results = all_results(applicant.sittings)
  var items = List<Text>()
  for subject, best in best_grades(results, subjects.size) {
    grade = best else continue
    sittings = results.count(each => each.subject == subject)
    note = if sittings > 1 { " (best of {sittings} sittings)" } else { "" }
    items.push(graded(Result { subject, grade }, subjects) + note)
  }

  "{applicant.name}\n{listing(2, "Grades", items)}"
}

pub fn explanation(
  course: Course,
  checklist: Checklist,
  sittings: [Sitting],
  subjects: [Text],
) -> Text {
  // The checklist is the one that was compiled for this course.
  proved require checklist.requirement == course.requirement

  // The first line says "passes" if the applicant can fill the course's places from sittings that
  // it allows, or else "rejected".
  claim if is_admitted(course.requirement.places, sittings, course.limit) {
    result.starts_with("  {course.name}: passes\n")
  } else {
    result.starts_with("  {course.name}: rejected\n")
  }

  // Someone who fails on all their sittings together is given just the tests that those fail.
  claim if checklist.judge(all_results(sittings)) is :rejected(failed) {
    result
      == "  {course.name}: rejected\n"
        + describe_failed_tests(4, checklist, failed, all_results(sittings), subjects)
  }

  // Anyone else's verdict on a limited course is worded from their choices of sittings.
  claim if checklist.judge(all_results(sittings)) is :passed(_) and course.limit is some(limit) {
    result == match fewest(course.requirement, sittings, limit) {
      some(choice) => pass_on_choice(course, checklist, sittings, choice, subjects)
      none => rejection_for_limit(course, checklist, sittings, limit, subjects)
    }
  }

  // Most explanations are worded from this verdict, so the outcome doesn't work it out again.
  results = all_results(sittings)
  together = checklist.judge(results)
  match outcome_given(course, sittings, would_all_do: together is :passed(_)) {
    :passed(none) => {
      :passed(used) = together else panic("all the sittings fill the places")
      "  {course.name}: passes\n{filled_places(course, used, subjects)}"
    }
    :short => {
      :rejected(failed) = together else panic("all the sittings don't fill the places")
      "  {course.name}: rejected\n{describe_failed_tests(4, checklist, failed, results, subjects)}"
    }
    :passed(some(choice)) => pass_on_choice(course, checklist, sittings, choice, subjects)
    :over_limit(limit) => rejection_for_limit(course, checklist, sittings, limit, subjects)
  }
}

fn pass_on_choice(
  course: Course,
  checklist: Checklist,
  sittings: [Sitting],
  choice: Choice,
  subjects: [Text],
) -> Text {
  proved require will_do(checklist.requirement.places, sittings, choice)

  // The places are filled from the same sittings that are named.
  claim checklist.judge(chosen_results(sittings, choice)) is :passed(used)
    and result
      == "  {course.name}: passes\n"
        + using(sittings, choice)
        + filled_places(course, used, subjects)

  :passed(used) = checklist.judge(chosen_results(sittings, choice)) else {
    panic("this choice fills the places")
  }

  "  {course.name}: passes\n{using(sittings, choice)}{filled_places(course, used, subjects)}"
}

fn rejection_for_limit(
  course: Course,
  checklist: Checklist,
  sittings: [Sitting],
  limit: Limit,
  subjects: [Text],
) -> Text {
  proved require not is_within_limit(checklist.requirement.places, sittings, limit)

  // There is a choice to show, so the rejection names a test. A file has nobody with no sittings.
  proved require sittings.size > limit or sittings.is_empty()

  // Every choice of as many sittings as the limit is given, in order.
  claim result
    == "  {course.name}: rejected\n    Needs more sittings than the {limit} allowed\n"
      + choices(sittings.size, limit)
        .map(choice => describe_rejected_choice(checklist, sittings, choice, subjects))
        .join("")

  reasons = choices(sittings.size, limit)
    .map(choice => describe_rejected_choice(checklist, sittings, choice, subjects))
  "  {course.name}: rejected\n    Needs more sittings than the {limit} allowed\n{reasons.join("")}"
}

fn describe_rejected_choice(
  checklist: Checklist,
  sittings: [Sitting],
  choice: Choice,
  subjects: [Text],
) -> Text {
  proved require not will_do(checklist.requirement.places, sittings, choice)

  // The tests are those that failed on the sittings that are named, and on those sittings' grades.
  claim checklist.judge(chosen_results(sittings, choice)) is :rejected(failed)
    and result
      == using(sittings, choice)
        + describe_failed_tests(6, checklist, failed, chosen_results(sittings, choice), subjects)

  results = chosen_results(sittings, choice)
  :rejected(failed) = checklist.judge(results) else panic("this choice doesn't fill the places")
  using(sittings, choice) + describe_failed_tests(6, checklist, failed, results, subjects)
}

fn using(sittings: [Sitting], choice: Choice) -> Text {
  listing(4, "Using", choice.map(at => sittings[at].name))
}

// Says which results were used for each line of the course's requirement.
fn filled_places(course: Course, used: [Result], subjects: [Text]) -> Text {
  var text = ""
  for places in List.filled_by(used.size, p => p).chunks_by(p => course.sources[p].line) {
    source = course.sources[places[0]]
    results = places.map(p => used[p]).sorted_by(each => each.subject)
    text.add(listing(4, source.head, source.body.split(',').map(item => "{item.trim()}")))
    text.add(listing(6, "Filled by", results.map(each => graded(each, subjects))))
  }

  text
}

fn describe_failed_tests(
  indent: Size,
  checklist: Checklist,
  failed: [Size],
  results: [Result],
  subjects: [Text],
) -> Text {
  proved require results.all(each => each.subject < checklist.requirement.subject_count)
  spec best = best_grades(results, checklist.requirement.subject_count)
  proved require every at in failed {
    at < checklist.tests.size and not passes(checklist.tests[at], best)
  }

  // It gives just the failed tests, by their numbers, on the grades as judged.
  claim result
    == failed
      .map(at => describe_failed_test(indent, at + 1, checklist.tests[at], best, subjects))
      .join("")

  held = best_grades(results, checklist.requirement.subject_count)
  failed
    .map(at => describe_failed_test(indent, at + 1, checklist.tests[at], held, subjects))
    .join("")
}

fn describe_failed_test(
  indent: Size,
  number: Int,
  test: Test,
  held: [Grade?],
  subjects: [Text],
) -> Text {
  // The test really failed, and the number that's printed is the one that it was judged by.
  proved require tally(test.minimums, held) < test.need
  spec count = tally(test.minimums, held)
  claim result.starts_with(
    " ".repeat(indent)
      + "Fails test {number}: needs at least {test.need} from this list, and has {count}\n"
  )

  counted = test.counted(held)
  var too_low = List<Subject>()
  for subject, minimum in test.minimums {
    if minimum is not none and held[subject] is some(grade) and not meets(grade, minimum) {
      too_low.push(subject)
    }
  }

  " ".repeat(indent)
    + "Fails test {number}: needs at least {test.need} from this list, and has {counted.size}\n"
    + test_list(indent + 2, test, subjects)
    + listing(indent + 2, "Counted", with_grades(counted, held, subjects))
    + listing(indent + 2, "Grade too low", with_grades(too_low, held, subjects))
}

fn with_grades(taken: [Subject], held: [Grade?], subjects: [Text]) -> List<Text> {
  taken.map(subject => {
    grade = held[subject] else panic("the applicant took this subject")
    graded(Result { subject, grade }, subjects)
  })
}

fn graded(result: Result, subjects: [Text]) -> Text {
  "{subjects[result.subject]} {result.grade.label}"
}

// Lists a test's subjects by grade, the strictest first.
fn test_list(indent: Size, test: Test, subjects: [Text]) -> Text {
  var text = ""
  for grade in Grade.all {
    var names = List<Text>()
    for subject, minimum in test.minimums {
      if minimum == grade { names.push(subjects[subject]) }
    }

    label = if grade is :a1 { "A1" } else { "{grade.label} or better" }
    text.add(listing(indent, label, names))
  }

  text
}

// Writes "label: a, b, c", or nothing if there are no items. Lines only break between items.
fn listing(indent: Size, label: Str, items: [Text]) -> Text {
  if items.is_empty() { return "" }

  var text = "", line = "{" ".repeat(indent)}{label}:"
  for at, item in items {
    piece = if at + 1 < items.size { " {item}," } else { " {item}" }
    if at > 0 and line.char_count() + piece.char_count() > page_width {
      text.add("{line}\n")
      line = " ".repeat(indent + 1)  // The piece brings one more space.
    }

    line.add(piece)
  }

  "{text}{line}\n"
}
