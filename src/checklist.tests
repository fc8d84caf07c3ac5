import ./model { Level, Rows, grade_of, grades_of, model_admits, places_of, requirement_of }

fn checklist_of(lists: [Str]) -> Checklist {
  compile(Requirement { subject_count: lists[0].size, places: places_of(lists) })
}

fn sitting(held: [Grade?]) -> List<Result> { model.sitting_of(held).results }

test "mathematics, two sciences and two others make three tests" {
  checklist = checklist_of(["6------", "-666---", "-666---", "6666666", "6666666"])
  expected: List<Test> = [
    Test { need: 1, minimums: grades_of("6------") },
    Test { need: 2, minimums: grades_of("-666---") },
    Test { need: 5, minimums: grades_of("6666666") },
  ]
  expect checklist.tests == expected
}

test "with only six subjects, any five include two of the three sciences" {
  checklist = checklist_of(["6-----", "-666--", "-666--", "666666", "666666"])
  expected: List<Test> = [
    Test { need: 1, minimums: grades_of("6-----") },
    Test { need: 5, minimums: grades_of("666666") },
  ]
  expect checklist.tests == expected
}

test "a subject that was passed in two sittings fills only one place" {
  once = sitting(grades_of("1-"))
  expect checklist_of(["66", "66"]).judge(once + once) == :rejected([0])
}

test "two sittings together can fill the places" {
  results = sitting(grades_of("39")) + sitting(grades_of("86"))
  expect checklist_of(["66", "6-"]).judge(results)
    == :passed([Result { subject: 1, grade: :c6 }, Result { subject: 0, grade: :b3 }])
}

test "an applicant with no results fails every test" {
  expect checklist_of(["6-", "-6"]).judge([]) == :rejected([0, 1])
}

// Every applicant that the model's grades allow, which is 4 to the power of 5.
fn everyone() -> List<List<Grade?>> {
  List.filled_by(1024, n => List.filled_by(5, s => grade_of(Level.all[(n >> (2 * s)) & 3])))
}

test "every small applicant gets the model's verdict, and each test stops someone" (rows: Rows) {
  checklist = compile(requirement_of(rows))
  var sole_failures = Set<Size>()
  for held in everyone() {
    verdict = checklist.judge(sitting(held))
    expect (verdict is :passed(_)) == model_admits(checklist.requirement.places, held)
    expect (verdict is :passed(_)) == admits(checklist.requirement, sitting(held))
    if verdict is :rejected(failed) and failed.size == 1 { sole_failures.add(failed[0]) }
  }

  expect sole_failures.size == checklist.tests.size
}
