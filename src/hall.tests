import ./model { Row, Rows, grades_of, model_admits, places_of, requirement_of }

test "each group of places gets a test, with each subject at its most lenient grade" {
  requirement = Requirement { subject_count: 3, places: places_of(["66-", "-88"]) }
  expected: List<Test> = [
    Test { need: 0, minimums: grades_of("---") },
    Test { need: 1, minimums: grades_of("66-") },
    Test { need: 1, minimums: grades_of("-88") },
    Test { need: 2, minimums: grades_of("688") },
  ]
  expect tests_for(requirement) == expected
}

test "the tests agree with trying every way to fill the places" (rows: Rows, applicant: Row) {
  requirement = requirement_of(rows)
  held = applicant.grades()
  is_passed = tests_for(requirement).all(test => test.is_passed_by(held))
  expect is_passed == model_admits(requirement.places, held)
}
