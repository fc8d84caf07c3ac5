test "a grade meets itself and any worse minimum" {
  expect meets(:c6, :c6)
  expect meets(:a1, :c6)
  expect not meets(:d7, :c6)
  expect not meets(:f9, :e8)
}

test "a missing result or an unlisted subject never counts" {
  expect not meets(none, :f9)
  expect not meets(:a1, none)
}

test "a subject taken twice keeps its better grade, whichever came first" {
  credit = Result { subject: 1, grade: :c4 }
  failure = Result { subject: 1, grade: :f9 }
  expected: List<Grade?> = [none, :c4, none]
  expect best_grades([credit, failure], 3) == expected
  expect best_grades([failure, credit], 3) == expected
}

test "a grade meets a minimum exactly when its number is no higher" {
  (grade, minimum) = (each(Grade.all), each(Grade.all))
  expect meets(grade, minimum) == (grade.label[1] <= minimum.label[1])
  expect Grade.from_label(grade.label) == grade
}
