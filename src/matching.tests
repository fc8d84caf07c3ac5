import ./model { Row, Rows, grades_of, model_admits, places_of, requirement_of }

test "a subject that was spent too early is moved" {
  expect fill(places_of(["66", "6-"]), grades_of("11")) == :filled([1, 0])
}

test "a chain of places all make room" {
  places = places_of(["66--", "-66-", "--66", "6---"])
  expect fill(places, grades_of("6666")) == :filled([1, 2, 3, 0])
}

test "a lone credit is moved to the place that needs one" {
  expect fill(places_of(["88", "66"]), grades_of("47")) == :filled([1, 0])
}

test "the places that compete for one subject are named" {
  places = places_of(["6--", "--6", "66-"])
  expect fill(places, grades_of("171")) == :short([true, false, true])
}

test "places are filled exactly when trying every way fills them" (rows: Rows, applicant: Row) {
  places = requirement_of(rows).places
  expect (fill(places, applicant.grades()) is :filled(_))
    == model_admits(places, applicant.grades())
}
