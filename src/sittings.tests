import ./model { Rows, grades_of, model_choice, places_of, requirement_of, sitting_of }

fn fewest_of(lists: [Str], slips: [Str], limit: Limit) -> Choice? {
  requirement = Requirement { subject_count: lists[0].size, places: places_of(lists) }
  fewest(requirement, slips.map(slip => sitting_of(grades_of(slip))), limit)
}

test "choices go by their first sitting, and then by their later ones" {
  expect "{choices(3, 1)}" == "[[0], [1], [2]]"
  expect "{choices(4, 2)}" == "[[0, 1], [0, 2], [0, 3], [1, 2], [1, 3], [2, 3]]"
  expect "{choices(4, 3)}" == "[[0, 1, 2], [0, 1, 3], [0, 2, 3], [1, 2, 3]]"
  expect choices(each(0..3), 3).is_empty()
}

test "one late sitting is used in preference to two early ones" {
  expect fewest_of(["6-", "-6"], ["1-", "-1", "66"], each(1..=3)) == some([2])
}

test "of two choices that would do, the earlier is used, whatever their grades" {
  expect fewest_of(["6-", "-6"], ["6-", "-6", "-1"], 2) == some([0, 1])
}

test "the sitting with the most credits needn't be in the choice" {
  expect fewest_of(["666666"; 6], ["11-11-", "666---", "---666"], 2) == some([1, 2])
}

test "three sittings won't do where two are allowed" {
  expect fewest_of(["666"; 3], ["1--", "-1-", "--1"], 2) is none
  expect fewest_of(["666"; 3], ["1--", "-1-", "--1"], 3) == some([0, 1, 2])
}

test "a subject that's in two of the chosen sittings fills only one place" {
  expect fewest_of(["66", "66"], ["1-", "1-"], 2) is none
}

test "no sittings fill no places" { expect fewest_of(["6"], [], each(1..=3)) is none }

test "the choice is the model's" (rows: Rows, slips: Rows, limit: Limit) {
  requirement = requirement_of(rows)
  sittings = slips.map(slip => sitting_of(slip.grades()))
  expect fewest(requirement, sittings, limit) == model_choice(requirement.places, sittings, limit)
}
