import ./model { grades_of }

fn at_least(need: Size, list: Str) -> Test { Test { need, minimums: grades_of(list) } }

test "a test that one other implies is removed" {
  expect remove([at_least(1, "66-"), at_least(2, "666")], 3) == [at_least(2, "666")]
  expect remove([at_least(1, "88-"), at_least(1, "66-")], 3) == [at_least(1, "66-")]
}

test "a test that only several together imply is removed" {
  needed = [at_least(2, "666--"), at_least(2, "6--66")]
  expect remove(needed + [at_least(3, "66666")], 5) == needed
}

test "a test is kept if a stricter grade makes it bite" {
  tests = [at_least(1, "66-"), at_least(2, "888")]
  expect remove(tests, 3) == tests
}

test "two compulsory subjects stay as two tests" {
  separate = [at_least(1, "6-"), at_least(1, "-6")]
  expect remove(separate + [at_least(2, "66")], 2) == separate
}

test "one of two equal tests is kept, and a test that needs nothing isn't" {
  tests = [at_least(0, "--"), at_least(1, "96"), at_least(1, "96")]
  expect remove(tests, 2) == [at_least(1, "96")]
}
