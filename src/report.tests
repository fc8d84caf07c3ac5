test "a long list wraps between its items, at 80 columns" {
  (a, b) = ("a".repeat(37), "b".repeat(35))
  expect listing(2, "L", [a, b, "c d"]) == "  L: {a}, {b},\n    c d\n"
  expect listing(2, "L", [a, "{b}b", "c d"]) == "  L: {a},\n    {b}b, c d\n"
}

test "a failed test under a choice of sittings is indented further, and still wraps at 80" {
  (a, b) = ("a".repeat(28), "b".repeat(30))
  test = Test { need: 1, minimums: [:c6, :c6] }
  heading = "Fails test 1: needs at least 1 from this list, and has 0"
  expect describe_failed_test(4, 1, test, [none, none], [a, b])
    == "    {heading}\n      C6 or better: {a}, {b}\n"
  expect describe_failed_test(6, 1, test, [none, none], [a, b])
    == "      {heading}\n        C6 or better: {a},\n          {b}\n"
}

test "the names of the sittings wrap like any other list" {
  (a, b) = ("a".repeat(34), "b".repeat(34))
  sittings = [a, "c", b].map(name => Sitting { name, results: [] })
  expect using(sittings, [0, 2]) == "    Using: {a},\n      {b}\n"
}
