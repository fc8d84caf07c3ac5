test "a long list wraps between its items, at 80 columns" {
  (a, b) = ("a".repeat(37), "b".repeat(35))
  expect listing(2, "L", [a, b, "c d"]) == "  L: {a}, {b},\n    c d\n"
  expect listing(2, "L", [a, "{b}b", "c d"]) == "  L: {a},\n    {b}b, c d\n"
}
