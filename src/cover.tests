fn marks(text: Str) -> List<Bool> { text.bytes.map(mark => mark == 'x') }
fn demand(need: Int, helps: Str) -> Demand { Demand { need, helps: marks(helps) } }

test "one item can serve two demands" {
  demands = [demand(1, "xx-"), demand(1, "-xx")]
  expect find(demands, marks("xxx"), 1) == marks("-x-")
  expect find(demands, marks("x-x"), 1) is none
  expect find(demands, marks("x-x"), 2) == marks("x-x")
}

test "the search backs out of the item that looks best" {
  demands = ["xx-", "xx-", "x-x", "x-x", "-x-", "--x"].map(helps => demand(1, helps))
  expect find(demands, marks("xxx"), 2) == marks("-xx")
}

test "interchangeable items are only tried once" {
  many = "x".repeat(200)
  gap = "-".repeat(200)
  demands = [demand(5, many + gap), demand(4, gap + many)]
  expect find(demands, marks(many + many), 8) is none
}

type Few = Int where -1 <= it <= 4
data SmallDemand { need: Few, helps: [Bool; 6] }

test "a cover is found exactly when some selection is one" (small: List<SmallDemand>, budget: Few) {
  demands = small.map(each => Demand { need: each.need, helps: each.helps.map(helps => helps) })
  exists = any bits in 0..64 {
    picked = List.filled_by(6, i => i).filter(i => ((bits >> i) & 1) == 1)
    picked.size <= budget and small.all(each => picked.count(i => each.helps[i]) >= each.need)
  }

  expect (find(demands, marks("xxxxxx"), budget) is not none) == exists
}
