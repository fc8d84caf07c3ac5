// An exhaustive search for a few items that meet several demands at once. A selection of items has
// a Bool for each item.

// Asks for `need` of the items that `helps` marks.
pub data Demand { need: Int, helps: List<Bool> }

pub spec fn supply(helps: [Bool], picked: [Bool]) -> Int {
  range_list(0, picked.size).count(i => picked[i] and i < helps.size and helps[i])
}

// At most `budget` items are picked, all of them are open, and they meet every demand.
pub spec fn is_cover(demands: [Demand], open: [Bool], budget: Int, picked: [Bool]) -> Bool {
  picked.size == open.size
    and (every i in 0..open.size {
      if picked[i] { open[i] }
    })
    and picked.count(is_picked => is_picked) <= budget
    and every demand in demands { supply(demand.helps, picked) >= demand.need }
}

pub spec fn has_no_cover(demands: [Demand], open: [Bool], budget: Int) -> Bool {
  every picked: List<Bool> { not is_cover(demands, open, budget, picked) }
}

pub fn find(demands: [Demand], open: [Bool], budget: Int) -> List<Bool>? {
  proved require every demand in demands { demand.helps.size == open.size }
  claim never panics except ["deep recursion"]
  claim terminates
  claim if result is some(picked) { is_cover(demands, open, budget, picked) }
  claim if result is none { has_no_cover(demands, open, budget) }

  if budget < 0 or demands.any(demand => demand.need > budget) { return none }
  unmet = demands.filter(demand => demand.need > 0)
  proof met_demands_are_idle(demands, unmet, open, budget)
  if unmet.is_empty() { return List.filled(open.size, false) }

  var left = copy open
  loop {
    invariant left.size == open.size and every i in 0..open.size {
      if left[i] { open[i] }
    }

    decreases left.count(is_open => is_open)
    invariant if has_no_cover(unmet, left, budget) { has_no_cover(unmet, open, budget) }

    proof need_is_within_supply(unmet, left, budget)
    if unmet.any(demand => spare(demand, left) < 0) { return none }

    item = most_promising(unmet, left)
    remaining = after_picking(unmet, item)
    var rest = copy left
    rest[item] = false
    if find(remaining, rest, budget - 1) is some(others) {
      proof item_completes_cover(unmet, remaining, item, others)
      var picked = copy others
      picked[item] = true
      prove is_cover(unmet, open, budget, picked)
      return picked
    }

    // No cover has this item, so none has an item that it could stand in for. Skipping those is
    // what keeps long lists of interchangeable subjects cheap.
    stronger = List.filled_by(left.size, other => left[other] and not stands_in(unmet, item, other))
    prove every picked: List<Bool> {
      if is_cover(unmet, left, budget, picked) { is_cover(unmet, stronger, budget, picked) }
    } by {
      prove every other in 0..left.size {
        if picked[other] { stronger[other] }
      } by {
        swap_for_item(unmet, remaining, left, budget, picked, item, other)
      }
    }

    left = stronger
  }
}

// Returns how many more open items help the demand than it needs.
fn spare(demand: Demand, open: [Bool]) -> Int {
  proved require demand.helps.size == open.size and demand.need > 0
  claim result == supply(demand.helps, open) - demand.need

  var count = 0
  for i, is_open in open {
    if is_open and demand.helps[i] { count += 1 }
  }

  count - demand.need
}

// Of the items that help the tightest demand, returns the one that helps the most demands. Any
// open item would give the right answer, only later.
fn most_promising(unmet: [Demand], open: [Bool]) -> Size {
  proved require unmet.size > 0 and every demand in unmet {
    demand.helps.size == open.size and 0 < demand.need <= supply(demand.helps, open)
  }

  claim never panics
  claim result < open.size and open[result]

  tightest = unmet.min_by(demand => spare(demand, open)) else panic("some demand is unmet")
  var best: Size? = none, best_count = 0
  for item, is_open in open {
    invariant best is not none
      or (best_count == 0 and every i in 0..item { not (open[i] and tightest.helps[i]) })

    if not is_open or not tightest.helps[item] { continue }
    count = unmet.count(demand => demand.helps[item])
    if count > best_count { (best, best_count) = (item, count) }
  }

  best else panic("each unmet demand has an open item that helps it")
}

fn after_picking(demands: [Demand], item: Size) -> List<Demand> {
  proved require every demand in demands { item < demand.helps.size }
  claim is_after_picking(demands, item, result)

  demands.map(demand => Demand { ..demand, need: demand.need - Int(demand.helps[item]) })
}

// Whether `item` helps every demand that `other` does.
fn stands_in(demands: [Demand], item: Size, other: Size) -> Bool {
  proved require every demand in demands { item < demand.helps.size and other < demand.helps.size }
  claim result == every demand in demands { demand.helps[item] or not demand.helps[other] }

  demands.all(demand => demand.helps[item] or not demand.helps[other])
}

spec fn is_after_picking(demands: [Demand], item: Int, remaining: [Demand]) -> Bool {
  remaining.size == demands.size and every i, demand in demands {
    0 <= item < demand.helps.size
      and remaining[i].helps == demand.helps
      and remaining[i].need == demand.need - Int(demand.helps[item])
  }
}

proof fn need_is_within_supply(demands: [Demand], open: [Bool], budget: Int) {
  claim if any demand in demands { supply(demand.helps, open) < demand.need } {
    has_no_cover(demands, open, budget)
  }
}

proof fn met_demands_are_idle(demands: [Demand], unmet: [Demand], open: [Bool], budget: Int) {
  require unmet == demands.filter(demand => demand.need > 0)
  claim every picked: List<Bool> {
    is_cover(demands, open, budget, picked) == is_cover(unmet, open, budget, picked)
  }
}

proof fn supply_with(helps: [Bool], picked: [Bool], item: Int, is_picked: Bool) {
  require 0 <= item < picked.size, item < helps.size
  claim supply(helps, picked.with_item_at(item, is_picked))
    == supply(helps, picked) + if helps[item] { Int(is_picked) - Int(picked[item]) } else { 0 }

  changed = picked.with_item_at(item, is_picked)
  count_differs_at(
    range_list(0, picked.size),
    item,
    i => picked[i] and i < helps.size and helps[i],
    i => changed[i] and i < helps.size and helps[i],
  )
}

proof fn item_completes_cover(demands: [Demand], remaining: [Demand], item: Int, others: [Bool]) {
  require is_after_picking(demands, item, remaining), 0 <= item < others.size, not others[item]
  require every demand in remaining { supply(demand.helps, others) >= demand.need }
  claim every demand in demands {
    supply(demand.helps, others.with_item_at(item, true)) >= demand.need
  }

  prove every i, demand in demands {
    supply(demand.helps, others.with_item_at(item, true)) >= demand.need
  } by {
    prove supply(remaining[i].helps, others) >= remaining[i].need
    supply_with(demand.helps, others, item, true)
  }
}

// Take `item` out of a cover, or else an item that it stands in for, and what's left covers the
// remaining demands. So if nothing covers those, then no cover has either item.
proof fn swap_for_item(
  demands: [Demand],
  remaining: [Demand],
  open: [Bool],
  budget: Int,
  picked: [Bool],
  item: Int,
  other: Int,
) {
  require 0 <= item < open.size, 0 <= other < open.size, picked.size <= Size.max_items()
  require every demand in demands { demand.helps.size == open.size }
  require is_after_picking(demands, item, remaining)
  require has_no_cover(remaining, open.with_item_at(item, false), budget - 1)
  require is_cover(demands, open, budget, picked), picked[other]
  claim any demand in demands { demand.helps[other] and not demand.helps[item] }

  if every demand in demands { demand.helps[item] or not demand.helps[other] } {
    dropped = if picked[item] { item } else { other }
    others = picked.with_item_at(dropped, false)
    prove every i, demand in remaining { supply(demand.helps, others) >= demand.need }

    // This contradicts the `require` that says there's no such cover.
    prove is_cover(remaining, open.with_item_at(item, false), budget - 1, others)
  }
}
