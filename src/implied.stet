// Removes each test that the others imply, whether one of them does or only several together.
import ./counting { Test, passes, passes_all, tally }
import ./cover { Demand, has_no_cover, is_cover, supply }
import ./grades { Grade, meets }
import ./requirement { qualifies }

pub spec fn are_equivalent(a: [Test], b: [Test], subject_count: Int) -> Bool {
  every held: List<Grade?> {
    if held.size == subject_count { passes_all(a, held) == passes_all(b, held) }
  }
}

// Some applicant fails the test at `at`, and no other.
pub spec fn is_needed(tests: [Test], at: Int, subject_count: Int) -> Bool {
  any held: List<Grade?> { held.size == subject_count and fails_only(tests, at, held) }
}

spec fn fails_only(tests: [Test], at: Int, held: [Grade?]) -> Bool {
  every i, test in tests { passes(test, held) == (i != at) }
}

// Keeps the tests in order. Where there's a choice of which to drop, the later one goes.
pub fn remove(tests: [Test], subject_count: Size) -> List<Test> {
  proved require every test in tests { test.minimums.size == subject_count }
  claim are_equivalent(result, tests, subject_count)
  claim every at in 0..result.size { is_needed(result, at, subject_count) }

  var kept = copy tests
  for at in reverse 0..tests.size {
    invariant at <= kept.size and every test in kept { test.minimums.size == subject_count }

    // No verdict has changed so far, and each test that was kept stops someone.
    invariant are_equivalent(kept, tests, subject_count)
    invariant every i in at..kept.size { is_needed(kept, i, subject_count) }

    spec before = kept
    test = kept.remove(at)
    if caught_only_by(test, kept) is some(held) {
      kept.insert(at, test)
      prove fails_only(kept, at, held)
    } else {
      proof dropping_is_safe(before, at, subject_count)
    }
  }

  kept
}

// Returns an applicant who fails `test` but passes all the others, if there can be one.
//
// The strongest applicants who fail a test hold an A1 in one subject fewer than it needs, and the
// best grade that it doesn't count in every other subject. So it's enough to search for those A1s.
fn caught_only_by(test: Test, others: [Test]) -> List<Grade?>? {
  proved require every other in others { other.minimums.size == test.minimums.size }
  claim if result is some(held) {
    held.size == test.minimums.size and not passes(test, held) and passes_all(others, held)
  }

  claim if result is none { imply(others, test) }

  base = test.minimums.map(minimum => best_uncounted(minimum))
  demands = others.map(other => demand_of(other, base))
  every_subject = List.filled(base.size, true)
  raised = cover.find(demands, every_subject, test.need - 1) else {
    prove every held: List<Grade?> {
      if held.size == base.size and passes_all(others, held) { passes(test, held) }
    } by {
      applicant_gives_cover(test, others, base, demands, every_subject, held)
    }

    return none
  }

  held = List.filled_by(base.size, s => if raised[s] { some(Grade.a1) } else { base[s] })
  proof cover_gives_applicant(test, others, base, demands, raised, held)
  held
}

spec fn imply(others: [Test], test: Test) -> Bool {
  every held: List<Grade?> {
    if held.size == test.minimums.size and passes_all(others, held) { passes(test, held) }
  }
}

table best_uncounted(minimum: Grade?) -> Grade? {
  none => :a1
  :a1  => :b2
  :b2  => :b3
  :b3  => :c4
  :c4  => :c5
  :c5  => :c6
  :c6  => :d7
  :d7  => :e8
  :e8  => :f9
  :f9  => none
}

// How far an applicant with the grades `base` is from passing, and where an A1 would help.
fn demand_of(test: Test, base: [Grade?]) -> Demand {
  proved require test.minimums.size == base.size
  claim is_demand_of(test, base, result)

  Demand {
    need: test.need - test.counted(base).size,
    helps: List.filled_by(base.size, s => would_help(base[s], test.minimums[s])),
  }
}

fn would_help(held: Grade?, minimum: Grade?) -> Bool {
  minimum is not none and not meets(held, minimum)
}

spec fn is_demand_of(test: Test, base: [Grade?], demand: Demand) -> Bool {
  test.minimums.size == base.size
    and demand.helps.size == base.size
    and demand.need == test.need - tally(test.minimums, base)
    and every s in 0..base.size { demand.helps[s] == would_help(base[s], test.minimums[s]) }
}

spec fn is_search_for(test: Test, others: [Test], base: [Grade?], demands: [Demand]) -> Bool {
  base.size == test.minimums.size
    and (every s in 0..base.size { base[s] == best_uncounted(test.minimums[s]) })
    and demands.size == others.size
    and every i, other in others { is_demand_of(other, base, demands[i]) }
}

proof fn cover_gives_applicant(
  test: Test,
  others: [Test],
  base: [Grade?],
  demands: [Demand],
  raised: [Bool],
  held: [Grade?],
) {
  require is_search_for(test, others, base, demands)
  require raised.size == base.size, held.size == base.size
  require every s in 0..base.size {
    held[s] == if raised[s] { some(Grade.a1) } else { base[s] }
  }

  require raised.count(is_raised => is_raised) < test.need
  require every demand in demands { supply(demand.helps, raised) >= demand.need }
  claim not passes(test, held)
  claim passes_all(others, held)

  prove every s in 0..base.size {
    if qualifies(test.minimums, held, s) { raised[s] }
  }

  prove tally(test.minimums, held) <= raised.count(is_raised => is_raised)
  prove every i, other in others { passes(other, held) } by {
    prove is_demand_of(other, base, demands[i])
    prove tally(other.minimums, held)
      == tally(other.minimums, base) + supply(demands[i].helps, raised)
  }
}

proof fn applicant_gives_cover(
  test: Test,
  others: [Test],
  base: [Grade?],
  demands: [Demand],
  open: [Bool],
  held: [Grade?],
) {
  require is_search_for(test, others, base, demands)
  require open.size == base.size, every is_open in open { is_open }
  require held.size == base.size, held.size <= Size.max_items(), passes_all(others, held)
  require has_no_cover(demands, open, test.need - 1)
  claim passes(test, held)

  raised = range_list(0, held.size).map(s => qualifies(test.minimums, held, s))
  prove every i, demand in demands { supply(demand.helps, raised) >= demand.need } by {
    // A subject that counts for the applicant either counts in the base, or was raised and helps.
    prove every s in 0..base.size {
      if qualifies(others[i].minimums, held, s) {
        qualifies(others[i].minimums, base, s) or (raised[s] and demand.helps[s])
      }
    }

    // So the applicant's count is at most the base's, plus the raised subjects that help.
    prove tally(others[i].minimums, held)
      <= tally(others[i].minimums, base) + supply(demand.helps, raised)
  }

  // The counted subjects meet every demand but aren't a cover, so they must be over the budget.
  prove not is_cover(demands, open, test.need - 1, raised)
}

// Dropping an implied test changes no verdict, and leaves the later tests as needed as they were.
proof fn dropping_is_safe(tests: [Test], at: Int, subject_count: Int) {
  require 0 <= at < tests.size, tests[at].minimums.size == subject_count
  require imply(tests.without(at), tests[at])
  require every i in at + 1..tests.size { is_needed(tests, i, subject_count) }
  claim are_equivalent(tests.without(at), tests, subject_count)
  claim every i in at..tests.size - 1 { is_needed(tests.without(at), i, subject_count) }
}
