// Hall's condition: the places can all be filled exactly when every group of them has at least as
// many suitable subjects as it has places. That makes one counting test for each group.
import ./counting { Test, passes, passes_all }
import ./grades { Grade, Subject, meets }
import ./matching { group_size, is_short, serves }
import ./requirement { Place, Requirement, can_fill, fills, qualifies }

pub fn tests_for(requirement: Requirement) -> List<Test> {
  claim every test in result { test.minimums.size == requirement.subject_count }

  // An applicant passes all the tests exactly when their subjects can fill the places.
  claim every held: List<Grade?> {
    passes_all(result, held) == can_fill(requirement.places, held)
  }

  groups = all_groups(requirement.places.size)
  tests = groups.map(group => test_of(requirement, group))

  prove every held: List<Grade?> {
    passes_all(tests, held) == can_fill(requirement.places, held)
  } by {
    halls_theorem(requirement, groups, tests, held)
  }

  tests
}

// Returns every group of places. A group comes after all those that are part of it.
fn all_groups(place_count: Size) -> List<List<Bool>> {
  claim are_all_groups(result, place_count)

  if place_count == 0 { return [[]] }
  shorter = all_groups(place_count - 1)
  without_last = shorter.map(group => group + [false])
  with_last = shorter.map(group => group + [true])
  prove every group: List<Bool> {
    if group.size == place_count { without_last.has(group) or with_last.has(group) }
  } by {
    prove shorter.has(group[..place_count - 1])
  }

  without_last + with_last
}

spec fn are_all_groups(groups: [List<Bool>], place_count: Int) -> Bool {
  (every group in groups { group.size == place_count }) and every group: List<Bool> {
    if group.size == place_count { groups.has(group) }
  }
}

// A subject is listed at the most lenient grade that any place in the group accepts it at.
fn test_of(requirement: Requirement, group: [Bool]) -> Test {
  proved require group.size == requirement.places.size
  claim is_test_of(requirement, group, result)

  var test = Test { need: 0, minimums: List.filled(requirement.subject_count, none) }
  for p, place in requirement.places {
    invariant test.need == range_list(0, p).count(q => group[q])

    if not group[p] { continue }
    test = Test {
      need: test.need + 1,
      minimums: List.filled_by(
        test.minimums.size,
        s => lenient(test.minimums[s], place.minimums[s]),
      ),
    }
  }

  test
}

fn lenient(a: Grade?, b: Grade?) -> Grade? {
  claim every grade: Grade? { meets(grade, result) == (meets(grade, a) or meets(grade, b)) }

  if a is none or meets(a, b) { b } else { a }
}

spec fn is_test_of(requirement: Requirement, group: [Bool], test: Test) -> Bool {
  test.need == group_size(group)
    and test.minimums.size == requirement.subject_count
    and every held: List<Grade?> {
      every s in 0..held.size {
        qualifies(test.minimums, held, s) == serves(requirement.places, group, held, s)
      }
    }
}

proof fn halls_theorem(
  requirement: Requirement,
  groups: [List<Bool>],
  tests: [Test],
  held: List<Grade?>,
) {
  require held.size <= Size.max_items()
  require are_all_groups(groups, requirement.places.size), tests.size == groups.size
  require every i, test in tests { is_test_of(requirement, groups[i], test) }
  claim passes_all(tests, held) == can_fill(requirement.places, held)

  places = requirement.places
  prove every i, test in tests { passes(test, held) == not is_short(places, groups[i], held) }

  match matching.fill(places, held) {
    :filled(chosen) => {
      // The places can be filled, so by the easy half of the theorem, every test passes.
      prove every group in groups { not is_short(places, group, held) } by {
        // The subjects that fill a group's places all count toward its test.
        filled_places_are_not_short(places, held, chosen, group)
      }
    }
    :short(group) => {
      // This group's test fails, and the places can't be filled in any other way either.
      prove every chosen: List<Subject> { not fills(places, held, chosen) } by {
        filled_places_are_not_short(places, held, chosen, group)
      }
    }
  }
}

pub proof fn nothing_is_short(places: [Place], held: [Grade?], group: [Bool]) {
  require can_fill(places, held)
  claim not is_short(places, group, held)

  prove every chosen: List<Subject> {
    if fills(places, held, chosen) and group.size == places.size {
      not is_short(places, group, held)
    }
  } by {
    filled_places_are_not_short(places, held, chosen, group)
  }
}

// The easy half of the theorem: the subjects in a group's places are enough for that group.
proof fn filled_places_are_not_short(
  places: [Place],
  held: [Grade?],
  chosen: [Subject],
  group: [Bool],
) {
  require fills(places, held, chosen), group.size == places.size
  claim not is_short(places, group, held)

  members = range_list(0, group.size).filter(p => group[p])
  serving = range_list(0, held.size).filter(s => serves(places, group, held, s))
  used = members.map(p => Int(chosen.get(p) else 0))
  prove members.all_distinct(p => p)
  prove used.all_distinct(s => s)
  prove every s in used { serves(places, group, held, s) }
  filter_is(range_list(0, held.size), s => serves(places, group, held, s))
  prove every s in used { serving.has(s) } by { prove range_list(0, held.size)[s] == s }
  pigeonhole(used, s => s, serving)
}
