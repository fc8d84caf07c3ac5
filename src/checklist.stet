// Compiles a requirement into a checklist, and judges applicants by it.
import ./counting { Test, passes, passes_all, tally }
import ./grades { Grade, Result, Subject, best_grades, meets }
import ./hall
import ./implied
import ./matching
import ./requirement { Place, Requirement, accepts, can_fill, fills }

pub type Checklist { pub readonly requirement: Requirement, pub readonly tests: List<Test> }
  // An applicant passes every test exactly when their subjects can fill all the places.
  claim every held: List<Grade?> {
    if held.size == @requirement.subject_count {
      passes_all(@tests, held) == can_fill(@requirement.places, held)
    }
  }
  // No test is implied by the others.
  claim every at in 0..@tests.size { implied.is_needed(@tests, at, @requirement.subject_count) }

pub type Verdict =
  | passed(List<Result>)  // the result that fills each place
  | rejected(List<Size>)  // the positions of the tests that failed

// A test that failed. `number` is as printed on the checklist, and `count` subjects counted for it.
pub data Shortfall { number: Int, need: Size, count: Size }

pub fn compile(requirement: Requirement) -> Checklist {
  claim result.requirement == requirement
  claim never panics except ["deep recursion"]
  claim terminates

  // Small tests come first, so that they're kept in preference to a large one that says the same.
  var tests = hall.tests_for(requirement)
  tests.sort_by(test => test.need)
  Checklist { requirement, tests: implied.remove(tests, requirement.subject_count) }
}

// Returns the positions of the tests that these grades fail.
pub fn Checklist.failing_positions(self, held: [Grade?]) -> List<Size> {
  claim every at in result { at < @tests.size and not passes(@tests[at], held) }
  claim every at, test in @tests { passes(test, held) or result.has(at) }

  var failed = List<Size>()
  for at, test in @tests {
    if not test.is_passed_by(held) { failed.push(at) }
  }

  failed
}

// Returns the first test that these results fail, and goes through none after it.
pub fn Checklist.first_shortfall(self, results: [Result]) -> Shortfall? {
  require results.all(each => each.subject < @requirement.subject_count)
  claim if result is none {
    passes_all(@tests, best_grades(results, @requirement.subject_count))
  }

  claim if result is some(shortfall) {
    is_first_shortfall(shortfall, @tests, best_grades(results, @requirement.subject_count))
  }

  held = best_grades(results, @requirement.subject_count)

  // A file may list far more subjects than anyone takes, so each test looks at just these.
  subjects: List<Subject> = List.filled_by(held.size, subject => subject)
  taken = subjects.filter(subject => held[subject] is not none)
  for at, test in @tests {
    count = taken.count(subject => accepts(test.minimums, held, subject))
    if count < test.need { return Shortfall { number: at + 1, need: test.need, count } }
  }

  none
}

// The test with that number really fails, by those figures, and every test before it passes.
pub spec fn is_first_shortfall(shortfall: Shortfall, tests: [Test], held: [Grade?]) -> Bool {
  1 <= shortfall.number <= tests.size
    and shortfall.need == tests[shortfall.number - 1].need
    and shortfall.count == tally(tests[shortfall.number - 1].minimums, held)
    and shortfall.count < shortfall.need
    and every at in 0..shortfall.number - 1 { passes(tests[at], held) }
}

// `results` comes from the sittings being used, which may be all of an applicant's or a choice of
// them. It can have a subject more than once.
pub fn Checklist.judge(self, results: [Result]) -> Verdict {
  require results.all(each => each.subject < @requirement.subject_count)

  // Every applicant gets a verdict.
  claim never panics
  claim terminates

  // A pass comes with a result for each place, and no two of those are in the same subject.
  claim if result is :passed(used) { earns_entry(@requirement.places, results, used) }

  // Nobody is rejected who has such results.
  claim if result is :rejected(_) {
    every used: List<Result> { not earns_entry(@requirement.places, results, used) }
  }

  // A rejection names at least one test, and exactly those that failed.
  claim if result is :rejected(failed) {
    held = best_grades(results, @requirement.subject_count)
    failed.size > 0
      and (every at in failed { at < @tests.size and not passes(@tests[at], held) })
      and every at, test in @tests { passes(test, held) or failed.has(at) }
  }

  // The verdict is the one that a clerk gets from the checklist.
  claim (result is :passed(_))
    == passes_all(@tests, best_grades(results, @requirement.subject_count))

  held = best_grades(results, @requirement.subject_count)
  failed = @failing_positions(held)
  if not failed.is_empty() {
    prove every used: List<Result> { not earns_entry(@requirement.places, results, used) } by {
      best_grades_do_as_well(@requirement.places, results, held, used)
    }

    return :rejected(failed)
  }

  outcome = matching.fill(@requirement.places, held)
  prove every group: List<Bool> { not matching.is_short(@requirement.places, group, held) } by {
    hall.nothing_is_short(@requirement.places, held, group)
  }

  :filled(chosen) = outcome else {
    panic("by Hall's theorem, passing every test means that the places can be filled")
  }

  :passed(chosen.map(subject => Result {
    subject,
    grade: held[subject] else panic("it qualified"),
  }))
}

// Whether `judge` would pass these results. It's quicker, since it goes through no tests.
pub fn admits(requirement: Requirement, results: [Result]) -> Bool {
  require results.all(each => each.subject < requirement.subject_count)
  claim result == can_enter(requirement.places, results)
  claim never panics
  claim terminates

  held = best_grades(results, requirement.subject_count)
  match matching.fill(requirement.places, held) {
    :filled(chosen) => {
      spec used = chosen.map(subject => Result { subject, grade: held[subject] else :f9 })
      prove earns_entry(requirement.places, results, used)
      true
    }
    :short(group) => {
      prove not can_fill(requirement.places, held) by {
        if can_fill(requirement.places, held) {
          hall.nothing_is_short(requirement.places, held, group)
        }
      }

      prove every used: List<Result> { not earns_entry(requirement.places, results, used) } by {
        best_grades_do_as_well(requirement.places, results, held, used)
      }

      false
    }
  }
}

pub spec fn can_enter(places: [Place], results: [Result]) -> Bool {
  any used: List<Result> { earns_entry(places, results, used) }
}

// The rule for entry, in terms of the result slips alone. used[p] is the result that fills place p.
spec fn earns_entry(places: [Place], results: [Result], used: [Result]) -> Bool {
  used.size == places.size and used.all_distinct(each => each.subject) and every p, each in used {
    results.has(each)
      and each.subject < places[p].minimums.size
      and meets(each.grade, places[p].minimums[each.subject])
  }
}

proof fn best_grades_do_as_well(
  places: [Place],
  results: [Result],
  held: [Grade?],
  used: [Result],
) {
  require places.size <= Size.max_items()
  require every each in results {
    each.subject < held.size and meets(held[each.subject], each.grade)
  }

  claim if earns_entry(places, results, used) { can_fill(places, held) }

  if earns_entry(places, results, used) {
    prove fills(places, held, used.map(each => each.subject))
  }
}
