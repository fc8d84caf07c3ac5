// A counting test: "at least so many from this list".
import ./grades { Grade, Subject }
import ./requirement { accepts, qualifies }

// Each subject on the list has its own minimum grade.
pub data Test { need: Size, minimums: List<Grade?> }

// How many of the applicant's subjects count toward a list.
pub spec fn tally(minimums: [Grade?], held: [Grade?]) -> Int {
  range_list(0, held.size).count(subject => qualifies(minimums, held, subject))
}

pub spec fn passes(test: Test, held: [Grade?]) -> Bool { tally(test.minimums, held) >= test.need }

pub spec fn passes_all(tests: [Test], held: [Grade?]) -> Bool {
  every test in tests { passes(test, held) }
}

// Returns the applicant's subjects that count toward this test.
pub fn Test.counted(self, held: [Grade?]) -> List<Subject> {
  claim result.size == tally(@minimums, held)
  claim every subject in result { qualifies(@minimums, held, subject) }
  claim every subject in 0..held.size {
    if qualifies(@minimums, held, subject) { result.has(subject) }
  }

  claim result.all_distinct(subject => subject)

  var counted = List<Subject>()
  for subject in 0..held.size {
    if accepts(@minimums, held, subject) { counted.push(subject) }
  }

  counted
}

// Doesn't build the list that `counted` does, since this runs for every test and applicant.
pub fn Test.is_passed_by(self, held: [Grade?]) -> Bool {
  claim result == passes(self, held)

  var count = 0
  for subject in 0..held.size {
    if count >= @need { return true }
    if accepts(@minimums, held, subject) { count += 1 }
  }

  count >= @need
}

// A clerk can apply the tests in any order.
pub proof fn order_is_ignored(tests: [Test], reordered: [Test], held: [Grade?]) {
  require is_permutation(tests, reordered)
  claim passes_all(tests, held) == passes_all(reordered, held)
}
