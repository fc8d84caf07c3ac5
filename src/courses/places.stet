// Reads a line such as "2 at credit: Sciences", and checks that a course's places can be filled.
part of courses

// Reads a head such as "2 at credit" or "1 at B3".
fn read_count_and_grade(statement: Statement) -> (Int, Grade) {
  claim if succeeds {
    result.0 >= 1 and result.0 == count_in(statement) and is_minimum_in(statement, result.1)
  }

  head = statement.head.lower_ascii()
  [digits, "at", word] = head.words().list()
    else fail statement.mistake(`expected "course:", or a line such as "2 at credit: Sciences"`)
  count = digits.to_int() else fail statement.mistake("expected a number before \"at\"")
  if count < 1 {
    fail statement.mistake("a line must ask for at least 1 subject")
  }

  minimum = minimum_named(word)
    else fail statement.mistake("expected credit, pass or a grade from A1 to F9 after \"at\"")
  (count, minimum)
}

fn Catalog.read_place(self, statement: Statement, minimum: Grade) -> Place {
  proved require is_minimum_in(statement, minimum)
  claim if succeeds {
    result.minimums.size == @subjects.size and is_place_of(result, statement, @meanings)
  }

  var minimums: List<Grade?> = List.filled(@subjects.size, none)
  for subject in @members(statement) { minimums[subject] = minimum }
  Place { minimums }
}

// A course that would reject an applicant with an A1 in everything has surely been mistyped.
fn Course.refuse_if_impossible(self, heading: Statement) {
  // A course is refused here exactly when no grades at all would fill its places.
  claim succeeds == any held: List<Grade?> { can_fill(@requirement.places, held) }

  perfect: List<Grade?> = List.filled(@requirement.subject_count, some(Grade.a1))
  :short(group) = matching.fill(@requirement.places, perfect) else return

  // Whatever other grades could fill, the perfect ones could fill too.
  prove every held: List<Grade?> { not can_fill(@requirement.places, held) } by {
    if can_fill(@requirement.places, perfect) {
      hall.nothing_is_short(@requirement.places, perfect, group)
    }
  }

  var culprits = List<Text>()
  for p, source in @sources {
    if group[p] { _ = culprits.push_unique("line {source.line}") }
  }

  fail heading.mistake(
    "nobody could enter this course: too few different subjects are on {culprits.join(" and ")}"
  )
}

// What the claims say of places.

// Repeats each statement as many times as the number that it begins with.
spec fn sources_of(requests: [Statement]) -> [Statement] {
  requests.flat_map(statement => range_list(0, count_in(statement)).map(_ => statement))
}

// The place accepts the subjects that the statement names, at the statement's grade, and no others.
spec fn is_place_of(place: Place, statement: Statement, meanings: Meanings) -> Bool {
  is_known(meanings, statement) and every subject, minimum in place.minimums {
    match minimum {
      some(grade) => names(meanings, statement, subject) and is_minimum_in(statement, grade)
      none => not names(meanings, statement, subject)
    }
  }
}

spec fn count_in(statement: Statement) -> Int {
  [digits, _, _] = statement.head.lower_ascii().word_list() else return 0
  parsed_int(digits) else 0
}

spec fn is_minimum_in(statement: Statement, grade: Grade) -> Bool {
  [_, _, word] = statement.head.lower_ascii().word_list() else return false
  (word == "credit" and grade.label == "C6")
    or (word == "pass" and grade.label == "E8")
    or word.lower_ascii() == grade.label.lower_ascii()
}
