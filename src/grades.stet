// The WAEC and NECO grades, and how the results of several sittings are combined.

// The best grade comes first.
pub table Grade | label: Str {
  a1            | "A1"
  b2            | "B2"
  b3            | "B3"
  c4            | "C4"
  c5            | "C5"
  c6            | "C6"
  d7            | "D7"
  e8            | "E8"
  f9            | "F9"
}

// A grade's number on a result slip, where 1 is the best. It doesn't depend on the table's order.
spec fn number_of(grade: Grade) -> Int { Int(grade.label[1]) - '0' }

// Each grade is printed as itself.
claim every grade: Grade { grade.label.lower_ascii() == grade.name }

pub fn Grade.from_label(label: Str) -> Grade? {
  // A grade is read from its own label, in either case, and from nothing else.
  claim every grade: Grade {
    (result == grade) == (label.lower_ascii() == grade.label.lower_ascii())
  }

  Grade.from_name(label.lower_ascii())
}

// Reads the grade that a line such as "2 at credit" asks for, from a word in lower case.
pub fn minimum_named(word: Str) -> Grade? {
  match word {
    "credit" => :c6
    "pass" => :e8
    else => Grade.from_label(word)
  }
}

// Subjects are numbered from 0. A list of grades has an item for each subject, which is none where
// an applicant has no result, or where a place or a test doesn't accept the subject.
pub type Subject = Size

// One line of a result slip.
pub data Result { subject: Subject, grade: Grade }

// Whether there are both a grade and a minimum, and the grade is at least as good.
pub fn meets(held: Grade?, minimum: Grade?) -> Bool {
  held is some(grade) and minimum is some(worst) and Int(grade) <= Int(worst)
}

// Every other claim relies on `meets`, so these tie it to the order of the nine grades, and to the
// meanings of a credit and a pass.
claim every grade: Grade {
  every minimum: Grade {
    meets(grade, minimum) == (number_of(grade) <= number_of(minimum))
  }
}

claim every grade: Grade {
  meets(grade, :c6) == (grade is :a1 | :b2 | :b3 | :c4 | :c5 | :c6)
}

claim every grade: Grade { meets(grade, :e8) == (grade is not :f9) }
claim every grade: Grade? { not meets(none, grade) and not meets(grade, none) }

// Returns the best grade in each subject among these results, which may come from all of an
// applicant's sittings or from a choice of them.
pub fn best_grades(results: [Result], subject_count: Size) -> List<Grade?> {
  require results.all(each => each.subject < subject_count)

  // Each subject has one grade, however often it was taken.
  claim result.size == subject_count

  // That grade was really earned, in that subject.
  claim every subject, best in result {
    if best is some(grade) {
      any each in results { each.subject == subject and each.grade == grade }
    }
  }

  // No sitting gave a better one, so a resit can't do any harm.
  claim every each in results { meets(result[each.subject], each.grade) }

  var best: List<Grade?> = List.filled(subject_count, none)
  for each in results {
    if not meets(best[each.subject], each.grade) { best[each.subject] = each.grade }
  }

  best
}
