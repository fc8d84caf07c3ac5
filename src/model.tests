// Small cases for the tests, and a slow model of SPEC.md that calls none of the program's code.
import ./grades { Grade }
import ./requirement { Place, Requirement }

// Five subjects and three grades, so that generated lists often overlap.
pub const subject_count = 5
pub type Level = absent | pass | credit | distinction
pub data Row { levels: [Level; 5] }
pub type Rows = List<Row> where it.size <= 5

pub table grade_of(level: Level) -> Grade? {
  :absent      => none
  :pass        => :e8
  :credit      => :c6
  :distinction => :a1
}

pub fn Row.grades(self) -> List<Grade?> { @levels.map(level => grade_of(level)) }

pub fn requirement_of(rows: Rows) -> Requirement {
  Requirement { subject_count, places: rows.map(row => Place { minimums: row.grades() }) }
}

// Reads one digit for each subject, as in "6-8" for C6, nothing and E8.
pub fn grades_of(digits: Str) -> List<Grade?> {
  digits.bytes.map(digit => Grade.all.get(Int(digit) - '1').map(grade => grade))
}

pub fn places_of(lists: [Str]) -> List<Place> {
  lists.map(list => Place { minimums: grades_of(list) })
}

// Tries every way of giving each place a different subject.
pub fn model_admits(places: [Place], held: [Grade?]) -> Bool {
  first = places.first() else return true
  for subject, minimum in first.minimums {
    if held[subject] is some(grade) and minimum is some(worst) and grade.label <= worst.label {
      var unspent = copy held[..]
      unspent[subject] = none
      if model_admits(places[1..], unspent) { return true }
    }
  }

  false
}
