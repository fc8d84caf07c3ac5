// Small cases for the tests, and a slow model of SPEC.md that calls none of the program's code.
import ./grades { Grade, Result }
import ./requirement { Place, Requirement }
import ./sittings { Sitting }

// Five subjects and three grades, so that generated lists often overlap.
pub const subject_count = 5
pub type Level = absent | pass | credit | distinction
pub data Row { levels: [Level; 5] }
pub type Rows = List<Row> where it.size <= 5

pub table grade_of(level: Level) -> Grade? {
  :absent      => none
  :pass        => :e8
  :credit      => :c6
  :distinction => :a1
}

pub fn Row.grades(self) -> List<Grade?> { @levels.map(level => grade_of(level)) }

pub fn requirement_of(rows: Rows) -> Requirement {
  Requirement { subject_count, places: rows.map(row => Place { minimums: row.grades() }) }
}

// Reads one digit for each subject, as in "6-8" for C6, nothing and E8.
pub fn grades_of(digits: Str) -> List<Grade?> {
  digits.bytes.map(digit => Grade.all.get(Int(digit) - '1').map(grade => grade))
}

pub fn places_of(lists: [Str]) -> List<Place> {
  lists.map(list => Place { minimums: grades_of(list) })
}

pub fn sitting_of(held: [Grade?]) -> Sitting {
  var results = List<Result>()
  for subject, grade in held {
    if grade is some(earned) { results.push(Result { subject, grade: earned }) }
  }

  Sitting { name: "WAEC", results }
}

// Tries every way of giving each place a different subject.
pub fn model_admits(places: [Place], held: [Grade?]) -> Bool {
  first = places.first() else return true
  for subject, minimum in first.minimums {
    if held[subject] is some(grade) and minimum is some(worst) and grade.label <= worst.label {
      var unspent = copy held[..]
      unspent[subject] = none
      if model_admits(places[1..], unspent) { return true }
    }
  }

  false
}

pub fn model_grades(sittings: [Sitting], count: Size) -> List<Grade?> {
  results = sittings.flat_map(sitting => sitting.results)
  List.filled_by(
    count,
    s => results.filter(each => each.subject == s).min_by(each => each.grade.label)?.grade,
  )
}

// Every way to take some of `count` sittings, the smallest first, and then the earliest.
pub fn model_choices(count: Size) -> List<List<Size>> {
  positions: List<Size> = List.filled_by(count, at => at)
  var all = List.filled_by((1 << count) - 1, n => positions.filter(at => ((n + 1) >> at) % 2 == 1))
  all.sort()
  all.sort_by(choice => choice.size)
  all
}

pub fn model_choice(places: [Place], sittings: [Sitting], limit: Int) -> List<Size>? {
  count = places.first()?.minimums.size else subject_count
  for choice in model_choices(sittings.size) {
    held = model_grades(choice.map(at => sittings[at]), count)
    if choice.size <= limit and model_admits(places, held) { return choice }
  }

  none
}
