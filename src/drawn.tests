// Draws a pair of input files, along with what they're meant to say. It uses every form that
// README.md describes, and calls none of the program's code.
import random { Rng }
import ./grades { Grade, Result, Subject }
import ./model { model_admits }
import ./requirement { Place }
import ./sittings { Sitting }

pub data Intake {
  subjects: List<Text>,
  courses: List<DrawnCourse>,
  applicants: List<DrawnApplicant>,
  courses_file: Text,
  applicants_file: Text,
}

pub data DrawnCourse { name: Text, lines: List<Line>, limit: Int? }

// `head` and `items` are the line's own words, and `place` is what it asks for `count` times.
pub data Line { head: Text, items: List<Text>, count: Size, place: Place }

pub data DrawnApplicant { name: Text, sittings: List<Sitting> }

// A subject, a named list or "any subject".
data Term { name: Text, subjects: List<Subject> }

// Some are part of another name, and they're long enough to make the printed lists wrap.
const subject_names: List<Text> = [
  "Mathematics",
  "Further Mathematics",
  "English",
  "Literature in English",
  "Èdè Yorùbá",
  "Physics",
  "Christian Religious Studies",
  "Paper B2",
]

const list_names: List<Text> = ["Sciences", "Group 2", "Mathematics and Arts"]
const course_names: List<Text> = ["ND Science", "ND Science, Part Time", "HND Art,"]
const sitting_names: List<Text> = ["WAEC 2025", "NECO 2025", "WAEC 2026", "GCE"]
const applicant_names: List<Text> = ["Musa Bello", "Bello,", "Ọláolúwa, Adé", "Musa"]

pub fn DrawnCourse.places(self) -> List<Place> {
  @lines.flat_map(line => List.filled(line.count, line.place))
}

pub fn DrawnApplicant.results(self) -> List<Result> {
  @sittings.flat_map(sitting => sitting.results)
}

pub fn Intake.has_impossible_course(self) -> Bool {
  perfect = List.filled(@subjects.size, some(Grade.a1))
  @courses.any(course => not model_admits(course.places(), perfect))
}

pub fn draw(seed: u64) -> Intake {
  var writer = Writer { rng: random.new(seed) }
  subjects = writer.some_of(subject_names, subject_names.size)
  writer.statement("subjects", subjects)

  var terms = List.filled_by(subjects.size, s => Term { name: subjects[s], subjects: [s] })
  terms.push(Term { name: "any subject", subjects: List.filled_by(subjects.size, s => s) })
  for name in list_names[..writer.rng.below(list_names.size + 1)] {
    members = writer.some_of(terms, 3)
    writer.statement("List {name}", members.map(term => term.name))
    terms.push(Term { name, subjects: members.flat_map(term => term.subjects) })
  }

  general = if writer.rng.chance(0.5) { writer.limit() } else { none }
  var courses = List<DrawnCourse>()
  for name in writer.some_of(course_names, 3) {
    courses.push(writer.course(name, terms, subjects.size, general))
  }

  courses_file = replace(edit writer.text, "")
  var applicants = List<DrawnApplicant>()
  for name in writer.some_of(applicant_names, 4) {
    applicants.push(writer.applicant(name, subjects))
  }

  Intake { subjects, courses, applicants, courses_file, applicants_file: writer.text }
}

type Writer { rng: Rng, text: Text = "" }

// Has at most six places, so that the model can try every way to fill them.
fn Writer.course(
  edit self,
  name: Str,
  terms: [Term],
  subject_count: Size,
  general: Int?,
) -> DrawnCourse {
  @statement("course", [name])
  var lines = List<Line>(), room = min(1 + @rng.below(6), subject_count)
  var limit = general, is_limit_due = @rng.chance(0.5)
  while room > 0 {
    if is_limit_due and @rng.chance(0.5) {
      limit = @limit()
      is_limit_due = false
    }

    named = @some_of(terms, 4)
    subjects = Set.of(named.flat_map(term => term.subjects))
    most = if @rng.chance(0.05) { room } else { min(room, subjects.size) }  // rarely too many
    count = 1 + @rng.below(most)
    (word, minimum) = @minimum()
    head = @any_case("{count} at {word}")
    items = named.map(term => @any_case(term.name))
    minimums =
      List.filled_by(subject_count, s => if subjects.has(s) { some(minimum) } else { none })
    @statement(head, items)
    lines.push(Line { head, items, count, place: Place { minimums } })
    room -= count
  }

  if is_limit_due { limit = @limit(can_follow_blank: false) }
  DrawnCourse { name, lines, limit }
}

fn Writer.limit(edit self, can_follow_blank: Bool = true) -> Int? {
  word = one_of(edit @rng, ["1", "1", "2", "2", "3", "any"])
  @statement(@any_case("sittings"), [@any_case(word)], can_follow_blank)
  word.to_int()
}

fn Writer.minimum(edit self) -> (Text, Grade) {
  grade = @grade()
  match @rng.below(4) {
    0 => ("credit", :c6)
    1 => ("pass", :e8)
    else => (grade.label, grade)
  }
}

fn Writer.applicant(edit self, name: Str, subjects: [Text]) -> DrawnApplicant {
  @statement(@any_case("applicant"), [name])
  var sittings = List<Sitting>()

  // Good grades in a few subjects at a time make it matter which sittings are chosen.
  is_piecemeal = @rng.chance(0.5)
  for sitting in if is_piecemeal { sitting_names } else { @some_of(sitting_names, 4) } {
    taken =
      @some_of(List.filled_by(subjects.size, s => s), if is_piecemeal { 2 } else { subjects.size })
    slip = taken.map(subject => Result {
      subject,
      grade: Grade.all[@rng.below(if is_piecemeal { 2 } else { 9 })],
    })

    @statement(sitting, slip.map(each => @any_case("{subjects[each.subject]} {each.grade.label}")))
    sittings.push(Sitting { name: sitting, results: slip })
  }

  DrawnApplicant { name, sittings }
}

// Writes a statement with untidy spacing, and sometimes on several lines.
fn Writer.statement(edit self, head: Str, items: [Text], can_follow_blank: Bool = true) {
  var text = "{head}{one_of(edit @rng, [":", ": ", " : "])}"
  for at, item in items {
    if at > 0 {
      text.add(one_of(edit @rng, [", ", ",", " , ", ",\n  ", ",\r\n\n# and\n"]))
    }

    text.add(item.replace(" ", one_of(edit @rng, [" ", " ", "  ", "\t", "\u{a0}"])))
  }

  blank = if can_follow_blank { "\n" } else { "" }
  @text.add(one_of(edit @rng, ["", "  ", "\t", blank, "  # course: Old\n"]))
  @text.add(text + one_of(edit @rng, ["\n", " \r\n"]))
}

fn Writer.any_case(edit self, text: Str) -> Text {
  one_of(edit @rng, [text, text.lower_ascii(), text.upper_ascii()])
}

fn Writer.grade(edit self) -> Grade { Grade.all[@rng.below(9)] }

pub fn one_of(edit rng: Rng, choices: [Text]) -> Text { choices[rng.below(choices.size)] }

// Returns from 1 to `most` of the items, in any order.
fn Writer.some_of<T: Copy + Owned>(edit self, items: [T], most: Int) -> List<T> {
  var chosen = copy items
  @rng.shuffle(edit chosen)
  chosen.truncate(1 + @rng.below(most))
  chosen
}
