import server/scenarios
import ./helpers { five_subjects, refusal, run_entry, tolu }
import ./model { places_of }

pub const preamble =
  "subjects: Maths, Physics, Chemistry, Fine Art\nlist Sciences: Physics, Chemistry\n"

pub fn mistake_in(text: Str) -> Text {
  _ = read(text) catch mistake { return "{mistake.line}: {mistake.message}" }
  "none"
}

// The first of `lines` is line 4.
fn mistake_in_course(lines: Str) -> Text { mistake_in("{preamble}course: X\n{lines}") }

test "each line makes as many places as it asks for" {
  catalog = read("""
    {preamble}
    list Core: sciences, MATHS, Physics
    Course: ND Science, Full Time
      1 at B3: Maths
      2 AT Credit: Core
      1 at pass: any subject
    course: ND Art
      1 at c6: fine   art
    """)
  [science, art] = catalog.courses else panic("there are two courses")
  expect science.name == "ND Science, Full Time"
  expect science.requirement.places == places_of(["3---", "666-", "666-", "8888"])
  expect science.sources.map(source => source.line) == [6, 7, 7, 8]
  expect art.requirement.places == places_of(["---6"])
}

test "only a subject's name is a subject" {
  catalog = read("{preamble}course: X\n1 at pass: Maths")
  expect catalog.subject_named("FINE ART") == 3
  expect catalog.subject_named(each("Sciences", "any subject", "Art")) is none
}

test "mistakes in the subjects and lists" {
  expect mistake_in(each("", "list A: B", "course: X")) == `1: the file must begin with "subjects:"`
  expect mistake_in(preamble) == `1: no "course:" follows the subjects`
  expect mistake_in("subjects: A\nlist B: B")
    == `2: "B" isn't one of the subjects, or a list from above`
  head = each("list", "list B, C", "subjects", "1 at pass")
  expect mistake_in("subjects: A\n{head}: A") == `2: expected "list NAME:" or "course:"`
}

test "mistakes in a course" {
  expect mistake_in_course("") == "3: this course asks for no subjects"
  expect mistake_in_course("1 at pass: Math")
    == `4: "Math" isn't one of the subjects, or a list from above`
  expect mistake_in_course("two at pass: Maths") == `4: expected a number before "at"`
  expect mistake_in_course("0 at pass: Maths") == "4: a line must ask for at least 1 subject"
  expect mistake_in_course("1 at C7: Maths")
    == `4: expected credit, pass or a grade from A1 to F9 after "at"`
  expect mistake_in_course("2 credits: Maths")
    == `4: expected "course:", or a line such as "2 at credit: Sciences"`
}

test "a course can have nine places, but not ten" {
  nine = "subjects: A, B, C, D, E, F, G, H, I, J\ncourse: X\n9 at pass: any subject\n"
  expect mistake_in(nine) == "none"
  count = each(1, Int.max_value())
  expect mistake_in("{nine}{count} at pass: J") == "4: a course can ask for at most 9 subjects"
}

test "a tenth place is refused on the line that asks for it" {
  courses = """
    subjects: English, Mathematics, Physics, Chemistry, Biology, Geography,
      Economics, Commerce, Art, Music
    course: Scholarship
      9 at credit: any subject
      1 at pass: any subject
    """
  expect mistake_in(courses) == "5: a course can ask for at most 9 subjects"
}

test "a course is refused if its lines compete for too few subjects, even at other grades" {
  courses = """
    subjects: Art, Music, English

    course: ND Art
      1 at credit: Art
      1 at credit: English
      2 at pass: Art, Music
    """
  expect mistake_in(courses)
    == "3: nobody could enter this course: too few different subjects are on line 4 and line 6"
}

test "a course that nobody could enter is refused" {
  expect mistake_in_course("1 at pass: Physics\n1 at pass: Maths\n2 at credit: Sciences")
    == "3: nobody could enter this course: too few different subjects are on line 4 and line 6"
}

fn limits_in(text: Str) -> Text {
  read(text).courses.map(course => "{course.limit else 0}".replace("0", "any")).join(" ")
}

test "a course's own limit replaces the general one, wherever it is among the course's lines" {
  courses = """
    course: A
      sittings: 3
      1 at pass: Maths
    course: B
      1 at pass: Maths
      Sittings : ANY
      1 at pass: Physics
    course: C
      1 at pass: Maths
      sittings: 1
    course: D
      1 at pass: Maths
    """
  expect limits_in("{preamble}sittings: 2\n{courses}") == "3 any 1 2"
  expect limits_in("{preamble}{each("", "sittings: any\n")}{courses}") == "3 any 1 any"
}

table Filler | text: Str        | is_blank: Bool {
  empty      | "\n"             | true
  spaces     | " \t\u{a0}\r\n"  | true
  invisible  | "\u{200b}\n"     | true
  comment    | "  # A remark\n" | false
  bare_mark  | "#\n"            | false
}

fn text_of(fillers: [Filler]) -> Text { fillers.map(filler => filler.text).join("") }

test "a limit goes to the course above, unless it's the last line and is set apart" (
  above: List<Filler>,
  below: List<Filler>,
) {
  // A blank line inside a line that goes on isn't between that line and the limit.
  before = each("1 at pass: Maths\n", "\n1 at pass: Maths,\n\nPhysics\n")
  after = each("", "1 at pass: Chemistry\n")
  (next, limits) = each(("", "1"), ("course: B\n1 at pass: Maths", "1 any"))
  top = "{preamble}course: A\n{before}{text_of(above)}"
  text = "{top}Sittings: 1\n{text_of(below)}{after}{next}"
  if after.is_empty() and above.any(filler => filler.is_blank) {
    expect mistake_in(text).starts_with("{top.count("\n") + 1}: move this limit")
  } else {
    expect limits_in(text) == limits
  }
}

test "a limit that's set apart from its course isn't given to the course above" with scenarios {
  (gap, line) = each(("\n", 5), ("\n# The next course is stricter.\n", 6))
  next = each("course: B\n  2 at credit: Art, Music\n", "")
  top = "subjects: Art, Music, English\ncourse: A\n  2 at credit: Art, Music\n"
  courses = "{top}{gap}sittings: 1\n{next}"
  applicants = "applicant: Ada Obi\n  WAEC 2025: Art C4\n  NECO 2026: Music C4\n"
  advice =
    `move this limit to just below the "course:" line that it's for: a blank line sets it apart`
  expect run_entry("shortlist courses applicants --reasons", courses, applicants)
    == refusal("courses:{line}: {advice}")
}

test "a limit that's set apart is reported last, even after a mistake further down" {
  courses = """
    subjects: Art, Music, English
    course: ND Art
      2 at credit: Art, Music

    sittings: 1
    course: ND Music
      2 at credit: Musik, English
    """
  expect mistake_in(courses) == `7: "Musik" isn't one of the subjects, or a list from above`
}

test "the general limit can be anywhere before the first course" {
  var lines: List<Text> = ["subjects: A", "list B: A", "list C: B"]
  lines.insert(each(0..=3), "sittings: 2")
  expect limits_in("{lines.join("\n")}\ncourse: X\n1 at pass: C") == "2"
}

test "a limit is 1, 2, 3 or any" {
  value = each("0", "4", "-1", "+2", "02", "2.0", "two", "", "2,", "1, 2", "2 # remark", "none")
  message = `expected 1, 2, 3 or any after "sittings:"`
  expect mistake_in_course("1 at pass: Maths\nsittings: {value}") == "5: {message}"
  expect mistake_in("{preamble}sittings: {value}\ncourse: X\nsittings: 1\n1 at pass: Maths")
    == "3: {message}"
}

test "a limit of no sittings is refused" with scenarios {
  courses = "{five_subjects}\ncourse: ND Arts\n  1 at credit: English\n  sittings: 0\n"
  expect run_entry("checklist courses", courses)
    == refusal("courses:4: expected 1, 2, 3 or any after \"sittings:\"")
}

test "a second limit is refused, even if it says the same" {
  (first, second) = (each("sittings: 2", "sittings: any"), each("sittings: 2", "SITTINGS: any"))
  expect mistake_in_course("{first}\n1 at pass: Maths\n{second}")
    == "6: line 4 already gives the limit on sittings"
  expect mistake_in("{first}\n{preamble}{second}\ncourse: X\n1 at pass: Maths")
    == "4: line 1 already gives the limit on sittings"
}

test "a second limit stops a shortlist" with scenarios {
  courses = "{five_subjects}\nsittings: 2\n"
    + "course: ND Arts\n  sittings: 1\n  1 at credit: English\n  sittings: 1\n"
  expect run_entry("shortlist courses applicants", courses, tolu)
    == refusal("courses:6: line 4 already gives the limit on sittings")
}

test "a limit doesn't stand in for the subjects, or for a course's requirement" {
  expect mistake_in_course("sittings: 2") == "3: this course asks for no subjects"
  expect mistake_in("sittings: 2\ncourse: X") == `1: the file must begin with "subjects:"`
}
