import server/scenarios
import ./helpers { five_subjects, refusal, run_entry, tolu }
import ./model { places_of }

const preamble =
  "subjects: Maths, Physics, Chemistry, Fine Art\nlist Sciences: Physics, Chemistry\n"

fn mistake_in(text: Str) -> Text {
  _ = read(text) catch mistake { return "{mistake.line}: {mistake.message}" }
  "none"
}

// The first of `lines` is line 4.
fn mistake_in_course(lines: Str) -> Text { mistake_in("{preamble}course: X\n{lines}") }

test "each line makes as many places as it asks for" {
  catalog = read("""
    {preamble}
    list Core: sciences, MATHS, Physics
    Course: ND Science, Full Time
      1 at B3: Maths
      2 AT Credit: Core
      1 at pass: any subject
    course: ND Art
      1 at c6: fine   art
    """)
  [science, art] = catalog.courses else panic("there are two courses")
  expect science.name == "ND Science, Full Time"
  expect science.requirement.places == places_of(["3---", "666-", "666-", "8888"])
  expect science.sources.map(source => source.line) == [6, 7, 7, 8]
  expect art.requirement.places == places_of(["---6"])
}

test "only a subject's name is a subject" {
  catalog = read("{preamble}course: X\n1 at pass: Maths")
  expect catalog.subject_named("FINE ART") == 3
  expect catalog.subject_named(each("Sciences", "any subject", "Art")) is none
}

test "mistakes in the subjects and lists" {
  expect mistake_in(each("", "list A: B", "course: X")) == `1: the file must begin with "subjects:"`
  expect mistake_in(preamble) == `1: no "course:" follows the subjects`
  expect mistake_in("subjects: A, a") == `1: "a" is already the name of a subject or a list`
  expect mistake_in("subjects: A\nlist A: A") == `2: "A" is already the name of a subject or a list`
  expect mistake_in("subjects: A\nlist B: B")
    == `2: "B" isn't one of the subjects, or a list from above`
  head = each("list", "list B, C", "subjects", "1 at pass")
  expect mistake_in("subjects: A\n{head}: A") == `2: expected "list NAME:" or "course:"`
}

test "mistakes in a course" {
  expect mistake_in_course("") == "3: this course asks for no subjects"
  expect mistake_in_course("course:") == "4: the course needs a name"
  expect mistake_in_course("course: x") == `4: an earlier course is also called "x"`
  expect mistake_in_course("1 at pass: Math")
    == `4: "Math" isn't one of the subjects, or a list from above`
  expect mistake_in_course("two at pass: Maths") == `4: expected a number before "at"`
  expect mistake_in_course("0 at pass: Maths") == "4: a line must ask for at least 1 subject"
  expect mistake_in_course("1 at C7: Maths")
    == `4: expected credit, pass or a grade from A1 to F9 after "at"`
  expect mistake_in_course("2 credits: Maths")
    == `4: expected "course:", or a line such as "2 at credit: Sciences"`
}

test "a course can have nine places, but not ten" {
  nine = "subjects: A, B, C, D, E, F, G, H, I, J\ncourse: X\n9 at pass: any subject\n"
  expect mistake_in(nine) == "none"
  count = each(1, Int.max_value())
  expect mistake_in("{nine}{count} at pass: J") == "4: a course can ask for at most 9 subjects"
}

test "a course that nobody could enter is refused" {
  expect mistake_in_course("1 at pass: Physics\n1 at pass: Maths\n2 at credit: Sciences")
    == "3: nobody could enter this course: too few different subjects are on line 4 and line 6"
}

test "a heading that ends with a comma doesn't swallow a line that has lost its colon" {
  expect mistake_in("{preamble}course: ND Science,\n1 at credit Maths\n1 at credit: Physics")
    == "3: the course's name must be on one line, or line 4 needs a colon"
}

test "a requirement that's typed on the heading's line isn't lost in the course's name" {
  name = each("X 1 at credit: Maths", "X, 1 AT b3 : Maths", "X1 at pass:Maths", "X 2 at pass Maths")
  expect mistake_in("{preamble}course: {name}\n1 at credit: Physics")
    == "3: the course's name has a requirement in it, which needs a line of its own"
}

test "a course's name can have a subject or a number in it" {
  name = each("HND Science, Chemistry", "ND 2 at Yaba (Maths)", "ND Art (entry at credit level)")
  expect read("{preamble}course: {name}\n1 at credit: Physics").courses[0].name == name
}

// A bracket ends a word where grades are looked for, but not where requirements are.
test "a requirement in a course's name is found only if a space, or one of , ; : ends it" {
  text =
    "subjects: Art, Music, English\ncourse: ND Art 1 at credit English\n  2 at credit: Art, Music\n"
  message = "the course's name has a requirement in it, which needs a line of its own"
  expect mistake_in(text) == "2: {message}"
  expect mistake_in("{preamble}course: X (1 at credit{each(" ", ",", ";", ":")})") == "3: {message}"
  name = each("ND Art (1 at credit)", "ND Art 1 at credit.")
  expect read("{preamble}course: {name}\n1 at credit: Physics").courses[0].name == name
}

test "a course's or a subject's name can't have a colon in it" {
  name = each("HND Science: Chemistry", "ND 2 at Yaba: Maths", "ND Art course: HND Art")
  advice = "take the colon out of the name \"{name}\", or split the line if two have run together"
  expect mistake_in("{preamble}course: {name}\n1 at credit: Physics") == "3: {advice}"
  expect mistake_in("subjects: Art, {name}\ncourse: X\n1 at credit: Art") == "1: {advice}"
}

test "an invisible character doesn't make a second subject" {
  expect mistake_in("subjects: Biology, Biology\u{200b}\ncourse: X\n2 at credit: any subject")
    == `1: "Biology" is already the name of a subject or a list`
}

fn limits_in(text: Str) -> Text {
  read(text).courses.map(course => "{course.limit else 0}".replace("0", "any")).join(" ")
}

test "a course's own limit replaces the general one, wherever it is among the course's lines" {
  courses = """
    course: A
      sittings: 3
      1 at pass: Maths
    course: B
      1 at pass: Maths
      Sittings : ANY
      1 at pass: Physics
    course: C
      1 at pass: Maths
      sittings: 1
    course: D
      1 at pass: Maths
    """
  expect limits_in("{preamble}sittings: 2\n{courses}") == "3 any 1 2"
  expect limits_in("{preamble}{each("", "sittings: any\n")}{courses}") == "3 any 1 any"
}

table Filler | text: Str        | is_blank: Bool {
  empty      | "\n"             | true
  spaces     | " \t\u{a0}\r\n"  | true
  invisible  | "\u{200b}\n"     | true
  comment    | "  # A remark\n" | false
  bare_mark  | "#\n"            | false
}

fn text_of(fillers: [Filler]) -> Text { fillers.map(filler => filler.text).join("") }

test "a limit goes to the course above, unless it's the last line and is set apart" (
  above: List<Filler>,
  below: List<Filler>,
) {
  // A blank line inside a line that goes on isn't between that line and the limit.
  before = each("1 at pass: Maths\n", "\n1 at pass: Maths,\n\nPhysics\n")
  after = each("", "1 at pass: Chemistry\n")
  (next, limits) = each(("", "1"), ("course: B\n1 at pass: Maths", "1 any"))
  top = "{preamble}course: A\n{before}{text_of(above)}"
  text = "{top}Sittings: 1\n{text_of(below)}{after}{next}"
  if after.is_empty() and above.any(filler => filler.is_blank) {
    expect mistake_in(text).starts_with("{top.count("\n") + 1}: move this limit")
  } else {
    expect limits_in(text) == limits
  }
}

test "the general limit can be anywhere before the first course" {
  var lines: List<Text> = ["subjects: A", "list B: A", "list C: B"]
  lines.insert(each(0..=3), "sittings: 2")
  expect limits_in("{lines.join("\n")}\ncourse: X\n1 at pass: C") == "2"
}

test "a limit is 1, 2, 3 or any" {
  value = each("0", "4", "-1", "+2", "02", "2.0", "two", "", "2,", "1, 2", "2 # remark", "none")
  message = `expected 1, 2, 3 or any after "sittings:"`
  expect mistake_in_course("1 at pass: Maths\nsittings: {value}") == "5: {message}"
  expect mistake_in("{preamble}sittings: {value}\ncourse: X\nsittings: 1\n1 at pass: Maths")
    == "3: {message}"
}

test "a limit of no sittings is refused" with scenarios {
  courses = "{five_subjects}\ncourse: ND Arts\n  1 at credit: English\n  sittings: 0\n"
  expect run_entry("checklist courses", courses)
    == refusal("courses:4: expected 1, 2, 3 or any after \"sittings:\"")
}

test "a second limit is refused, even if it says the same" {
  (first, second) = (each("sittings: 2", "sittings: any"), each("sittings: 2", "SITTINGS: any"))
  expect mistake_in_course("{first}\n1 at pass: Maths\n{second}")
    == "6: line 4 already gives the limit on sittings"
  expect mistake_in("{first}\n{preamble}{second}\ncourse: X\n1 at pass: Maths")
    == "4: line 1 already gives the limit on sittings"
}

test "a second limit stops a shortlist" with scenarios {
  courses = "{five_subjects}\nsittings: 2\ncourse: ND Arts\n  sittings: 1\n  1 at credit: English\n  sittings: 1\n"
  expect run_entry("shortlist courses applicants", courses, tolu)
    == refusal("courses:6: line 4 already gives the limit on sittings")
}

test "a limit doesn't stand in for the subjects, or for a course's requirement" {
  expect mistake_in_course("sittings: 2") == "3: this course asks for no subjects"
  expect mistake_in("sittings: 2\ncourse: X") == `1: the file must begin with "subjects:"`
}

fn limit_advice(name: Str) -> Text {
  "take \"sitting\" out of the name \"{name}\", and give any limit a line of its own"
}

test "a limit that's typed on the heading's line isn't lost in the course's name" {
  name = each("X sittings: 2", "X, SITTINGS : any", "Xsittings:1", "X sittings 3")
  expect mistake_in("{preamble}course: {name}\n1 at credit: Physics") == "3: {limit_advice(name)}"
}

test "a limit that's typed into the list of subjects is refused" {
  (subjects, name) = each(
    ("Art, sittings: 2", "sittings: 2"),
    ("SITTINGS : any, Art", "SITTINGS : any"),
    ("Art,\n  sittings 3", "sittings 3"),
    ("Art, Music sittings: 2", "Music sittings: 2"),
    ("Art, Musicsittings:1", "Musicsittings:1"),
    ("Art, sit\u{ad}tings: 2", "sittings: 2"),
    ("Art, sittings: 4", "sittings: 4"),
    ("Art, Sittings : two", "Sittings : two"),
    ("Art, sittings:", "sittings:"),
  )
  expect mistake_in("# Entry\nsubjects: {subjects}\ncourse: X\n1 at pass: Art")
    == "2: {limit_advice(name)}"
}

test "a subject or a course can't so much as mention a sitting" {
  name = each(
    "Sittings",
    "June sittings 2026",
    "Portrait sittings: Oils",
    "Paper 2: Sittings",
    "Two sittings: Art",
    "Babysitting",
  )
  expect mistake_in("subjects: {name}, 2\ncourse: X\n1 at pass: 2") == "1: {limit_advice(name)}"
  expect mistake_in("{preamble}course: {name}\n1 at pass: Maths") == "3: {limit_advice(name)}"
}

test "nor can a list, even one that no course uses" {
  expect mistake_in("{preamble}list Two sittings: Maths\ncourse: X\n1 at pass: Maths")
    == "3: {limit_advice("Two sittings")}"
}
