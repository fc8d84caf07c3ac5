// Names that are refused, and those that only come close, with a group of tests for each rule.
import server/scenarios
import ./applicants { Applicant, catalog, maths }
import ./courses { preamble }
import ./helpers { printed, refusal, run_entry }

const subjects = "subjects: Art, Music, English"

const art_and_music = "{subjects}\ncourse: ND Art\n  2 at credit: Art, Music\n"

const three_sittings = """
  applicant: Ada Obi
    WAEC 2024: Art C4
    NECO 2025: Music C4
    GCE 2026: English C4
  """

const with_reasons = "shortlist courses applicants --reasons"

fn expect_refusal(courses: Str, applicants: Str, place: Str, advice: Str) {
  expect run_entry(with_reasons, courses, applicants) == refusal("{place}: {advice}")
}

// No name can be empty or repeated, and a heading has to be on one line.

test "two subjects or lists can't share a name" {
  expect courses.mistake_in("subjects: A, a") == `1: "a" is already the name of a subject or a list`
  expect courses.mistake_in("subjects: A\nlist A: A")
    == `2: "A" is already the name of a subject or a list`
}

test "an invisible character doesn't make a second subject" {
  expect courses.mistake_in(
    "subjects: Biology, Biology\u{200b}\ncourse: X\n2 at credit: any subject"
  ) == `1: "Biology" is already the name of a subject or a list`
}

test "a course needs a name of its own" {
  expect courses.mistake_in("{preamble}course: X\ncourse:") == "4: the course needs a name"
  expect courses.mistake_in("{preamble}course: X\ncourse: x")
    == `4: an earlier course is also called "x"`
}

test "two applicants can't share a name, and nor can two of an applicant's sittings" {
  expect applicants.mistake_in("applicant: A\nS: Maths C6\ns: Fine Art C6")
    == `3: this applicant already has a sitting called "s"`
  expect applicants.mistake_in("applicant: A\nS: Maths C6\napplicant: a")
    == `3: an earlier applicant is also called "a"`
}

test "a heading that ends with a comma doesn't swallow a line that has lost its colon" {
  expect courses.mistake_in(
    "{preamble}course: ND Science,\n1 at credit Maths\n1 at credit: Physics"
  ) == "3: the course's name must be on one line, or line 4 needs a colon"
}

test "a heading that ends with a comma doesn't swallow a sitting that has lost its colon" {
  expect applicants.mistake_in("applicant: Bello,\n# resat\nWAEC Maths C6\nNECO: Fine Art B2")
    == "1: the applicant's name must be on one line, or line 3 needs a colon"
}

test "a name can end with a comma if no line is lost by it" {
  expect applicants.read("applicant: Bello,\nWAEC: Maths C6", catalog())
    == [Applicant { name: "Bello,", sittings: [maths("WAEC", :c6)] }]
}

// A subject, a list or a course can't have "sitting" in its name, where a limit would be lost.

fn limit_advice(name: Str) -> Text {
  "take \"sitting\" out of the name \"{name}\", and give any limit a line of its own"
}

test "a course's name can't have a limit in it" {
  name = each("X sittings: 2", "X, SITTINGS : any", "Xsittings:1", "X sittings 3")
  expect courses.mistake_in("{preamble}course: {name}\n1 at credit: Physics")
    == "3: {limit_advice(name)}"
}

test "a subject's name can't have a limit in it" {
  (listed, name) = each(
    ("Art, sittings: 2", "sittings: 2"),
    ("SITTINGS : any, Art", "SITTINGS : any"),
    ("Art,\n  sittings 3", "sittings 3"),
    ("Art, Music sittings: 2", "Music sittings: 2"),
    ("Art, Musicsittings:1", "Musicsittings:1"),
    ("Art, sit\u{ad}tings: 2", "sittings: 2"),
    ("Art, sittings: 4", "sittings: 4"),
    ("Art, Sittings : two", "Sittings : two"),
    ("Art, sittings:", "sittings:"),
  )
  expect courses.mistake_in("# Entry\nsubjects: {listed}\ncourse: X\n1 at pass: Art")
    == "2: {limit_advice(name)}"
}

test "a list's name can't have a limit in it, even if no course uses the list" {
  expect courses.mistake_in("{preamble}list Two sittings: Maths\ncourse: X\n1 at pass: Maths")
    == "3: {limit_advice("Two sittings")}"
}

test "a subject or a course can't so much as mention a sitting" {
  name = each(
    "Sittings",
    "June sittings 2026",
    "Portrait sittings: Oils",
    "Paper 2: Sittings",
    "Two sittings: Art",
    "Babysitting",
  )
  expect courses.mistake_in("subjects: {name}, 2\ncourse: X\n1 at pass: 2")
    == "1: {limit_advice(name)}"
  expect courses.mistake_in("{preamble}course: {name}\n1 at pass: Maths")
    == "3: {limit_advice(name)}"
}

test "nobody is shortlisted on a limit that's lost in a course's name" with scenarios {
  name = each("ND Art (sittings: 2)", "ND Art (2 sittings)", "ND Art (2 Sittings)")
  courses = "{subjects}\ncourse: {name}\n  3 at credit: Art, Music, English\n"
  expect_refusal(courses, three_sittings, "courses:2", limit_advice(name))
}

test "nobody is shortlisted on a limit that's lost in a subject's or a list's name" with scenarios {
  course = "course: ND Art\n  3 at credit: Art, Music, English\n"
  name = each("(sittings: 2)", "sitting: 1", "sittings = 2")
  expect_refusal("{subjects}, {name}\n{course}", three_sittings, "courses:1", limit_advice(name))
  in_list = "{subjects}\nlist Arts (one SITTING): Art, Music\n{course}"
  expect_refusal(in_list, three_sittings, "courses:2", limit_advice("Arts (one SITTING)"))
}

test "no checklist is printed if a limit is lost among the subjects" with scenarios {
  courses = """
    # Entry for 2027
    subjects: Art, Music, sittings: 2

    course: ND Fine Art
      2 at credit: Art, Music
    """
  expect run_entry("checklist courses", courses)
    == refusal("courses:2: {limit_advice("sittings: 2")}")
}

// A course can't have a requirement in its name.

const requirement_advice =
  "the course's name has a requirement in it, which needs a line of its own"

test "a requirement that's typed on the heading's line isn't lost in the course's name" {
  name = each("X 1 at credit: Maths", "X, 1 AT b3 : Maths", "X1 at pass:Maths", "X 2 at pass Maths")
  expect courses.mistake_in("{preamble}course: {name}\n1 at credit: Physics")
    == "3: {requirement_advice}"
}

// A bracket ends a word where grades are looked for, but not where requirements are.
test "a requirement in a course's name is found only if a space, or one of , ; : ends it" {
  text =
    "subjects: Art, Music, English\ncourse: ND Art 1 at credit English\n  2 at credit: Art, Music\n"
  expect courses.mistake_in(text) == "2: {requirement_advice}"
  expect courses.mistake_in("{preamble}course: X (1 at credit{each(" ", ",", ";", ":")})")
    == "3: {requirement_advice}"
  name = each("ND Art (1 at credit)", "ND Art 1 at credit.")
  expect courses.read("{preamble}course: {name}\n1 at credit: Physics").courses[0].name == name
}

test "a course's name can have a subject or a number in it" {
  name = each("HND Science, Chemistry", "ND 2 at Yaba (Maths)", "ND Art (entry at credit level)")
  expect courses.read("{preamble}course: {name}\n1 at credit: Physics").courses[0].name == name
}

// No name can have a colon.

fn colon_advice(name: Str) -> Text {
  "take the colon out of the name \"{name}\", or split the line if two have run together"
}

test "a course's or a subject's name can't have a colon in it" {
  name = each("HND Science: Chemistry", "ND 2 at Yaba: Maths", "ND Art course: HND Art")
  expect courses.mistake_in("{preamble}course: {name}\n1 at credit: Physics")
    == "3: {colon_advice(name)}"
  expect courses.mistake_in("subjects: Art, {name}\ncourse: X\n1 at credit: Art")
    == "1: {colon_advice(name)}"
}

test "an applicant's name can't have a colon in it" {
  name = each("Musa (exam no: 42)", "Musa:", ": Musa")
  expect applicants.mistake_in("applicant: {name}\nWAEC: Maths C6") == "1: {colon_advice(name)}"
}

test "two applicants on one line aren't read as one" with scenarios {
  name = "Ada Obi applicant: Musa Bello"
  applicants = "applicant: {name}\n  WAEC 2025: Art C4, Music C4\n"
  expect_refusal(art_and_music, applicants, "applicants:1", colon_advice(name))
}

test "a mistyped requirement isn't lost in a course's or a subject's name" with scenarios {
  (line, rest) = ("1 at credits: English", "  2 at credit: Art, Music\n")
  applicants = "applicant: Ada Obi\n  WAEC 2025: Art C4, Music C4\n"
  in_heading = "{subjects}\n\ncourse: ND Art {line}\n{rest}"
  expect_refusal(in_heading, applicants, "courses:3", colon_advice("ND Art {line}"))
  in_subjects = "{subjects}, {line}\ncourse: ND Art\n{rest}"
  expect_refusal(in_subjects, applicants, "courses:1", colon_advice(line))
}

// An applicant or a sitting can't have a grade as a word in its name, nor a sitting a comma.

const applicant_grade_advice =
  "take the grade out of the applicant's name, and put any result in a sitting below it"

const sitting_grade_advice =
  "take the grade out of the sitting's name, and put any result after the colon"

const comma_advice = "take the comma out of the sitting's name, and put any result after the colon"

test "a sitting that's typed on the heading's line isn't lost in the applicant's name" {
  name = each("Musa WAEC: Maths C6", "Musa,WAEC:fine art b2,Maths C6", "Musa Maths C6")
  expect applicants.mistake_in("applicant: {name}\nNECO: Fine Art B2")
    == "1: {applicant_grade_advice}"
}

test "a result isn't lost in a sitting's name" {
  expect applicants.mistake_in("applicant: Musa\nWAEC Maths C6, NECO: Fine Art B2")
    == "2: {sitting_grade_advice}"
}

test "a result in brackets isn't lost in a sitting's or an applicant's name" with scenarios {
  result = each("(Music C4)", "(Musik c4)")
  in_sitting = "applicant: Ada Obi\n  WAEC 2026 {result}: Art C4\n"
  expect_refusal(art_and_music, in_sitting, "applicants:2", sitting_grade_advice)
  in_heading = "applicant: Ada Obi {result}\n  WAEC 2026: Art C4\n"
  expect_refusal(art_and_music, in_heading, "applicants:1", applicant_grade_advice)
}

test "a misspelled result that runs into the next slip isn't lost" with scenarios {
  (result, advice) = each(("Musik C4", sitting_grade_advice), ("Music C7", comma_advice))
  applicants = "applicant: Ada Obi\n  WAEC 2025: Art C4\n    {result}, NECO 2026: English C4\n"
  expect_refusal(art_and_music, applicants, "applicants:3", advice)
}

test "two sittings can't print as four" with scenarios {
  applicants = "applicant: Ada Obi\n  WAEC, 2025: Art C4\n  NECO, 2026: Music C4\n"
  expect_refusal(art_and_music, applicants, "applicants:2", comma_advice)
}

test "a name can't have any of the nine grades as a word, even with no subject before it" {
  grade = each(Grade.all)
  name = each(
    "{grade.label}",
    "Centre {grade.name}",
    "Musa, Hall {grade.label}",
    "Aftermaths {grade.label}",
  )
  expect applicants.mistake_in("applicant: {name}\nWAEC: Maths C6")
    .starts_with("1: take the grade out")
  expect applicants.mistake_in("applicant: Musa\n{name}: Maths C6")
    .starts_with("2: take the grade out")
}

test "an accent on a grade's digit doesn't hide it" {
  expect applicants.mistake_in("applicant: Musa\nMaths C4\u{301} NECO: Maths C6")
    .starts_with("2: take the grade out")
}

test "a name can have a subject in it, or a grade inside a longer word" {
  name = each("Musa, Fine Art", "Musa (20261234C4)", "Musa C45", "Musa Ade\u{301}C4")
  sitting = each("Maths resit", "Centre AB2", "Centre C7")
  expect applicants.read("applicant: {name}\n{sitting}: Maths C6", catalog())
    == [Applicant { name, sittings: [maths(sitting, :c6)] }]
}

// The pieces of a drawn name. An accent may be typed with its letter, or after it.
table Piece      | text: Str         | is_in_word: Bool {
  grade          | "C4"              | true
  lower_grade    | "f9"              | true
  not_a_grade    | "C7"              | true
  letter         | "x"               | true
  digit          | "0"               | true
  accented       | "Ọ"               | true
  accents_after  | "O\u{323}\u{300}" | true
  accented_grade | "C\u{300}4"       | true
  space          | " "               | false
  bracket        | "("               | false
  underscore     | "_"               | false
  dash           | "–"               | false
  stray_accent   | "/\u{301}"        | false
}

test "a name is refused exactly when a grade stands in it as a word" (pieces: List<Piece>) {
  name = "Ada {pieces.map(piece => piece.text).join("")}"
  has_lone_grade =
    pieces.split_where(piece => not piece.is_in_word).any(word => word is [:grade | :lower_grade])
  text = each("applicant: {name}\nWAEC: Maths C6", "applicant: Ada\n{name}: Maths C6")
  expect (applicants.mistake_in(text) != "none") == has_lone_grade
}

// A sitting can't have "applicant" in its name.

const heading_advice =
  `take "applicant" out of the sitting's name, or give "applicant: NAME" a line of its own`

test "an applicant isn't taken for a sitting of the one before" {
  head = each("Applicant Musa", "Applicant's second", "Reapplicants")
  expect applicants.mistake_in("applicant: Ada\nWAEC: Maths F9\n{head}: Maths A1")
    == "3: {heading_advice}"
}

test "a mistyped heading isn't taken for a sitting of the applicant above" with scenarios {
  heading = each("applicant; Musa Bello", "APPLICANT-Musa Bello", "2. Applicant Musa Bello")
  applicants = "applicant: Ada Obi\n  WAEC 2025: Art C4\n{heading} NECO 2026: Music C4\n"
  expect_refusal(art_and_music, applicants, "applicants:3", heading_advice)
}

// A sitting's name begins with a letter or a digit.

test "a sitting's name can begin with any letter or digit" {
  sitting = each("2026 NECO", "Ọ̀yọ́ GCE", "O\u{323}yo GCE", "ɗaya", "٢٠٢٦")
  expect applicants.read("applicant: Ada\n{sitting}: Maths C6", catalog())
    == [Applicant { name: "Ada", sittings: [maths(sitting, :c6)] }]
}

test "a slip that's struck out with something other than # doesn't count" with scenarios {
  slip = "{each("//", ";", "--")} NECO 2026 cancelled: Music C4"
  applicants = "applicant: Ada Obi\n  WAEC 2025: Art C4\n  {slip}\n"
  advice = "begin the sitting's name with a letter or a digit, or the line with # to leave it out"
  expect_refusal(art_and_music, applicants, "applicants:3", advice)
}

test "a line with no name doesn't use up a sitting" with scenarios {
  applicants = "applicant: Ada Obi\n  WAEC 2026: Art C4\n           : Music C4\n"
  advice = "give the sitting a name, or put these results in the sitting that they belong to"
  expect_refusal("{art_and_music}  sittings: 1\n", applicants, "applicants:3", advice)
}

// No rule refuses more than it says.

test "names and limits that only come near a mistake are accepted" with scenarios {
  courses = """
    {subjects}

    course: ND Art (Part-time), Yaba
      2 at credit: Art, Music
      # As the brochure says.
      sittings: 1

    course: ND Music, Group B2

      sittings: 2

      2 at credit: Art, Music
    """
  applicants = """
    applicant: Obi, Ada (20261234C4)
      WAEC May/June 2025: Art C4
      2026 NECO (resit): Music C4
    applicant: Ọláolúwa Adé
      Ọ̀yọ́ GCE 2026: Art B3, Music C6
    """
  reason =
    "fails test 1 (needs 2, has 1) using WAEC May/June 2025; needs more sittings than the 1 allowed"
  stdout = """
    ND Art (Part-time), Yaba: 1 of 2 passed
      Ọláolúwa Adé (1 sitting)
      Rejected:
        Obi, Ada (20261234C4): {reason}

    ND Music, Group B2: 2 of 2 passed
      Ọláolúwa Adé (1 sitting)
      Obi, Ada (20261234C4) (2 sittings)

    """
  expect run_entry(with_reasons, courses, applicants) == printed(stdout)
}

test "each rule is only for its own kinds of name" with scenarios {
  courses = """
    subjects: Applicant Care, (Paper B2)
    list Applicants' B2: Applicant Care, (Paper B2)

    sittings: 1

    course: (For applicants), B2
      2 at credit: Applicants' B2
    """
  applicants = """
    applicant: 'Dayo Sitting, late applicant
      First sitting: Applicant Care C4, (Paper B2) C4
    """
  stdout = "(For applicants), B2: 1 of 1 passed\n  'Dayo Sitting, late applicant (1 sitting)\n"
  expect run_entry(with_reasons, courses, applicants) == printed(stdout)
}
