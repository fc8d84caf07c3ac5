pub fn catalog() -> Catalog {
  courses.read("subjects: Maths, Fine Art\ncourse: X\n1 at pass: Maths") catch _ {
    panic("it's valid")
  }
}

pub fn mistake_in(text: Str) -> Text {
  _ = read(text, catalog()) catch mistake { return "{mistake.line}: {mistake.message}" }
  "none"
}

pub fn maths(name: Str, grade: Grade) -> Sitting {
  Sitting { name, results: [Result { subject: 0, grade }] }
}

test "an applicant has all their sittings, each with its own results" {
  text = """
    applicant: Ọláolúwa, Adé
      WAEC 2025: Maths F9, fine art b2
      NECO 2026: MATHS C6
    Applicant: Musa
      WAEC 2025: Maths A1
    """
  waec: List<Result> = [Result { subject: 0, grade: :f9 }, Result { subject: 1, grade: :b2 }]
  resat: List<Sitting> = [Sitting { name: "WAEC 2025", results: waec }, maths("NECO 2026", :c6)]
  expected: List<Applicant> = [
    Applicant { name: "Ọláolúwa, Adé", sittings: resat },
    Applicant { name: "Musa", sittings: [maths("WAEC 2025", :a1)] },
  ]
  expect read(text, catalog()) == expected
}

test "a misspelled subject or grade is refused" {
  expect mistake_in("applicant: A\nS: Math C6")
    == `2: "Math" isn't one of the subjects in the courses file`
  item = each("Maths", "Fine Art", "Maths C7", "Maths credit", "C6")
  expect mistake_in("applicant: A\nS: {item}")
    == "2: expected a subject and a grade from A1 to F9, not \"{item}\""
}

test "a missing comma doesn't hide a result" {
  expect mistake_in("applicant: A\nS: Maths C6 Fine Art B2")
    == `2: "Maths C6 Fine Art" isn't one of the subjects in the courses file`
}

test "a subject can't be on one slip twice" {
  expect mistake_in("applicant: A\nS: Maths C6, maths F9") == `2: "maths" is in this sitting twice`
}

test "missing parts are refused" {
  expect mistake_in("# nobody") == "1: the file has no applicants"
  expect mistake_in("S: Maths C6") == `1: the file must begin with "applicant:"`
  expect mistake_in("applicant: A") == "1: this applicant has no sittings"
}

test "an invisible character doesn't bring back a sitting that was commented out" {
  expect read("applicant: Ada\nWAEC: Maths F9\n\u{200b}# withdrawn: Maths A1", catalog())
    == [Applicant { name: "Ada", sittings: [maths("WAEC", :f9)] }]
}

test "two files from a Windows editor can be joined" {
  file = "\u{feff}applicant: Ada\r\nWAEC: Maths C6\r\n\u{feff}applicant: Musa\r\nWAEC: Maths A1\r\n"
  expect read(file, catalog()).map(each => each.name).join(", ") == "Ada, Musa"
}
