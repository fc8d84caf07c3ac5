fn catalog() -> Catalog {
  courses.read("subjects: Maths, Fine Art\ncourse: X\n1 at pass: Maths") catch _ {
    panic("it's valid")
  }
}

fn mistake_in(text: Str) -> Text {
  _ = read(text, catalog()) catch mistake { return "{mistake.line}: {mistake.message}" }
  "none"
}

test "an applicant has the results of all their sittings" {
  text = """
    applicant: Ọláolúwa, Adé
      WAEC 2025: Maths F9, fine art b2
      NECO 2026: MATHS C6
    Applicant: Musa
      WAEC 2025: Maths A1
    """
  resat: List<Result> = [
    Result { subject: 0, grade: :f9 },
    Result { subject: 1, grade: :b2 },
    Result { subject: 0, grade: :c6 },
  ]
  expected: List<Applicant> = [
    Applicant { name: "Ọláolúwa, Adé", results: resat },
    Applicant { name: "Musa", results: [Result { subject: 0, grade: :a1 }] },
  ]
  expect read(text, catalog()) == expected
}

test "a misspelled subject or grade is refused" {
  expect mistake_in("applicant: A\nS: Math C6")
    == `2: "Math" isn't one of the subjects in the courses file`
  item = each("Maths", "Fine Art", "Maths C7", "Maths credit", "C6")
  expect mistake_in("applicant: A\nS: {item}")
    == "2: expected a subject and a grade from A1 to F9, not \"{item}\""
}

test "a missing comma doesn't hide a result" {
  expect mistake_in("applicant: A\nS: Maths C6 Fine Art B2")
    == `2: "Maths C6 Fine Art" isn't one of the subjects in the courses file`
}

test "repeats are refused" {
  expect mistake_in("applicant: A\nS: Maths C6, maths F9") == `2: "maths" is in this sitting twice`
  expect mistake_in("applicant: A\nS: Maths C6\ns: Fine Art C6")
    == `3: this applicant already has a sitting called "s"`
  expect mistake_in("applicant: A\nS: Maths C6\napplicant: a")
    == `3: an earlier applicant is also called "a"`
}

test "missing parts are refused" {
  expect mistake_in("# nobody") == "1: the file has no applicants"
  expect mistake_in("S: Maths C6") == `1: the file must begin with "applicant:"`
  expect mistake_in("applicant: A") == "1: this applicant has no sittings"
}

test "a heading that ends with a comma doesn't swallow a sitting that has lost its colon" {
  expect mistake_in("applicant: Bello,\n# resat\nWAEC Maths C6\nNECO: Fine Art B2")
    == "1: the applicant's name must be on one line, or line 3 needs a colon"
}

test "a name can end with a comma if no line is lost by it" {
  expect read("applicant: Bello,\nWAEC: Maths C6", catalog())
    == [Applicant { name: "Bello,", results: [Result { subject: 0, grade: :c6 }] }]
}
