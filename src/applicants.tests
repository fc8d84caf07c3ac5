fn catalog() -> Catalog {
  courses.read("subjects: Maths, Fine Art\ncourse: X\n1 at pass: Maths") catch _ {
    panic("it's valid")
  }
}

fn mistake_in(text: Str) -> Text {
  _ = read(text, catalog()) catch mistake { return "{mistake.line}: {mistake.message}" }
  "none"
}

fn maths(name: Str, grade: Grade) -> Sitting {
  Sitting { name, results: [Result { subject: 0, grade }] }
}

test "an applicant has all their sittings, each with its own results" {
  text = """
    applicant: Ọláolúwa, Adé
      WAEC 2025: Maths F9, fine art b2
      NECO 2026: MATHS C6
    Applicant: Musa
      WAEC 2025: Maths A1
    """
  waec: List<Result> = [Result { subject: 0, grade: :f9 }, Result { subject: 1, grade: :b2 }]
  resat: List<Sitting> = [Sitting { name: "WAEC 2025", results: waec }, maths("NECO 2026", :c6)]
  expected: List<Applicant> = [
    Applicant { name: "Ọláolúwa, Adé", sittings: resat },
    Applicant { name: "Musa", sittings: [maths("WAEC 2025", :a1)] },
  ]
  expect read(text, catalog()) == expected
}

test "a misspelled subject or grade is refused" {
  expect mistake_in("applicant: A\nS: Math C6")
    == `2: "Math" isn't one of the subjects in the courses file`
  item = each("Maths", "Fine Art", "Maths C7", "Maths credit", "C6")
  expect mistake_in("applicant: A\nS: {item}")
    == "2: expected a subject and a grade from A1 to F9, not \"{item}\""
}

test "a missing comma doesn't hide a result" {
  expect mistake_in("applicant: A\nS: Maths C6 Fine Art B2")
    == `2: "Maths C6 Fine Art" isn't one of the subjects in the courses file`
}

test "repeats are refused" {
  expect mistake_in("applicant: A\nS: Maths C6, maths F9") == `2: "maths" is in this sitting twice`
  expect mistake_in("applicant: A\nS: Maths C6\ns: Fine Art C6")
    == `3: this applicant already has a sitting called "s"`
  expect mistake_in("applicant: A\nS: Maths C6\napplicant: a")
    == `3: an earlier applicant is also called "a"`
}

test "missing parts are refused" {
  expect mistake_in("# nobody") == "1: the file has no applicants"
  expect mistake_in("S: Maths C6") == `1: the file must begin with "applicant:"`
  expect mistake_in("applicant: A") == "1: this applicant has no sittings"
}

test "a heading that ends with a comma doesn't swallow a sitting that has lost its colon" {
  expect mistake_in("applicant: Bello,\n# resat\nWAEC Maths C6\nNECO: Fine Art B2")
    == "1: the applicant's name must be on one line, or line 3 needs a colon"
}

test "a name can end with a comma if no line is lost by it" {
  expect read("applicant: Bello,\nWAEC: Maths C6", catalog())
    == [Applicant { name: "Bello,", sittings: [maths("WAEC", :c6)] }]
}

test "a sitting that's typed on the heading's line isn't lost in the applicant's name" {
  name = each("Musa WAEC: Maths C6", "Musa,WAEC:fine art b2,Maths C6", "Musa Maths C6")
  expect mistake_in("applicant: {name}\nNECO: Fine Art B2")
    == "1: take the grade out of the applicant's name, and put any result in a sitting below it"
}

test "a result isn't lost in a sitting's name" {
  expect mistake_in("applicant: Musa\nWAEC Maths C6, NECO: Fine Art B2")
    == "2: take the grade out of the sitting's name, and put any result after the colon"
}

test "an applicant isn't taken for a sitting of the one before" {
  head = each("Applicant Musa", "Applicant's second", "Reapplicants")
  expect mistake_in("applicant: Ada\nWAEC: Maths F9\n{head}: Maths A1")
    == `3: take "applicant" out of the sitting's name, or give "applicant: NAME" a line of its own`
}

test "an applicant's name can't have a colon in it" {
  name = each("Musa (exam no: 42)", "Musa:", ": Musa")
  expect mistake_in("applicant: {name}\nWAEC: Maths C6")
    == "1: take the colon out of the name \"{name}\", or split the line if two have run together"
}

test "a name can't have any of the nine grades as a word, even with no subject before it" {
  grade = each(Grade.all)
  name = each(
    "{grade.label}",
    "Centre {grade.name}",
    "Musa, Hall {grade.label}",
    "Aftermaths {grade.label}",
  )
  expect mistake_in("applicant: {name}\nWAEC: Maths C6").starts_with("1: take the grade out")
  expect mistake_in("applicant: Musa\n{name}: Maths C6").starts_with("2: take the grade out")
}

test "an accent on a grade's digit doesn't hide it" {
  expect mistake_in("applicant: Musa\nMaths C4\u{301} NECO: Maths C6")
    .starts_with("2: take the grade out")
}

test "a name can have a subject in it, or a grade inside a longer word" {
  name = each("Musa, Fine Art", "Musa (20261234C4)", "Musa C45", "Musa Ade\u{301}C4")
  sitting = each("Maths resit", "Centre AB2", "Centre C7")
  expect read("applicant: {name}\n{sitting}: Maths C6", catalog())
    == [Applicant { name, sittings: [maths(sitting, :c6)] }]
}

test "a sitting's name can begin with any letter or digit" {
  sitting = each("2026 NECO", "Ọ̀yọ́ GCE", "O\u{323}yo GCE", "ɗaya", "٢٠٢٦")
  expect read("applicant: Ada\n{sitting}: Maths C6", catalog())
    == [Applicant { name: "Ada", sittings: [maths(sitting, :c6)] }]
}

test "an invisible character doesn't bring back a sitting that was commented out" {
  expect read("applicant: Ada\nWAEC: Maths F9\n\u{200b}# withdrawn: Maths A1", catalog())
    == [Applicant { name: "Ada", sittings: [maths("WAEC", :f9)] }]
}

test "two files from a Windows editor can be joined" {
  file = "\u{feff}applicant: Ada\r\nWAEC: Maths C6\r\n\u{feff}applicant: Musa\r\nWAEC: Maths A1\r\n"
  expect read(file, catalog()).map(each => each.name).join(", ") == "Ada, Musa"
}

// The pieces of a drawn name. An accent may be typed with its letter, or after it.
table Piece      | text: Str         | is_in_word: Bool {
  grade          | "C4"              | true
  lower_grade    | "f9"              | true
  not_a_grade    | "C7"              | true
  letter         | "x"               | true
  digit          | "0"               | true
  accented       | "Ọ"               | true
  accents_after  | "O\u{323}\u{300}" | true
  accented_grade | "C\u{300}4"       | true
  space          | " "               | false
  bracket        | "("               | false
  underscore     | "_"               | false
  dash           | "–"               | false
  stray_accent   | "/\u{301}"        | false
}

test "a name is refused exactly when a grade stands in it as a word" (pieces: List<Piece>) {
  name = "Ada {pieces.map(piece => piece.text).join("")}"
  has_lone_grade =
    pieces.split_where(piece => not piece.is_in_word).any(word => word is [:grade | :lower_grade])
  text = each("applicant: {name}\nWAEC: Maths C6", "applicant: Ada\n{name}: Maths C6")
  expect (mistake_in(text) != "none") == has_lone_grade
}
