// Reads the file of applicants and their results. README.md describes its format.
import ./courses { Catalog }
import ./grades { Grade, Result, Subject }
import ./statements { Mistake, Section, Statement, key }

// `results` has every result from every sitting, so a subject may be there more than once.
pub data Applicant { name: Text, results: List<Result> }

pub fn read(text: Str, catalog: Catalog) -> List<Applicant> {
  sections = statements.sections(statements.read(text), "applicant")
  if sections.preamble.first() is some(stray) {
    fail stray.mistake(`the file must begin with "applicant:"`)
  }

  if sections.named.is_empty() {
    fail Mistake { line: 1, message: "the file has no applicants" }
  }

  sections.named.map(section => read_applicant(section, catalog))
}

fn read_applicant(section: Section, catalog: Catalog) -> Applicant {
  if section.contents.is_empty() {
    fail section.heading.mistake("this applicant has no sittings")
  }

  var results = List<Result>(), sittings = Set<Text>()
  for sitting in section.contents {
    // This often means that an "applicant:" line is missing, which would pool two people's results.
    if not sittings.add(key(sitting.head)) {
      fail sitting.mistake("this applicant already has a sitting called \"{sitting.head}\"")
    }

    results.append(read_sitting(sitting, catalog))
  }

  Applicant { name: section.heading.body, results }
}

fn read_sitting(sitting: Statement, catalog: Catalog) -> List<Result> {
  var results = List<Result>(), seen = Set<Subject>()
  for item in sitting.items() {
    (name, last_word) = item.cut_last(' ')
    grade = Grade.from_label(last_word else "")
      else fail sitting.mistake("expected a subject and a grade from A1 to F9, not \"{item}\"")
    subject = catalog.subject_named(name)
      else fail sitting.mistake("\"{name}\" isn't one of the subjects in the courses file")
    if not seen.add(subject) { fail sitting.mistake("\"{name}\" is in this sitting twice") }
    results.push(Result { subject, grade })
  }

  results
}
