// Reads the file of applicants and their results. README.md describes its format.
import ./courses { Catalog }
import ./grades { Grade, Result, Subject }
import ./name_rules { is_applicant_name, is_sitting_name }
import ./sections { Section, sections_of }
import ./sittings { Sitting }
import ./statements { Mistake, Statement, key }

pub data Applicant { name: Text, sittings: List<Sitting> }

pub fn read(text: Str, catalog: Catalog) -> List<Applicant> {
  // Each section of the file gives one applicant, and no statement is outside those sections.
  claim if succeeds {
    sections_of(statements.read(text), "applicant") returns sections
      and sections.preamble.is_empty()
      and result.size == sections.named.size
      and every at, section in sections.named { is_applicant_of(result[at], section, catalog) }
  }

  // No applicant or sitting has a name that could hide something else.
  claim if succeeds {
    every applicant in result {
      is_applicant_name(applicant.name)
        and every sitting in applicant.sittings { is_sitting_name(sitting.name) }
    }
  }

  sections = sections_of(statements.read(text), "applicant")
  if sections.preamble.first() is some(stray) {
    fail stray.mistake(`the file must begin with "applicant:"`)
  }

  if sections.named.is_empty() {
    fail Mistake { line: 1, message: "the file has no applicants" }
  }

  sections.named.map(section => read_applicant(section, catalog))
}

// The applicant has a sitting for each of their own slips, in order, and no others.
spec fn is_applicant_of(applicant: Applicant, section: Section, catalog: Catalog) -> Bool {
  applicant.name == section.heading.body
    and applicant.sittings.size == section.contents.size
    and every at, slip in section.contents { is_sitting_of(applicant.sittings[at], slip, catalog) }
}

// The sitting has the slip's name and every result on it, and no others.
spec fn is_sitting_of(sitting: Sitting, slip: Statement, catalog: Catalog) -> Bool {
  sitting.name == slip.head
    and slip.items() returns items
    and sitting.results.size == items.size
    and every at, item in items { spells(item, sitting.results[at], catalog) }
}

// The item is the name of this result's subject, and then the label of its grade.
spec fn spells(item: Str, result: Result, catalog: Catalog) -> Bool {
  item.cut_last(' ') is (name, some(label))
    and result.subject < catalog.subjects.size
    and key(name) == key(catalog.subjects[result.subject])
    and label.lower_ascii() == result.grade.label.lower_ascii()
}

fn read_applicant(section: Section, catalog: Catalog) -> Applicant {
  claim if succeeds { is_applicant_of(result, section, catalog) }
  claim if succeeds { is_applicant_name(result.name) }
  claim if succeeds {
    every sitting in result.sittings { is_sitting_name(sitting.name) }
  }

  name_rules.check_applicant(section.heading)
  if section.contents.is_empty() {
    fail section.heading.mistake("this applicant has no sittings")
  }

  var sittings = List<Sitting>(), taken = Set<Text>()
  for slip in section.contents {
    is_new = taken.add(key(slip.head))
    name_rules.check_sitting(slip, is_taken: not is_new)
    sittings.push(read_sitting(slip, catalog))
  }

  Applicant { name: section.heading.body, sittings }
}

fn read_sitting(slip: Statement, catalog: Catalog) -> Sitting {
  claim if succeeds { is_sitting_of(result, slip, catalog) }

  var results = List<Result>(), seen = Set<Subject>()
  for item in slip.items() {
    (name, last_word) = item.cut_last(' ')
    grade = Grade.from_label(last_word else "")
      else fail slip.mistake("expected a subject and a grade from A1 to F9, not \"{item}\"")
    subject = catalog.subject_named(name)
      else fail slip.mistake("\"{name}\" isn't one of the subjects in the courses file")
    if not seen.add(subject) { fail slip.mistake("\"{name}\" is in this sitting twice") }
    results.push(Result { subject, grade })
  }

  Sitting { name: slip.head, results }
}
