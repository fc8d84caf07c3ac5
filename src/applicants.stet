// Reads the file of applicants and their results. README.md describes its format.
import unicode
import ./courses { Catalog }
import ./grades { Grade, Result, Subject }
import ./sittings { Sitting }
import ./statements { Mistake, Section, Statement, key }

pub data Applicant { name: Text, sittings: List<Sitting> }

pub fn read(text: Str, catalog: Catalog) -> List<Applicant> {
  // Each section of the file gives one applicant, and no statement is outside those sections.
  claim if succeeds {
    statements.sections(statements.read(text), "applicant") returns sections
      and sections.preamble.is_empty()
      and result.size == sections.named.size
      and every at, section in sections.named { is_applicant_of(result[at], section, catalog) }
  }

  // No applicant or sitting has a name that could hide something else.
  claim if succeeds {
    every applicant in result { has_plain_names(applicant) }
  }

  sections = statements.sections(statements.read(text), "applicant")
  if sections.preamble.first() is some(stray) {
    fail stray.mistake(`the file must begin with "applicant:"`)
  }

  if sections.named.is_empty() {
    fail Mistake { line: 1, message: "the file has no applicants" }
  }

  sections.named.map(section => read_applicant(section, catalog))
}

// The applicant has a sitting for each of their own slips, in order, and no others.
spec fn is_applicant_of(applicant: Applicant, section: Section, catalog: Catalog) -> Bool {
  applicant.name == section.heading.body
    and applicant.sittings.size == section.contents.size
    and every at, slip in section.contents { is_sitting_of(applicant.sittings[at], slip, catalog) }
}

// The sitting has the slip's name and every result on it, and no others.
spec fn is_sitting_of(sitting: Sitting, slip: Statement, catalog: Catalog) -> Bool {
  sitting.name == slip.head
    and slip.items() returns items
    and sitting.results.size == items.size
    and every at, item in items { spells(item, sitting.results[at], catalog) }
}

// The item is the name of this result's subject, and then the label of its grade.
spec fn spells(item: Str, result: Result, catalog: Catalog) -> Bool {
  item.cut_last(' ') is (name, some(label))
    and result.subject < catalog.subjects.size
    and key(name) == key(catalog.subjects[result.subject])
    and label.lower_ascii() == result.grade.label.lower_ascii()
}

spec fn has_plain_names(applicant: Applicant) -> Bool {
  is_applicant_name(applicant.name)
    and every sitting in applicant.sittings { is_sitting_name(sitting.name) }
}

spec fn is_applicant_name(name: Str) -> Bool { not key(name).has(':') and not has_grade(name) }

spec fn is_sitting_name(name: Str) -> Bool {
  name.char_list().first() is some(first)
    and (unicode.is_letter(first) or unicode.is_digit(first))
    and not key(name).contains("applicant")
    and not has_grade(name)
    and not name.has(',')
}

fn read_applicant(section: Section, catalog: Catalog) -> Applicant {
  claim if succeeds { is_applicant_of(result, section, catalog) }
  claim if succeeds { has_plain_names(result) }

  if has_grade(section.heading.body) {
    fail section.heading.mistake(
      "take the grade out of the applicant's name, and put any result in a sitting below it"
    )
  }

  section.heading.refuse_colon_in(section.heading.body)
  if section.contents.is_empty() {
    fail section.heading.mistake("this applicant has no sittings")
  }

  var sittings = List<Sitting>(), names = Set<Text>()
  for sitting in section.contents {
    // This often means that an "applicant:" line is missing, which would pool two people's results.
    if not names.add(key(sitting.head)) {
      fail sitting.mistake("this applicant already has a sitting called \"{sitting.head}\"")
    }

    sittings.push(read_sitting(sitting, catalog))
  }

  Applicant { name: section.heading.body, sittings }
}

fn read_sitting(sitting: Statement, catalog: Catalog) -> Sitting {
  claim if succeeds { is_sitting_of(result, sitting, catalog) }
  claim if succeeds { is_sitting_name(result.name) }

  check_sitting_name(sitting)
  var results = List<Result>(), seen = Set<Subject>()
  for item in sitting.items() {
    (name, last_word) = item.cut_last(' ')
    grade = Grade.from_label(last_word else "")
      else fail sitting.mistake("expected a subject and a grade from A1 to F9, not \"{item}\"")
    subject = catalog.subject_named(name)
      else fail sitting.mistake("\"{name}\" isn't one of the subjects in the courses file")
    if not seen.add(subject) { fail sitting.mistake("\"{name}\" is in this sitting twice") }
    results.push(Result { subject, grade })
  }

  Sitting { name: sitting.head, results }
}

fn check_sitting_name(sitting: Statement) {
  claim succeeds == is_sitting_name(sitting.head)

  name = sitting.head
  first = name.char_list().first() else fail sitting.mistake(
    "give the sitting a name, or put these results in the sitting that they belong to"
  )
  if not unicode.is_letter(first) and not unicode.is_digit(first) {
    fail sitting.mistake(
      "begin the sitting's name with a letter or a digit, or the line with # to leave it out"
    )
  }

  if key(name).contains("applicant") {
    fail sitting.mistake(
      `take "applicant" out of the sitting's name, or give "applicant: NAME" a line of its own`
    )
  }

  if has_grade(name) {
    fail sitting.mistake(
      "take the grade out of the sitting's name, and put any result after the colon"
    )
  }

  if name.has(',') {
    fail sitting.mistake(
      "take the comma out of the sitting's name, and put any result after the colon"
    )
  }
}

// Whether one of the name's words is a grade. A word is a run of letters and digits, and a letter
// includes the accents that follow it, since some, such as Ọ̀, can't be typed as one character.
fn has_grade(name: Str) -> Bool {
  var word = "", is_in_letter = false
  for char in name.chars {
    is_in_letter = unicode.is_letter(char) or (is_in_letter and is_accent(char))
    if is_in_letter or unicode.is_digit(char) {
      word.push_char(char)
    } else if Grade.from_label(word) is not none {
      return true
    } else {
      word.clear()
    }
  }

  Grade.from_label(word) is not none
}

fn is_accent(char: Char) -> Bool {
  unicode.category(char) is :nonspacing_mark | :spacing_mark | :enclosing_mark
}
