// Reads the file of subjects, named lists and courses. README.md describes its format.
part courses/subjects, courses/places, courses/limits

import ./grades { Grade, Subject, minimum_named }
import ./hall
import ./matching
import ./name_rules { is_subject_list_or_course_key }
import ./requirement { Place, Requirement, can_fill, max_places }
import ./sections { Section, sections_of }
import ./sittings { Limit }
import ./statements { Mistake, Statement, key }

// A subject's number is its position in `subjects`.
pub type Catalog {
  pub readonly subjects: List<Text> = [],
  pub readonly courses: List<Course> = [],
  meanings: Meanings = Map(),
}
  // A subject's name stands for that subject, and no other name does.
  claim every subject, name in @subjects { @meanings.get(key(name)) == :subject(subject) }
  claim every name_key, meaning in @meanings {
    if meaning is :subject(subject) {
      subject < @subjects.size and key(@subjects[subject]) == name_key
    }
  }

  // No subject, list or course has a name that could hide a limit or another line.
  claim every name_key, _ in @meanings { is_subject_list_or_course_key(name_key) }
  claim every course in @courses { is_subject_list_or_course_key(key(course.name)) }

// sources[p] is the statement that asked for place p. `limit` is none if any number of sittings
// will do.
pub data Course { name: Text, requirement: Requirement, sources: List<Statement>, limit: Limit? }

pub fn read(text: Str) -> Catalog {
  // The subjects and the lists are the ones that the top of the file gives.
  claim if succeeds {
    sections_of(statements.read(text), "course") returns sections
      and are_defined_by(result.subjects, result.meanings, without_limits(sections.preamble))
  }

  // Each section of the file gives one course, whose places are the ones that its lines ask for.
  claim if succeeds {
    sections_of(statements.read(text), "course") returns sections
      and result.courses.size == sections.named.size
      and every at, section in sections.named {
        is_course_of(result.courses[at], section, result.meanings, result.subjects.size)
      }
  }

  // A course has its own limit on sittings, or else the general one, or else none.
  claim if succeeds {
    sections_of(statements.read(text), "course") returns sections
      and result.courses.size == sections.named.size
      and any general: Limit? {
        is_limit_in(sections.preamble, general, none) and every at, section in sections.named {
          is_limit_in(section.contents, result.courses[at].limit, general)
        }
      }
  }

  // No course takes a limit that looks as if it were meant for the next one.
  claim if succeeds {
    sections_of(statements.read(text), "course") returns sections
      and every section in sections.named { not has_stray_limit(section, text.lines()) }
  }

  sections = sections_of(statements.read(text), "course")
  definitions = sections.preamble.filter(statement => not is_limit(statement))
  first = definitions.first()
    else fail Mistake { line: 1, message: `the file must begin with "subjects:"` }
  if key(first.head) != "subjects" { fail first.mistake(`the file must begin with "subjects:"`) }

  var catalog = Catalog {}
  catalog.add_subjects(first)
  for at, statement in definitions[1..] {
    // A name is never defined twice, so a later list can't change what an earlier one means.
    invariant are_defined_by(catalog.subjects, catalog.meanings, definitions[..at + 1])

    catalog.add_list(statement, proof_only(definitions[..at + 1]))
  }

  general = read_limit(sections.preamble, none)
  if sections.named.is_empty() { fail first.mistake(`no "course:" follows the subjects`) }
  catalog.courses = sections.named.map(section => catalog.read_course(section, general))

  // This is a last pass because it only guesses at what was meant. A definite mistake is reported
  // first, even if it's further down the file.
  file_lines = text.lines()
  for section in sections.named { refuse_stray_limit(section, file_lines) }
  catalog
}

fn Catalog.read_course(self, section: Section, general: Limit?) -> Course {
  claim if succeeds { is_course_of(result, section, @meanings, @subjects.size) }
  claim if succeeds { is_limit_in(section.contents, result.limit, general) }
  claim if succeeds { is_subject_list_or_course_key(key(result.name)) }

  heading = section.heading
  name_rules.check_course(heading)
  limit = read_limit(section.contents, general)
  requests = section.contents.filter(statement => not is_limit(statement))
  if requests.is_empty() { fail heading.mistake("this course asks for no subjects") }

  var places = List<Place>(), sources = List<Statement>()
  for at, statement in requests {
    invariant sources == sources_of(requests[..at]) and places.size == sources.size
    invariant every p, place in places { is_place_of(place, sources[p], @meanings) }

    (count, minimum) = read_count_and_grade(statement)
    if count > max_places - places.size {
      fail statement.mistake("a course can ask for at most {max_places} subjects")
    }

    places.grow_by(count, @read_place(statement, minimum))
    sources.grow_by(count, statement)
  }

  requirement = Requirement { subject_count: @subjects.size, places }
  course = Course { name: heading.body, requirement, sources, limit }
  course.refuse_if_impossible(heading)
  course
}

spec fn is_course_of(
  course: Course,
  section: Section,
  meanings: Meanings,
  subject_count: Int,
) -> Bool {
  course.name == section.heading.body
    and course.requirement.subject_count == subject_count
    and course.sources == sources_of(without_limits(section.contents))
    and course.requirement.places.size == course.sources.size
    and (every statement in without_limits(section.contents) { count_in(statement) >= 1 })
    and (any held: List<Grade?> { can_fill(course.requirement.places, held) })
    and every p, place in course.requirement.places {
      is_place_of(place, course.sources[p], meanings)
    }
}
